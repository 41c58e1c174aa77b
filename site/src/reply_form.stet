// The form under a post, in which a classmate writes back or its author adds more.
import icons { Icon }
import ../../share/quote { Quote }
import ../../src/replies { Thread }
import ./letter_fields { LetterFields, private_readers }
import ./quote_choice { Choice, choose_quote, chosen_quote, form_id, quote_field, words_id }
import ./quote_line { QuoteLine }

const sentence_starters: [Str] = ["I liked how ", "What happened when ", "At our place "]

pub view ReplyForm(thread: Thread) {
  var text = ""
  var quoted_id = ""
  live chosen = chosen_quote(thread, @quoted_id)

  <form
    id={form_id}
    class="card"
    key={thread.post.id}
    on.submit={
      // allow(unchecked-edit): the form starts empty, and only adds a letter
      await Server.replies.send(thread.post.id, form)
      (@text, @quoted_id) = ("", "")
    }
  >
    <input type="hidden" name={quote_field} value={edit @quoted_id}/>
    if @chosen.choice is not :no_quote {
      <ChosenQuote choice={@chosen.choice} on.remove={await choose_quote(thread.post.id, none)}/>
    }
    <LetterFields
      id={words_id}
      label={
        if thread.is_mine {
          "Answer your classmates, or add more"
        } else {
          "Write back to {thread.post.author.name}"
        }
      }
      readers={who_will_read(thread, @chosen.choice)}
      starters={if thread.is_mine { [] } else { sentence_starters }}
      text={edit @text}
    />
  </form>
}

// This is a promise to the writer, so it has to agree with `may_read_reply` in src/access.stet.
fn who_will_read(thread: Thread, choice: Choice) -> Text {
  author = thread.post.author

  // The class reads the replies under a teacher's post, and what any author adds under their own.
  is_for_class = thread.is_mine or author.is_teacher
  if not is_for_class { return private_readers(author.name) }

  // A reply is private if it's hidden or to a child, and so is a quote of it.
  if choice is :quote(quoted) and (quoted.is_hidden or not author.is_teacher) {
    return "The whole class will read your own words. Only {quoted.writer.name} and the teachers will see the quote."
  }

  "The whole class will read what you send."
}

view ChosenQuote(choice: Choice, on.remove) {
  <div class="row">
    if choice is :quote(reply) {
      <QuoteLine quote={Quote(reply.writer.name, reply.text, reply.is_hidden)}/>
    } else {
      <p class="muted">"The reply that you were quoting has gone."</p>
    }
    <button type="button" class="ghost small end" on.click={on.remove()}>
      <Icon name={icons.x}/>
      "Take the quote off"
    </button>
  </div>
}
