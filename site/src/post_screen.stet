// One post, with its replies and a form to write back.
import form_state
import icons { Icon }
import ../../share/quote { Quote }
import ../../src/account
import ../../src/replies { Thread }
import ../../src/turns { MyTurn }
import ./hide_button { HideButton }
import ./layout { Shell }
import ./letter_fields { LetterFields, private_readers }
import ./picking { pick_while_offered }
import ./postcard { Postcard }
import ./quote_choice { can_quote, Choice, chosen_quote, set_aside_if_busy }
import ./quote_line { QuoteLine }
import ./reply_actions { ReplyActions }
import ./reply_card { ReplyCard }

view PostScreen(id: Text) at "/posts/{id}" in Shell {
  live thread = await Server.replies.thread(id)
  live me = await Server.account.me()
  live turn = await Server.turns.mine()
  live post = @thread.post
  live is_offered = @turn is :write_back(offers) and offers.posts.any(it => it.id == id)
  live _picking = pick_while_offered(:post(id), @is_offered)

  <title>"{@post.author.name}'s news"</title>
  <a class="back reading" href="/"><Icon name={icons.arrow_left}/>"Back to the board"</a>
  <h1 class="sr-only">"{@post.author.name}'s news"</h1>
  <Postcard post={@post}>
    if @me.is_teacher {
      <HideButton writing={:post(id)} writer={@post.author.name} is_hidden={@post.is_hidden}/>
    }
  </Postcard>
  <div class="replies stack">
    for reply in @thread.replies {
      <ReplyCard reply={reply}>
        if can_quote(@thread, reply) {
          <button
            class="ghost small"
            aria-label="Quote {reply.writer.name}'s reply"
            on.click={await choose_quote(id, reply.id)}
          >
            <Icon name={icons.quote}/>
            "Quote"
          </button>
        }
        <ReplyActions reply={reply} me={@me}/>
      </ReplyCard>
    }
    if not @post.is_hidden {
      <TurnHint turn={@turn} is_offered={@is_offered} is_mine={@thread.is_mine}/>
      <ReplyForm thread={@thread} key={id}/>
    }
  </div>
}

// Says whether a reply here earns a post, so that no child is surprised afterward.
view TurnHint(turn: MyTurn, is_offered: Bool, is_mine: Bool) {
  <div class="hint" role="status">
    match turn {
      :earned => <div class="alert success">
        <Icon name={icons.party_popper}/>
        <strong>"You wrote back, so it's your turn!"</strong>
        <a class="button primary end" href="/share">"Share some news"</a>
      </div>
      :write_back(offers) if is_offered => <p class="alert success">
        <Icon name={icons.sparkles}/>
        if offers.replies_owed == 1 {
          "Write back here, and then you can share your news."
        } else {
          "A reply here is one of the {offers.replies_owed} that you need before you share again."
        }
      </p>
      :write_back(_) if not is_mine => <p class="alert">
        <span>
          "You can reply here too. To share more news, write back to "
          <a href="/">"a post that's picked for you"</a>
          "."
        </span>
      </p>
      else => {}
    }
  </div>
}

// ## The form

const sentence_starters: [Str] = ["I liked how ", "What happened when ", "At our place "]
const words_id: HtmlName = "reply-text"

// A device finds its unsent words again by this view's file and markup. If it's moved, or even a
// literal here becomes a constant, the words from before an upgrade are only quoted in a notice.
view ReplyForm(thread: Thread) {
  var text = ""
  var quoted_id = ""
  live chosen = chosen_quote(thread, @quoted_id, on.enter: { await enter_quote(value) })

  <form
    id="reply"
    class="card"
    key={thread.post.id}
    on.submit={
      // allow(unchecked-edit): the form starts empty, and only adds a letter
      await Server.replies.send(thread.post.id, form)
      (@text, @quoted_id) = ("", "")
    }
  >
    <input type="hidden" name="quoted_id" value={edit @quoted_id}/>
    if @chosen.choice is not :no_quote {
      <ChosenQuote choice={@chosen.choice} on.remove={await choose_quote(thread.post.id, none)}/>
    }
    <LetterFields
      id={words_id}
      label={
        if thread.is_mine {
          "Answer your classmates, or add more"
        } else {
          "Write back to {thread.post.author.name}"
        }
      }
      readers={who_will_read(thread, @chosen.choice)}
      starters={if thread.is_mine { [] } else { sentence_starters }}
      text={edit @text}
    />
  </form>
}

// Puts a reply in the form, or with none takes the quote off.
fn choose_quote(post_id: Str, reply_id: Text?) {
  entry = reply_id else ""
  Window.focus(words_id)
  if not set_aside_if_busy(post_id, entry) { await enter_quote(entry) }
}

// Fills the hidden field above as if it were typed in. If a press changed its var instead, the page
// would no longer put the words back.
fn enter_quote(entry: Text) { await form_state.enter("reply", "quoted_id", entry) }

// This is a promise to the writer, so it has to agree with `may_read_reply` in src/access.stet.
fn who_will_read(thread: Thread, choice: Choice) -> Text {
  author = thread.post.author

  // The class reads the replies under a teacher's post, and what any author adds under their own.
  is_for_class = thread.is_mine or author.is_teacher
  if not is_for_class { return private_readers(author.name) }

  // A reply is private if it's hidden or to a child, and so is a quote of it.
  if choice is :quote(quoted) and (quoted.is_hidden or not author.is_teacher) {
    return "The whole class will read your own words. Only {quoted.writer.name} and the teachers will see the quote."
  }

  "The whole class will read what you send."
}

view ChosenQuote(choice: Choice, on.remove) {
  <div class="row">
    if choice is :quote(reply) {
      <QuoteLine quote={Quote(reply.writer.name, reply.text, reply.is_hidden)}/>
    } else {
      <p class="muted">"The reply that you were quoting has gone."</p>
    }
    <button type="button" class="ghost small end" on.click={on.remove()}>
      <Icon name={icons.x}/>
      "Take the quote off"
    </button>
  </div>
}
