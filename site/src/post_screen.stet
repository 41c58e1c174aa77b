// One post, with its replies and a form to write back.
import icons { Icon }
import ../../share/quote { Quote }
import ../../src/account
import ../../src/replies { ShownReply, Thread }
import ../../src/turns { MyTurn }
import ./hide_button { HideButton }
import ./layout { Shell }
import ./letter_fields { LetterFields, private_readers }
import ./picking { pick_while_offered }
import ./postcard { Postcard }
import ./quote_choice { choose_quote, waiting_quote }
import ./quote_line { QuoteLine }
import ./reply_actions { ReplyActions }
import ./reply_card { ReplyCard }

const sentence_starters: [Str] = ["I liked how ", "What happened when ", "At our place "]

view PostScreen(id: Text) at "/posts/{id}" in Shell {
  live thread = await Server.replies.thread(id)
  live me = await Server.account.me()
  live turn = await Server.turns.mine()
  live post = @thread.post
  live is_offered = @turn is :write_back(offers) and offers.posts.any(it => it.id == id)
  live _picking = pick_while_offered(:post(id), @is_offered)

  <title>"{@post.author.name}'s news"</title>
  <a class="back reading" href="/"><Icon name={icons.arrow_left}/>"Back to the board"</a>
  <h1 class="sr-only">"{@post.author.name}'s news"</h1>
  <Postcard post={@post}>
    if @me.is_teacher {
      <HideButton writing={:post(id)} writer={@post.author.name} is_hidden={@post.is_hidden}/>
    }
  </Postcard>
  <div class="replies stack">
    for reply in @thread.replies {
      <ReplyCard reply={reply}>
        if can_quote(@thread, reply) {
          <button
            class="ghost small"
            aria-label="Quote {reply.writer.name}'s reply"
            on.click={await choose_quote(id, reply.id)}
          >
            <Icon name={icons.quote}/>
            "Quote"
          </button>
        }
        <ReplyActions reply={reply} me={@me}/>
      </ReplyCard>
    }
    if not @post.is_hidden {
      <TurnHint turn={@turn} is_offered={@is_offered} is_mine={@thread.is_mine}/>
      <ReplyForm thread={@thread} key={id}/>
    }
  </div>
}

fn can_quote(thread: Thread, reply: ShownReply) -> Bool {
  thread.is_mine and not thread.post.is_hidden and reply.writer.id != thread.post.author.id
}

// Says whether a reply here earns a post, so that no child is surprised afterward.
view TurnHint(turn: MyTurn, is_offered: Bool, is_mine: Bool) {
  <div class="hint" role="status">
    match turn {
      :earned => <div class="alert success">
        <Icon name={icons.party_popper}/>
        <strong>"You wrote back, so it's your turn!"</strong>
        <a class="button primary end" href="/share">"Share some news"</a>
      </div>
      :write_back(offers) if is_offered => <p class="alert success">
        <Icon name={icons.sparkles}/>
        if offers.replies_owed == 1 {
          "Write back here, and then you can share your news."
        } else {
          "A reply here is one of the {offers.replies_owed} that you need before you share again."
        }
      </p>
      :write_back(_) if not is_mine => <p class="alert">
        <span>
          "You can reply here too. To share more news, write back to "
          <a href="/">"a post that's picked for you"</a>
          "."
        </span>
      </p>
      else => {}
    }
  </div>
}

view ReplyForm(thread: Thread) {
  var text = ""
  var quoted_id = ""
  live waiting = waiting_quote(thread.post.id)
  live chosen_id = @waiting.reply_id else @quoted_id
  live author = thread.post.author
  live quoted =
    thread.replies.first_where(reply => reply.id == @chosen_id and can_quote(thread, reply))

  <form
    id="reply"
    class="card"
    key={thread.post.id}
    on.submit={
      // allow(unchecked-edit): the form starts empty, and only adds a letter
      await Server.replies.send(thread.post.id, form)
      (@text, @quoted_id) = ("", "")
    }
  >
    <input type="hidden" name="quoted_id" value={edit @quoted_id}/>
    if not @chosen_id.is_empty() {
      <ChosenQuote reply={@quoted} on.remove={await choose_quote(thread.post.id, "")}/>
    }
    <LetterFields
      id="reply-text"
      label={
        if thread.is_mine {
          "Answer your classmates, or add more"
        } else {
          "Write back to {@author.name}"
        }
      }
      readers={
        if @quoted is some(reply) and (reply.is_hidden or not @author.is_teacher) {
          "The whole class will read your own words. Only {reply.writer.name} and the teachers will see the quote."
        } else if thread.is_mine or @author.is_teacher {
          "The whole class will read what you send."
        } else {
          private_readers(@author.name)
        }
      }
      starters={if thread.is_mine { [] } else { sentence_starters }}
      text={edit @text}
    />
  </form>
}

// `reply` is none if it has been hidden from the author since they chose it.
view ChosenQuote(reply: ShownReply?, on.remove) {
  <div class="row">
    if reply is some(it) {
      <QuoteLine quote={Quote(it.writer.name, it.text, it.is_hidden)}/>
    } else {
      <p class="muted">"The reply that you were quoting has gone."</p>
    }
    <button type="button" class="ghost small end" on.click={on.remove()}>
      <Icon name={icons.x}/>
      "Take the quote off"
    </button>
  </div>
}
