// One post, with its replies and a form to write back.
import icons { Icon }
import ../../src/account
import ../../src/replies { Thread }
import ./hide_button { HideButton }
import ./layout { Shell }
import ./postcard { Postcard }
import ./reply_card { ReplyCard }

const sentence_starters: [Str] = ["I liked how ", "What happened when ", "At our place, "]

view PostScreen(id: Text) at "/posts/{id}" in Shell {
  live thread = await Server.replies.thread(id)
  live me = await Server.account.me()
  live post = @thread.post

  <title>"{@post.author.name}'s news"</title>
  <a class="back reading" href="/"><Icon name={icons.arrow_left}/>"Back to the board"</a>
  <h1 class="sr-only">"{@post.author.name}'s news"</h1>
  <Postcard post={@post}>
    if @me.is_teacher {
      <HideButton writing={:post(id)} writer={@post.author.name} is_hidden={@post.is_hidden}/>
    }
  </Postcard>
  <div class="replies stack">
    for reply in @thread.replies {
      <ReplyCard reply={reply}>
        if @me.is_teacher {
          <HideButton
            writing={:reply(reply.id)}
            writer={reply.writer.name}
            is_hidden={reply.is_hidden}
          />
        }
      </ReplyCard>
    }
    if not @post.is_hidden { <ReplyForm thread={@thread} key={id}/> }
  </div>
}

view ReplyForm(thread: Thread) {
  var text = ""

  fn begin_sentence(starter: Str) {
    @text = if @text.is_blank() { Text(starter) } else { "{@text.trim()} {starter}" }
    Window.focus("reply-text")
  }

  <form
    class="card"
    key={thread.post.id}
    on.submit={
      await Server.replies.send(thread.post.id, form)
      @text = ""
    }
  >
    <label>
      if thread.is_mine {
        "Answer your classmates, or add more"
      } else {
        "Write back to {thread.post.author.name}"
      }
      <textarea id="reply-text" name="text" value={edit @text}></textarea>
    </label>
    <div class="row">
      if not thread.is_mine {
        for starter in sentence_starters {
          <button type="button" class="small starter" on.click={begin_sentence(starter)}>
            "{starter.trim()}…"
          </button>
        }
      }
      <button class="primary end"><Icon name={icons.send}/>"Send"</button>
    </div>
  </form>
}
