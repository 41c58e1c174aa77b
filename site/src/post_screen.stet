// One post, with its replies and a form to write back.
import icons { Icon }
import ../../src/account
import ../../src/replies
import ../../src/turns { MyTurn }
import ./hide_button { HideButton }
import ./layout { Shell }
import ./picking { pick_while_offered }
import ./postcard { Postcard }
import ./quote_choice { can_quote, choose_quote }
import ./reply_actions { ReplyActions }
import ./reply_card { ReplyCard }
import ./reply_form { ReplyForm }

view PostScreen(id: Text) at "/posts/{id}" in Shell {
  live thread = await Server.replies.thread(id)
  live me = await Server.account.me()
  live turn = await Server.turns.mine()
  live post = @thread.post
  live is_offered = @turn is :write_back(offers) and offers.posts.any(it => it.id == id)
  live _picking = pick_while_offered(:post(id), @is_offered)

  <title>"{@post.author.name}'s news"</title>
  <a class="back reading" href="/"><Icon name={icons.arrow_left}/>"Back to the board"</a>
  <h1 class="sr-only">"{@post.author.name}'s news"</h1>
  <Postcard post={@post}>
    if @me.is_teacher {
      <HideButton writing={:post(id)} writer={@post.author.name} is_hidden={@post.is_hidden}/>
    }
  </Postcard>
  <div class="replies stack">
    for reply in @thread.replies {
      <ReplyCard reply={reply}>
        if can_quote(@thread, reply) {
          <button
            class="ghost small"
            aria-label="Quote {reply.writer.name}'s reply"
            on.click={await choose_quote(id, reply.id)}
          >
            <Icon name={icons.quote}/>
            "Quote"
          </button>
        }
        <ReplyActions reply={reply} me={@me}/>
      </ReplyCard>
    }
    if not @post.is_hidden {
      <TurnHint turn={@turn} is_offered={@is_offered} is_mine={@thread.is_mine}/>
      <ReplyForm thread={@thread} key={id}/>
    }
  </div>
}

// Says whether a reply here earns a post, so that no child is surprised afterward.
view TurnHint(turn: MyTurn, is_offered: Bool, is_mine: Bool) {
  <div class="hint" role="status">
    match turn {
      :earned => <div class="alert success">
        <Icon name={icons.party_popper}/>
        <strong>"You wrote back, so it's your turn!"</strong>
        <a class="button primary end" href="/share">"Share some news"</a>
      </div>
      :write_back(offers) if is_offered => <p class="alert success">
        <Icon name={icons.sparkles}/>
        if offers.replies_owed == 1 {
          "Write back here, and then you can share your news."
        } else {
          "A reply here is one of the {offers.replies_owed} that you need before you share again."
        }
      </p>
      :write_back(_) if not is_mine => <p class="alert">
        <span>
          "You can reply here too. To share more news, write back to "
          <a href="/">"a post that's picked for you"</a>
          "."
        </span>
      </p>
      else => {}
    }
  </div>
}
