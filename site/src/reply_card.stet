import widgets/relative_time { RelativeTime }
import ../../src/replies { ShownReply }
import ./hide_button { HiddenNotice }
import ./postcard { Byline }

// `children` are its buttons.
pub view ReplyCard(reply: ShownReply, children: view()) {
  <article class="reply card" tabindex="-1">
    <header>
      <Byline face={reply.writer}><RelativeTime at={reply.sent_at} is_past={true}/></Byline>
      <div class="row">children()</div>
    </header>
    <p class="words">{reply.text}</p>
    if reply.is_hidden { <HiddenNotice note={reply.note}/> }
  </article>
}
