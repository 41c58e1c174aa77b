import ../../src/replies { ShownReply }
import ./postcard { Byline }

// `children` go under its text.
pub view ReplyCard(reply: ShownReply, children: view()) {
  <article class="reply card" tabindex="-1">
    <header><Byline face={reply.writer} at={reply.sent_at}/></header>
    <p class="words">{reply.text}</p>
    children()
  </article>
}
