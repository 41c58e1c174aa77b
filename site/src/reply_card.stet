// A reply, under its post or by itself.
import widgets/relative_time { RelativeTime }
import ../../src/mailbag { Letter }
import ../../src/replies { ShownReply }
import ./hide_button { HiddenNotice }
import ./postcard { Byline }

// `children` are its buttons.
pub view ReplyCard(reply: ShownReply, children: view()) {
  <article class="reply card" tabindex="-1">
    <ReplyBody reply={reply}>children()</ReplyBody>
  </article>
}

// For a reply that's away from its post or its conversation, and so links to it.
pub view LetterCard(letter: Letter, children: view()) {
  live whose = if letter.is_my_post { "your" } else { "{letter.post_author}'s" }

  <article class="reply card" tabindex="-1">
    <ReplyBody reply={letter.reply}>children()</ReplyBody>
    if letter.conversation is some(it) {
      <a class="about" href="/mailbag/gdays/{it.id}">
        "A g'day to {if it.is_to_me { "you" } else { it.to_name }}"
      </a>
    }
    // There's no excerpt if the post has been hidden from this person.
    if not letter.excerpt.is_empty() {
      <a class="about" href="/posts/{letter.post_id}">"About {@whose} news: “{letter.excerpt}”"</a>
    }
  </article>
}

view ReplyBody(reply: ShownReply, children: view()) {
  <header>
    <Byline face={reply.writer}><RelativeTime at={reply.sent_at} is_past={true}/></Byline>
    <div class="row">children()</div>
  </header>
  <p class="words">{reply.text}</p>
  if reply.is_hidden { <HiddenNotice note={reply.note}/> }
}
