// A reply, under its post or by itself.
import icons { Icon }
import widgets/relative_time { RelativeTime }
import ../../src/letters { InConversation, Letter }
import ../../src/replies { ShownReply }
import ./hide_button { HiddenNotice }
import ./postcard { Byline }
import ./quote_line { QuoteLine }

// `children` are its buttons.
pub view ReplyCard(reply: ShownReply, children: view()) {
  <article class="reply card" tabindex="-1">
    <ReplyBody reply={reply}>children()</ReplyBody>
  </article>
}

// What a letter is about.
type Subject = conversation(InConversation) | post(id: Text, excerpt: Text) | hidden_post

fn subject_of(letter: Letter) -> Subject {
  if letter.conversation is some(it) { return :conversation(it) }
  if letter.excerpt.is_empty() { :hidden_post } else { :post(letter.post_id, letter.excerpt) }
}

// For a reply that's away from its post or its conversation, and so links to it.
pub view LetterCard(letter: Letter, children: view()) {
  live whose = if letter.is_my_post { "your" } else { "{letter.post_author}'s" }

  <article class="reply card" tabindex="-1">
    <ReplyBody reply={letter.reply}>children()</ReplyBody>
    match subject_of(letter) {
      :conversation(it) => <ConversationLinks conversation={it} writer={letter.reply.writer.name}/>
      :post(id, excerpt) => <a class="about" href="/posts/{id}">
        "About {@whose} news: “{excerpt}”"
      </a>
      :hidden_post => {}
    }
  </article>
}

view ConversationLinks(conversation: InConversation, writer: Str) {
  live kind = if conversation.is_gday { "A g'day" } else { "An answer" }
  live reader = if conversation.is_to_me { "you" } else { conversation.to_name }

  <footer class="row">
    <a class="about" href="/mailbag/gdays/{conversation.id}">"{@kind} to {@reader}"</a>
    if conversation.can_answer {
      <a class="button primary" href="/mailbag/gdays/{conversation.id}#answer">
        <Icon name={icons.reply}/>
        "Answer {writer}"
      </a>
    }
  </footer>
}

view ReplyBody(reply: ShownReply, children: view()) {
  <header>
    <Byline face={reply.writer}><RelativeTime at={reply.sent_at} is_past={true}/></Byline>
    <div class="row">children()</div>
  </header>
  if reply.quote is some(quote) { <QuoteLine quote={quote}/> }
  <p class="words">{reply.text}</p>
  if reply.is_hidden { <HiddenNotice note={reply.note}/> }
}
