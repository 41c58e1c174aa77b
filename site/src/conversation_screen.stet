// A person's g'days, and the letters of one of them.
import icons { Icon }
import widgets/relative_time { RelativeTime }
import ../../src/account { Face }
import ../../src/conversations
import ../../src/replies { ShownReply }
import ./layout { Shell }
import ./letter_fields { LetterFields, private_readers }
import ./postcard { Byline }
import ./reply_actions { ReplyActions }
import ./reply_card { ReplyCard }

view ConversationList() at "/mailbag/gdays" in Shell {
  live summaries = await Server.conversations.mine()

  <title>"Your g'days"</title>
  <a class="back reading" href="/mailbag"><Icon name={icons.arrow_left}/>"Back to your mailbag"</a>
  <h1>"Your g'days"</h1>
  if @summaries.is_empty() {
    <p class="empty">"When you send a g'day or get one, you'll find it here."</p>
  }
  <div class="stack">
    for summary in @summaries {
      <article class="summary card">
        <Byline face={summary.other}><RelativeTime at={summary.sent_at} is_past={true}/></Byline>
        <p class="words">{summary.excerpt}</p>
        <a
          class="opens-card"
          href="/mailbag/gdays/{summary.id}"
          aria-label="Read your letters with {summary.other.name}"
        >
          "Read"
          <Icon name={icons.arrow_right}/>
        </a>
      </article>
    }
  </div>
}

view ConversationScreen(id: Text) at "/mailbag/gdays/{id}" in Shell {
  live conversation = await Server.conversations.open(id)
  live me = await Server.account.me()
  live heading = names(@conversation.starter, @conversation.greeted, @me)

  <title>{@heading}</title>
  <a class="back reading" href="/mailbag/gdays"><Icon name={icons.arrow_left}/>"All your g'days"</a>
  <h1 class="words">{@heading}</h1>
  <div class="letters stack">
    for letter in @conversation.letters key letter.reply.id {
      <ReplyCard reply={letter.reply}><ReplyActions reply={letter.reply} me={@me}/></ReplyCard>
      if letter.conversation is some(it) and it.is_to_me {
        <AnswerForm letter={letter.reply} can_answer={it.can_answer}/>
      }
    }
  </div>
}

// If the letter is answered from another tab, or its writer leaves, what's been typed stays.
view AnswerForm(letter: ShownReply, can_answer: Bool) {
  var text = ""

  if can_answer or not @text.is_empty() {
    <form
      id={if can_answer { "answer" }}
      class="card"
      key={letter.id}
      on.submit={
        // allow(unchecked-edit): the form starts empty, and only adds a letter
        await Server.conversations.answer(letter.id, form)
        @text = ""
      }
    >
      <LetterFields
        id="answer-{letter.id}"
        label="Answer {letter.writer.name}"
        readers={private_readers(letter.writer.name)}
        text={edit @text}
      />
    </form>
  }
}

fn names(starter: Face, greeted: Face, me: Face) -> Text {
  if me.id == greeted.id { return "You and {starter.name}" }
  "{if me.id == starter.id { "You" } else { starter.name }} and {greeted.name}"
}
