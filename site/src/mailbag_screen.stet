// What's been written to this person.
import icons { Icon }
import ../../share/lately { lately_days }
import ../../src/account
import ../../src/letters { Letter }
import ../../src/mailbag
import ./layout { Shell }
import ./reply_actions { ReplyActions }
import ./reply_card { LetterCard }

view MailbagScreen(before: Text? = none) at "/mailbag" in Shell {
  live bag = await Server.mailbag.open(before)
  live me = await Server.account.me()
  live newest_arrival = @bag.letters.first()?.arrival

  // This keeps its first value, so a letter is still marked as new while it's being read.
  var read_before = @bag.read_through
  var opened_at = Clock.now()

  task mark_read {
    restart on @newest_arrival

    newest = @bag.letters.first() else return
    if newest.arrival > @bag.read_through {
      await Server.mailbag.mark_read(newest.reply.id, newest.arrival)
    }
  }

  <title>"Your mailbag"</title>
  <header class="reading">
    <h1>"Your mailbag"</h1>
    <a class="button" href="/mailbag/gdays"><Icon name={icons.hand}/>"Your g'days"</a>
  </header>
  if @bag.hidden.first() is some(latest) and latest.reply.sent_at > @opened_at - 24h * lately_days {
    <p class="alert warning">
      <span>"Your teacher hid a reply of yours. " <a href="#hidden">"See which one"</a></span>
    </p>
  }
  if @bag.letters.is_empty() {
    <p class="empty">"When somebody writes back to you, their reply will land here."</p>
  }
  <div class="letters stack">
    for letter in @bag.letters key letter.reply.id {
      <LetterCard letter={letter}>
        if letter.arrival > @read_before { <span class="badge primary">"New"</span> }
        <ReplyActions reply={letter.reply} me={@me}/>
      </LetterCard>
    }
  </div>
  <nav class="row" aria-label="Pages">
    if before is not none { <a href="/mailbag">"Newest letters"</a> }
    if @bag.next is some(next) {
      <a href="/mailbag?before={next}" class="button end">"Older letters"</a>
    }
  </nav>
  if not @bag.hidden.is_empty() { <HiddenReplies letters={@bag.hidden}/> }
}

view HiddenReplies(letters: [Letter]) {
  <section id="hidden" class="hidden-replies stack">
    <h2>"Replies of yours that the teacher hid"</h2>
    for letter in letters key letter.reply.id { <LetterCard letter={letter}></LetterCard> }
  </section>
}
