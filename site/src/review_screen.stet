// The teacher's list of every reply.
import icons { Icon }
import widgets/tabs
import ../../src/letters { Letter }
import ../../src/review { Reported }
import ./hide_button { HideButton }
import ./layout { Shell }
import ./reply_card { LetterCard }

view ReviewScreen(
  edit only_hidden: Bool = false,
  edit before: Text? = none,
) at "/replies" in Shell {
  live reported = await Server.review.reported()
  live page = await Server.review.page(@only_hidden, @before)

  <title>"Replies"</title>
  <h1 class="reading">"Replies"</h1>
  if not @reported.is_empty() { <ReportedReplies reported={@reported}/> }
  <tabs.Tabs
    id="replies"
    aria-label="Which replies"
    items={[false, true]}
    selected={@only_hidden}
    on.select={(@only_hidden, @before) = (value, none)}
  >
    view label(is_hidden) {
      if is_hidden { "Hidden" } else { "All replies" }
    }
  </tabs.Tabs>
  <tabs.Panel id="replies" class="letters stack">
    if @page.letters.is_empty() {
      <p class="empty">
        if @only_hidden { "No replies are hidden." } else { "Nobody has written back yet." }
      </p>
    }
    for letter in @page.letters key letter.reply.id {
      <LetterCard letter={letter}><HideLetter letter={letter}/></LetterCard>
    }
  </tabs.Panel>
  <nav class="row" aria-label="Pages">
    if @before is not none {
      <a href="/replies?only_hidden={@only_hidden}">"Newest replies"</a>
    }
    if @page.next is some(next) {
      <a href="/replies?only_hidden={@only_hidden}&before={next}" class="button end">
        "Older replies"
      </a>
    }
  </nav>
}

view ReportedReplies(reported: [Reported]) {
  <div class="reported stack">
    for item in reported key item.letter.reply.id {
      reply = item.letter.reply
      <h2><Icon name={icons.flag}/>"{item.reported_by.join(" and ")} asked you to look at this"</h2>
      if not item.can_close {
        <p class="muted">"You wrote this, so another teacher has to close the report."</p>
      }
      <LetterCard letter={item.letter}>
        if item.can_close {
          <button
            class="ghost small"
            aria-label="{reply.writer.name}'s reply is fine"
            on.click={await Server.review.dismiss(reply.id)}
          >
            <Icon name={icons.check}/>
            "It's fine"
          </button>
        }
        <HideLetter letter={item.letter}/>
      </LetterCard>
    }
  </div>
}

view HideLetter(letter: Letter) {
  live reply = letter.reply

  <HideButton writing={:reply(@reply.id)} writer={@reply.writer.name} is_hidden={@reply.is_hidden}/>
}
