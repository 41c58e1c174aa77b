// Writing a g'day. The form stays if the card goes, so that no words are lost.
import icons { Icon }
import router
import widgets/toasts
import ../../src/account
import ../../src/board
import ../../src/gdays
import ../../src/rows { ReplyText }
import ../../src/turns { Card }
import ./layout { Shell }
import ./letter_fields { LetterFields, private_readers }
import ./picking { pick_while_offered }
import ./postcard { Byline }

const sentence_starters: [Str] = ["G'day! ", "Do you have ", "What's it like ", "At our place "]

view GdayScreen(id: Text) at "/gday/{id}" in Shell {
  live me = await Server.account.me()
  live classmates = await Server.board.classmates()
  live card = await Server.turns.card()
  live is_on_card = @card?.classmate.id == id
  live _picking = pick_while_offered(:card(id), @is_on_card)

  // This keeps its first value, so the form still has a name if they leave.
  var reader = @classmates.first_where(face => face.id == id)
  live name = @reader?.name else "your classmate"
  var text = ""

  action send(text: ReplyText) {
    skip if running

    if @me.is_teacher {
      _ = await Server.gdays.send_as_teacher(id, text)
    } else {
      _ = await Server.gdays.send(id, text)
    }

    @text = ""
    toasts.show("Your g'day is in {@name}'s mailbag!", kind: :success)
    router.replace(if @me.is_teacher { "/connections" } else { "/" })
  }

  <title>"A g'day for {@name}"</title>
  <a class="back reading" href={if @me.is_teacher { "/connections" } else { "/" }}>
    <Icon name={icons.arrow_left}/>
    if @me.is_teacher { "Back to the ranking" } else { "Back to the board" }
  </a>
  <h1 class="words">"A g'day for {@name}"</h1>
  <div class="hint" role="status">
    if @me.is_teacher {
      <p class="alert">
        "Your g'day and its answers aren't counted in the ranking or the diagram."
      </p>
    } else if @card is some(card) and @is_on_card {
      <p class="alert success"><Icon name={icons.sparkles}/>{what_follows(card)}</p>
    } else if not send.running {
      <p class="alert warning">
        <span>
          "You have no card for {@name} now. If you've already sent this, it's with "
          <a href="/mailbag/gdays">"your g'days"</a>
          "."
        </span>
      </p>
    }
  </div>
  <form class="card" key={id} on.submit={send(form)}>
    if @reader is some(face) { <Byline face={face}>{face.station}</Byline> }
    <LetterFields
      id="gday-text"
      label="Say g'day to {@name}"
      readers={private_readers(@name)}
      starters={sentence_starters}
      text={edit @text}
    />
  </form>
}

fn what_follows(card: Card) -> Text {
  if card.is_caught_up {
    return "You're all caught up, so you can share your news whether or not you send this."
  }

  if card.replies_left == 0 { return "Send this, and then you can share your news." }
  "After this, you'll have {card.replies_left.with_noun("reply", "replies")} to write before you share again."
}
