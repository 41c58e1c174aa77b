// Plays random typing, sending and moving about in the reply form, beside a plain record of what it
// should hold. It's written from NOTES.md, and shares no code with the page.
import random
import test_tabs { BrowserTab, css }
import server/scenarios { TestClient, wait }
import ./classes { Foal, foal_class }
import ./helpers { reply }
import ./main { play }
import ./tab_helpers {
  authors_field, first_line, in_form, in_new_tab, lines_in, open_own_post, press_quote, second_line,
}

with scenarios, test_tabs

// What should be in Ana's form, and the lines that she should have added under her post.
data Typed { words: Text = "", quote: Text? = none, sent: List<Text> = [] }

fn Typed.lines(self) -> List<Text> {
  if @quote is some(line) { [line] } else { [] }
}

type Move = stays | links_back | goes_back | reloads | opens_new_tab

// The page then puts back only a form that had words.
fn Move.opens_afresh(self) -> Bool { self is :links_back | :opens_new_tab }

// A slow answer has come by the time that she's back.
fn make_move(edit tab: BrowserTab, ana: TestClient, move: Move) {
  match move {
    :stays => {}
    :links_back | :goes_back => tab.click("Back to the board")
    :reloads => tab.reload()
    :opens_new_tab => tab = in_new_tab(tab, ana)
  }

  wait(10s)
  if move is :goes_back { tab.back() }
  if move.opens_afresh() { open_own_post(tab) }
}

fn choose(tab: BrowserTab, edit typed: Typed, place: Int) {
  press_quote(tab, place)
  typed.quote = if place == 1 { first_line } else { second_line }
  expect tab.texts(css("form .quote")) == typed.lines()
}

fn send_typed(tab: BrowserTab, edit typed: Typed) {
  tab.click("Send")
  typed.sent += typed.lines() + [copy typed.words]
  (typed.words, typed.quote) = ("", none)
}

test "words and their quote stay in the form together, and leave it together" {
  set_time_limit(5m)
  seed = each(1..=12)
  play(() => {
    Foal { ana, dee, post_id, .. } = foal_class()
    var tab = ana.open_tab("/"), typed = Typed {}, rng = random.new(u64(seed))
    open_own_post(tab)
    for step in 0..20 {
      (move, place) = (Move.all[rng.below(Move.all.size)], 1 + rng.below(2))
      match rng.below(10) {
        0 | 1 => choose(tab, edit typed, place)
        2 => if typed.quote.take() is not none { tab.click("Take the quote off") }
        3 => {
          _ = reply(dee, post_id, "From Dee")
          wait(2s)
        }
        4..=6 => {
          make_move(edit tab, ana, move)
          if typed.words.is_empty() and move.opens_afresh() { typed.quote = none }
        }
        7..=9 if not typed.words.is_empty() => {
          is_slow = rng.below(3) > 0
          if is_slow { tab.set_network(:late_reply(6s)) }
          send_typed(tab, edit typed)
          if is_slow and rng.below(2) == 0 { choose(tab, edit typed, place) }
          make_move(edit tab, ana, move)
        }
        else => {}
      }

      expect in_form(tab) == (typed.lines(), copy typed.words)
      if rng.below(2) == 0 {
        typed.words = "Words {step}"
        tab.type(authors_field, typed.words)
      }
    }

    expect lines_in(tab)[2..].filter(it => it != "From Dee") == typed.sent
  })
}
