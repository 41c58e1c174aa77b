// An author quotes the reply that they're responding to.
import random
import test_server { every_time }
import test_tabs { BrowserTab, becomes_true, css }
import server/scenarios { TestClient, kill, start, wait }
import ../share/quote { Quote }
import ./classes { Foal, foal_class }
import ./connections
import ./helpers {
  are_refused_alike, as_teacher, enrolled, id_of, in_and_out, post, quoting, reply, teachers_gday,
  texts_under, to_write, unread,
}
import ./hiding
import ./mailbag
import ./main { play }
import ./people
import ./replies
import ./review

with scenarios

// The quotes that they're sent with a post.
fn quotes_under(reader: TestClient, post_id: Str) -> List<Text> {
  replies = reader.send(Server.replies.thread(post_id)).replies
  replies.filter_map(reply => reply.quote.map(it => "{it.writer}: {it.words}"))
}

// It's refused just as a quote of something that doesn't exist is, and nothing is saved.
fn cannot_quote(writer: TestClient, post_id: Str, quoted_id: Str) -> Bool {
  before = as_teacher().send(Server.review.page(false, none))
  tries = [quoted_id, "nothing"].map(id => Server.replies.send(post_id, "Hi", Text(id)))
  are_refused_alike(writer, 403, tries)
    and as_teacher().send(Server.review.page(false, none)) == before
}

test "a quote comes to the mailbag with the author's words, and counts for nothing" {
  play(() => {
    Foal { ana, dee, post_id, first, .. } = foal_class()
    ranking = as_teacher().send(Server.connections.ranking())
    _ = quoting(ana, post_id, first)
    for reader in [copy ana, copy dee, as_teacher()] {
      expect quotes_under(reader, post_id) == ["Dee: What's her name?"]
    }

    expected = Quote { writer: "Dee", words: "What's her name?", is_hidden: false }
    expect unread(dee) == 1 and dee.send(Server.mailbag.open()).letters[0].reply.quote == expected
    expect to_write(ana) == 1 and in_and_out("Ana") == (1, 0) and in_and_out("Dee") == (0, 1)
    expect as_teacher().send(Server.connections.ranking()) == ranking
  })
}

test "a quote has 200 letters at most, which don't count toward the author's 1,000" {
  letter = each("a", "🐪")
  play(() => {
    Foal { ana, dee, post_id, .. } = foal_class()
    for size in [200, 201, 1_000] {
      _ = quoting(ana, post_id, reply(dee, post_id, letter.repeat(size)), letter.repeat(1_000))
    }

    whole = "Dee: {letter.repeat(200)}"
    expect quotes_under(dee, post_id) == [copy whole, "{whole}…", "{whole}…"]
  })
}

test "only a post's author can quote, and only a reply to that post from someone else" {
  play(() => {
    Foal { ana, dee, post_id, dees_post_id, first, .. } = foal_class()
    anas = reply(ana, post_id, "She's brown.")
    expect cannot_quote(ana, post_id, anas) and cannot_quote(dee, post_id, anas)
    expect cannot_quote(dee, post_id, first) and cannot_quote(as_teacher(), post_id, first)
    expect cannot_quote(ana, post_id, post_id) and cannot_quote(ana, post_id, teachers_gday(ana))
    expect cannot_quote(ana, dees_post_id, first) and to_write(ana) == 1

    _ = reply(ana, dees_post_id)
    expect cannot_quote(ana, post(ana), first)
  })
}

test "the rest of the class gets a child's own words, without the private reply that they quote" {
  play(() => {
    Foal { ana, dee, post_id, first, .. } = foal_class()
    ben = enrolled("Ben")
    _ = (reply(ben, post_id, "Lovely!"), quoting(ana, post_id, first))
    _ = quoting(ana, post_id, reply(as_teacher(), post_id, "How tall?"), "Up to my chin.")
    expect texts_under(ben, post_id) == ["Lovely!", "Biscuit!", "Up to my chin."]
    expect quotes_under(ben, post_id) == []
      and quotes_under(dee, post_id) == ["Dee: What's her name?"]
    expect quotes_under(ana, post_id) == ["Dee: What's her name?", "Teacher: How tall?"]
    expect ben.send(Server.mailbag.open()).letters.map(it => it.reply.quote is none) == [true, true]
  })
}

test "while a reply is hidden, only its writer and the teachers see a quote of it" {
  play(() => {
    Foal { ana, dee, post_id, first, .. } = foal_class()
    teacher = as_teacher()
    _ = quoting(ana, post_id, first)
    teacher.send(Server.hiding.hide(:reply(first), ""))
    expect texts_under(ana, post_id) == ["Can you ride her?", "Biscuit!"]
    expect quotes_under(ana, post_id) == [] and cannot_quote(ana, post_id, first)
    expect quotes_under(dee, post_id).size == 1 and quotes_under(teacher, post_id).size == 1

    teacher.send(Server.hiding.show_again(:reply(first)))
    expect quotes_under(ana, post_id) == ["Dee: What's her name?"]
  })
}

test "a teacher can quote a hidden reply, and the class gets only the teacher's words" {
  play(() => {
    (teacher, ana, dee) = (as_teacher(), enrolled("Ana"), enrolled("Dee"))
    notice = post(teacher)
    unkind = reply(dee, notice, "Boring.")
    teacher.send(Server.hiding.hide(:reply(unkind), ""))
    _ = quoting(teacher, notice, unkind, "Be kind, please.")
    expect texts_under(ana, notice) == ["Be kind, please."] and quotes_under(ana, notice) == []
    expect quotes_under(dee, notice) == ["Dee: Boring."]
  })
}

// ## The line

const first_line = "Dee wrote: “What's her name?”"

// The quotes and words of the replies on the screen, from the top down.
fn lines_in(tab: BrowserTab) -> List<Text> { tab.texts(css(".reply .quote, .reply .words")) }

test "the line is above the author's words under the post, in the mailbag and in the teachers' list"
    with test_tabs {
  play(() => {
    Foal { ana, dee, post_id, first, .. } = foal_class()
    _ = quoting(ana, post_id, first)
    for reader in [copy ana, copy dee] {
      expect lines_in(reader.open_tab("/posts/{post_id}"))
        == ["What's her name?", "Can you ride her?", first_line, "Biscuit!"]
    }

    expect lines_in(dee.open_tab("/mailbag")) == [first_line, "Biscuit!"]
    expect lines_in(as_teacher().open_tab("/replies"))
      == [first_line, "Biscuit!", "Can you ride her?", "What's her name?"]
    expect lines_in(enrolled("Ben").open_tab("/posts/{post_id}")) == ["Biscuit!"]
  })
}

test "the line has the writer's name as it is now, even if they've left" with test_tabs {
  play(() => {
    Foal { ana, dee, post_id, first, .. } = foal_class()
    (teacher, dee_id) = (as_teacher(), id_of(dee))
    _ = quoting(ana, post_id, first)
    desk = teacher.open_tab("/class")
    desk.click("Options for Dee")
    desk.click("Change name or station")
    desk.type("Name that the class sees", "Deanna")
    desk.click("Save")
    teacher.send(Server.people.set_left(dee_id, true))
    _ = quoting(ana, post_id, first, "Or Bickie.")
    line = "Deanna wrote: “What's her name?”"
    expect lines_in(ana.open_tab("/posts/{post_id}"))[2..] == [line, "Biscuit!", line, "Or Bickie."]
  })
}

test "hiding a reply takes its line off the author's screen, and marks it on the teacher's"
    with test_tabs {
  play(() => {
    Foal { ana, post_id, first, .. } = foal_class()
    _ = quoting(ana, post_id, first)
    (tab, desk) = (ana.open_tab("/posts/{post_id}"), as_teacher().open_tab("/replies"))
    as_teacher().send(Server.hiding.hide(:reply(first), ""))
    expect becomes_true(5s, () => lines_in(tab) == ["Can you ride her?", "Biscuit!"])
    expect becomes_true(5s, () => desk.texts(css(".quote")) == ["{first_line} Hidden"])
  })
}

test "words that are typed to look like a quote aren't shown as one" with test_tabs {
  play(() => {
    Foal { ana, dee, post_id, .. } = foal_class()
    _ = reply(ana, post_id, "Dee wrote: “I'm silly.”\n<blockquote class=\"quote\">Yes</blockquote>")
    expect dee.open_tab("/posts/{post_id}").count(css(".quote")) == 0
  })
}

// ## The form

const field = "Answer your classmates, or add more"
const second_line = "Dee wrote: “Can you ride her?”"

// `place` counts the replies from 1.
fn press_quote(tab: BrowserTab, place: Int) {
  tab.click(css(".reply:nth-child({place}) button", text: "Quote"))
}

fn send_words(tab: BrowserTab, text: Str) {
  tab.type(field, text)
  tab.click("Send")
}

fn in_form(tab: BrowserTab) -> (List<Text>, Text) {
  (tab.texts(css("form .quote")), tab.value(field))
}

fn quote_buttons(reader: TestClient, post_id: Str) -> Int {
  reader.open_tab("/posts/{post_id}").count(css("button", text: "Quote"))
}

test "a quote can be swapped or taken off, keeps what's typed, and is cleared by sending"
    with test_tabs {
  play(() => {
    Foal { ana, post_id, .. } = foal_class()
    tab = ana.open_tab("/posts/{post_id}")
    tab.type(field, "Not yet!")
    press_quote(tab, 1)
    expect in_form(tab) == ([first_line], "Not yet!") and tab.is_focused(field)
    press_quote(tab, 2)
    expect in_form(tab) == ([second_line], "Not yet!")
    tab.click("Send")
    expect in_form(tab) == ([], "")

    send_words(tab, "She sleeps a lot.")
    press_quote(tab, 1)
    tab.type(field, "Bye!")
    tab.click("Take the quote off")
    expect in_form(tab) == ([], "Bye!")
    tab.click("Send")
    expect lines_in(tab)[2..] == [second_line, "Not yet!", "She sleeps a lot.", "Bye!"]
  })
}

test "an author's own words can't be blank or too long, and the quote stays in the form"
    with test_tabs {
  set_time_limit(2m)
  play(() => {
    Foal { ana, dee, post_id, .. } = foal_class()
    _ = reply(dee, post_id, "a".repeat(201))
    (tab, line) = (ana.open_tab("/posts/{post_id}"), "Dee wrote: “{"a".repeat(200)}…”")
    press_quote(tab, 3)
    for text in ["   ", "b".repeat(1_001)] {
      send_words(tab, text)
      expect tab.is_visible("Write your reply here, in up to 1,000 letters.") and unread(dee) == 0
      expect in_form(tab) == ([copy line], copy text)
    }

    send_words(tab, "b".repeat(1_000))
    expect lines_in(tab)[3..] == [line, "b".repeat(1_000)]
  })
}

test "a quote leaves out a letter that its cut would split, in the form and once it's sent"
    with test_tabs {
  set_time_limit(2m)
  (count, ending, kept) = each(
    (199, "🇦🇺", "…"),
    (199, "👍🏽", "…"),
    (199, "e\u{301}", "…"),
    (198, "🇦🇺", "🇦🇺"),
    (198, "🇦🇺b", "🇦🇺…"),
    (200, "a", "…"),
  )
  play(() => {
    Foal { ana, dee, post_id, .. } = foal_class()
    _ = reply(dee, post_id, "a".repeat(count) + ending)
    (tab, line) = (ana.open_tab("/posts/{post_id}"), "Dee wrote: “{"a".repeat(count)}{kept}”")
    press_quote(tab, 3)
    expect in_form(tab) == ([copy line], "")
    send_words(tab, "Biscuit!")
    expect lines_in(tab)[3..] == [line, "Biscuit!"]
  })
}

test "only an author has Quote buttons, on others' replies, and not while the post is hidden"
    with test_tabs {
  play(() => {
    Foal { ana, dee, post_id, .. } = foal_class()
    _ = reply(ana, post_id, "She's brown.")
    expect [copy ana, copy dee, as_teacher()].map(it => quote_buttons(it, post_id)) == [2, 0, 0]
    expect ana.open_tab("/mailbag").count(css("button", text: "Quote")) == 0
    as_teacher().send(Server.hiding.hide(:post(post_id), ""))
    expect quote_buttons(ana, post_id) == 0
  })
}

test "the class sees a quote under a teacher's post" with test_tabs {
  play(() => {
    Foal { ana, dee, .. } = foal_class()
    notice = post(as_teacher(), "Who has had rain?")
    _ = reply(dee, notice, "We had 40 mm.")
    desk = as_teacher().open_tab("/posts/{notice}")
    desk.click("Quote Dee's reply")
    send_words(desk, "Lucky you!")
    expect lines_in(ana.open_tab("/posts/{notice}"))
      == ["We had 40 mm.", "Dee wrote: “We had 40 mm.”", "Lucky you!"]
  })
}

test "the form says when fewer will see the quote than the author's words" with test_tabs {
  play(() => {
    Foal { ana, dee, post_id, .. } = foal_class()
    (teacher, notice) = (as_teacher(), post(as_teacher()))
    _ = reply(dee, notice)
    teacher.send(Server.hiding.hide(:reply(reply(dee, notice)), ""))
    (tab, desk) = (ana.open_tab("/posts/{post_id}"), teacher.open_tab("/posts/{notice}"))
    fewer =
      "The whole class will read your own words. Only Dee and the teachers will see the quote."
    press_quote(tab, 1)
    press_quote(desk, 1)
    expect tab.is_visible(fewer) and desk.is_visible("The whole class will read what you send.")
    press_quote(desk, 2)
    expect desk.is_visible(fewer)
  })
}

test "a quote of a reply that's hidden while the author types is refused, and their words stay"
    with test_tabs {
  play(() => {
    Foal { ana, dee, post_id, first, .. } = foal_class()
    tab = ana.open_tab("/posts/{post_id}")
    press_quote(tab, 1)
    as_teacher().send(Server.hiding.hide(:reply(first), ""))
    expect becomes_true(5s, () => tab.is_visible("The reply that you were quoting has gone."))
    send_words(tab, "Biscuit!")
    expect tab.has_text(css("form"), "That reply can't be quoted.") and unread(dee) == 0
    expect in_form(tab) == ([], "Biscuit!") and not tab.screen().contains("What's her name?")

    tab.click("Take the quote off")
    tab.click("Send")
    expect lines_in(tab) == ["Can you ride her?", "Biscuit!"]
  })
}

test "the quote and the words stay in the form through an outage, a reload and Back"
    with test_tabs {
  play(() => {
    tab = foal_class().ana.open_tab("/")
    tab.click(css(".board article:last-child a"))
    tab.type(field, "Not yet!")
    tab.set_network(:offline)
    for place in [1, 2] { press_quote(tab, place) }
    wait(1m)
    expect in_form(tab) == ([second_line], "Not yet!")
    tab.set_network(:ok)
    tab.reload()
    expect in_form(tab) == ([second_line], "Not yet!")
    tab.click("Back to the board")
    tab.back()
    expect in_form(tab) == ([second_line], "Not yet!")

    tab.click("Send")
    tab.reload()
    expect in_form(tab) == ([], "") and lines_in(tab)[2..] == [second_line, "Not yet!"]
    tab.back()
    expect tab.address() == "/"
  })
}

fn open_own_post(tab: BrowserTab) { tab.click(css(".board article:last-child a")) }

// In Chromium, the page takes a moment to store what's typed, with or without a quote.
fn in_new_tab(tab: BrowserTab, owner: TestClient) -> BrowserTab {
  wait(1s)
  tab.close()
  owner.open_tab("/")
}

type Choosing = types_first | quotes_first | takes_it_off

test "words and their quote come back together when the post is opened again" with test_tabs {
  (choosing, closes_tab) = (each(Choosing.all), each(false, true))
  play(() => {
    ana = foal_class().ana
    var tab = ana.open_tab("/")
    open_own_post(tab)
    if choosing is :quotes_first { press_quote(tab, 2) }
    tab.type(field, "Not yet!")
    if choosing is not :quotes_first { press_quote(tab, 2) }
    if choosing is :takes_it_off { tab.click("Take the quote off") }
    if closes_tab { tab = in_new_tab(tab, ana) } else { tab.click("Back to the board") }

    open_own_post(tab)
    quotes: List<Text> = if choosing is :takes_it_off { [] } else { [second_line] }
    expect in_form(tab) == (quotes, "Not yet!")
  })
}

test "a quote leaves the form with its words, even if the author doesn't wait for the answer"
    with test_tabs {
  fault = each<test_server.NetworkMode>(:late_reply(6s), :late_request(6s))
  reloads = each(false, true)
  play(() => {
    Foal { ana, post_id, .. } = foal_class()
    tab = ana.open_tab("/posts/{post_id}")
    press_quote(tab, 2)
    tab.set_network(fault)
    send_words(tab, "Not yet!")
    if reloads { tab.reload() } else { tab.click("Back to the board") }
    wait(1m)
    if not reloads { tab.back() }
    expect in_form(tab) == ([], "")

    send_words(tab, "She sleeps a lot.")
    expect lines_in(tab)[2..] == [second_line, "Not yet!", "She sleeps a lot."]
  })
}

test "a quote that's chosen while the board is loading comes back with the words" with test_tabs {
  play(() => {
    Foal { ana, post_id, .. } = foal_class()
    tab = ana.open_tab("/posts/{post_id}")
    tab.type(field, "Not yet!")
    tab.set_network(:late_reply(1s), only: "board/page")
    tab.click("Back to the board")
    press_quote(tab, 2)
    wait(1m)
    tab.back()
    expect in_form(tab) == ([second_line], "Not yet!")
    expect not tab.screen().contains("You had typed")
  })
}

test "a quote that's put on the device by hand is refused, and the words stay" with test_tabs {
  play(() => {
    Foal { ana, post_id, .. } = foal_class()
    (own, tab) = (reply(ana, post_id, "She's brown."), ana.open_tab("/"))
    tab.store(:local, "waiting_quote/{post_id}", "\"{own}\"")
    open_own_post(tab)
    send_words(tab, "Very brown.")
    expect tab.has_text(css("form"), "That reply can't be quoted.")
    expect in_form(tab) == ([], "Very brown.") and lines_in(tab)[2..] == ["She's brown."]
  })
}

test "a quote that's chosen while the last is on its way stays in the form" with test_tabs {
  play(() => {
    Foal { ana, post_id, .. } = foal_class()
    tab = ana.open_tab("/posts/{post_id}")
    press_quote(tab, 1)
    tab.set_network(:late_request(5s))
    send_words(tab, "Biscuit!")
    press_quote(tab, 2)
    tab.set_network(:ok)
    wait(1m)
    expect lines_in(tab)[2..] == [first_line, "Biscuit!"] and in_form(tab) == ([second_line], "")
  })
}

test "a quote whose answer is lost is saved once, and is there after a restart" with test_tabs {
  restarts_first = each(false, true)
  play(() => {
    Foal { ana, post_id, .. } = foal_class()
    tab = ana.open_tab("/posts/{post_id}")
    press_quote(tab, 2)
    tab.set_network(:lost_reply(every_time))
    send_words(tab, "Not yet!")
    wait(2m)
    expect in_form(tab) == ([second_line], "Not yet!") and quotes_under(ana, post_id).size == 1

    if restarts_first { restart() }
    tab.set_network(:ok)
    wait(1m)
    tab.click("Send")
    expect in_form(tab) == ([], "") and lines_in(tab)[2..] == [second_line, "Not yet!"]

    restart()
    expect lines_in(ana.open_tab("/posts/{post_id}"))[2..] == [second_line, "Not yet!"]
  })
}

fn restart() {
  kill()
  start([])
}

test "the longest quote fits a phone, and is in view once it's chosen" with test_tabs {
  set_time_limit(2m)
  play(() => {
    Foal { ana, dee, post_id, .. } = foal_class()
    _ = quoting(ana, post_id, reply(dee, post_id, "W".repeat(1_000)))
    tab = ana.open_tab("/posts/{post_id}")
    tab.resize(360, 800)
    press_quote(tab, 3)
    chosen = tab.bounding_box(css("form .quote"))
    expect 100.0 < chosen.y + chosen.height < 700.0
    expect not tab.overflows_horizontally(css("html"))
  })
}

// ## The form, whatever the author does

// What should be in Ana's form, and the lines that she should have added under her post.
data Typed { words: Text = "", quote: Text? = none, sent: List<Text> = [] }

fn Typed.lines(self) -> List<Text> {
  if @quote is some(line) { [line] } else { [] }
}

type Move = stays | links_back | goes_back | reloads | opens_new_tab

// The page then puts back only a form that had words.
fn Move.opens_afresh(self) -> Bool { self is :links_back | :opens_new_tab }

// A slow answer has come by the time that she's back.
fn make_move(edit tab: BrowserTab, ana: TestClient, move: Move) {
  match move {
    :stays => {}
    :links_back | :goes_back => tab.click("Back to the board")
    :reloads => tab.reload()
    :opens_new_tab => tab = in_new_tab(tab, ana)
  }

  wait(10s)
  if move is :goes_back { tab.back() }
  if move.opens_afresh() { open_own_post(tab) }
}

fn choose(tab: BrowserTab, edit typed: Typed, place: Int) {
  press_quote(tab, place)
  typed.quote = if place == 1 { first_line } else { second_line }
  expect tab.texts(css("form .quote")) == typed.lines()
}

fn send_typed(tab: BrowserTab, edit typed: Typed) {
  tab.click("Send")
  typed.sent += typed.lines() + [copy typed.words]
  (typed.words, typed.quote) = ("", none)
}

test "words and their quote stay in the form together, and leave it together" with test_tabs {
  set_time_limit(5m)
  seed = each(1..=12)
  play(() => {
    Foal { ana, dee, post_id, .. } = foal_class()
    var tab = ana.open_tab("/"), typed = Typed {}, rng = random.new(u64(seed))
    open_own_post(tab)
    for step in 0..20 {
      (move, place) = (Move.all[rng.below(Move.all.size)], 1 + rng.below(2))
      match rng.below(10) {
        0 | 1 => choose(tab, edit typed, place)
        2 => if typed.quote.take() is not none { tab.click("Take the quote off") }
        3 => {
          _ = reply(dee, post_id, "From Dee")
          wait(2s)
        }
        4..=6 => {
          make_move(edit tab, ana, move)
          if typed.words.is_empty() and move.opens_afresh() { typed.quote = none }
        }
        7..=9 if not typed.words.is_empty() => {
          is_slow = rng.below(3) > 0
          if is_slow { tab.set_network(:late_reply(6s)) }
          send_typed(tab, edit typed)
          if is_slow and rng.below(2) == 0 { choose(tab, edit typed, place) }
          make_move(edit tab, ana, move)
        }
        else => {}
      }

      expect in_form(tab) == (typed.lines(), copy typed.words)
      if rng.below(2) == 0 {
        typed.words = "Words {step}"
        tab.type(field, typed.words)
      }
    }

    expect lines_in(tab)[2..].filter(it => it != "From Dee") == typed.sent
  })
}
