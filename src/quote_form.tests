// Choosing a quote in the reply form, and sending it.
import test_server { every_time }
import test_tabs { BrowserTab, becomes_true, css }
import server/scenarios { TestClient, kill, start, wait }
import ./classes { Foal, foal_class }
import ./helpers { as_teacher, post, quotes_under, quoting, reply, texts_under, unread }
import ./hiding
import ./main { play }
import ./tab_helpers {
  authors_field, first_line, in_form, in_new_tab, lines_in, open_own_post, press_quote, second_line,
}

with scenarios, test_tabs

fn send_words(tab: BrowserTab, text: Str) {
  tab.type(authors_field, text)
  tab.click("Send")
}

fn quote_buttons(reader: TestClient, post_id: Str) -> Int {
  reader.open_tab("/posts/{post_id}").count(css("button", text: "Quote"))
}

test "a quote can be swapped or taken off, keeps what's typed, and is cleared by sending" {
  play(() => {
    Foal { ana, post_id, .. } = foal_class()
    tab = ana.open_tab("/posts/{post_id}")
    tab.type(authors_field, "Not yet!")
    press_quote(tab, 1)
    expect in_form(tab) == ([first_line], "Not yet!") and tab.is_focused(authors_field)
    press_quote(tab, 2)
    expect in_form(tab) == ([second_line], "Not yet!")
    tab.click("Send")
    expect in_form(tab) == ([], "")

    send_words(tab, "She sleeps a lot.")
    press_quote(tab, 1)
    tab.type(authors_field, "Bye!")
    tab.click("Take the quote off")
    expect in_form(tab) == ([], "Bye!")
    tab.click("Send")
    expect lines_in(tab)[2..] == [second_line, "Not yet!", "She sleeps a lot.", "Bye!"]
  })
}

test "an author's own words can't be blank or too long, and the quote stays in the form" {
  set_time_limit(2m)
  play(() => {
    Foal { ana, dee, post_id, .. } = foal_class()
    _ = reply(dee, post_id, "a".repeat(201))
    (tab, line) = (ana.open_tab("/posts/{post_id}"), "Dee wrote: “{"a".repeat(200)}…”")
    press_quote(tab, 3)
    for text in ["   ", "b".repeat(1_001)] {
      send_words(tab, text)
      expect tab.is_visible("Write your reply here, in up to 1,000 letters.") and unread(dee) == 0
      expect in_form(tab) == ([copy line], copy text)
    }

    send_words(tab, "b".repeat(1_000))
    expect lines_in(tab)[3..] == [line, "b".repeat(1_000)]
  })
}

test "a quote leaves out a letter that its cut would split, in the form and once it's sent" {
  set_time_limit(2m)
  (count, ending, kept) = each(
    (199, "🇦🇺", "…"),
    (199, "👍🏽", "…"),
    (199, "e\u{301}", "…"),
    (198, "🇦🇺", "🇦🇺"),
    (198, "🇦🇺b", "🇦🇺…"),
    (200, "a", "…"),
  )
  play(() => {
    Foal { ana, dee, post_id, .. } = foal_class()
    _ = reply(dee, post_id, "a".repeat(count) + ending)
    (tab, line) = (ana.open_tab("/posts/{post_id}"), "Dee wrote: “{"a".repeat(count)}{kept}”")
    press_quote(tab, 3)
    expect in_form(tab) == ([copy line], "")
    send_words(tab, "Biscuit!")
    expect lines_in(tab)[3..] == [line, "Biscuit!"]
  })
}

test "only an author has Quote buttons, on others' replies, and not while the post is hidden" {
  play(() => {
    Foal { ana, dee, post_id, .. } = foal_class()
    _ = reply(ana, post_id, "She's brown.")
    expect [copy ana, copy dee, as_teacher()].map(it => quote_buttons(it, post_id)) == [2, 0, 0]
    expect ana.open_tab("/mailbag").count(css("button", text: "Quote")) == 0
    as_teacher().send(Server.hiding.hide(:post(post_id), ""))
    expect quote_buttons(ana, post_id) == 0
  })
}

test "the class sees a quote under a teacher's post" {
  play(() => {
    Foal { ana, dee, .. } = foal_class()
    notice = post(as_teacher(), "Who has had rain?")
    _ = reply(dee, notice, "We had 40 mm.")
    desk = as_teacher().open_tab("/posts/{notice}")
    desk.click("Quote Dee's reply")
    send_words(desk, "Lucky you!")
    expect lines_in(ana.open_tab("/posts/{notice}"))
      == ["We had 40 mm.", "Dee wrote: “We had 40 mm.”", "Lucky you!"]
  })
}

test "the form says when fewer will see the quote than the author's words" {
  play(() => {
    Foal { ana, dee, post_id, .. } = foal_class()
    (teacher, notice) = (as_teacher(), post(as_teacher()))
    _ = reply(dee, notice)
    teacher.send(Server.hiding.hide(:reply(reply(dee, notice)), ""))
    (tab, desk) = (ana.open_tab("/posts/{post_id}"), teacher.open_tab("/posts/{notice}"))
    fewer =
      "The whole class will read your own words. Only Dee and the teachers will see the quote."
    press_quote(tab, 1)
    press_quote(desk, 1)
    expect tab.is_visible(fewer) and desk.is_visible("The whole class will read what you send.")
    press_quote(desk, 2)
    expect desk.is_visible(fewer)
  })
}

test "a quote of a reply that's hidden while the author types is refused, and their words stay" {
  play(() => {
    Foal { ana, dee, post_id, first, .. } = foal_class()
    tab = ana.open_tab("/posts/{post_id}")
    press_quote(tab, 1)
    as_teacher().send(Server.hiding.hide(:reply(first), ""))
    expect becomes_true(5s, () => tab.is_visible("The reply that you were quoting has gone."))
    send_words(tab, "Biscuit!")
    expect tab.has_text(css("form"), "That reply can't be quoted.") and unread(dee) == 0
    expect in_form(tab) == ([], "Biscuit!") and not tab.screen().contains("What's her name?")

    tab.click("Take the quote off")
    tab.click("Send")
    expect lines_in(tab) == ["Can you ride her?", "Biscuit!"]
  })
}

test "the quote and the words stay in the form through an outage, a reload and Back" {
  play(() => {
    tab = foal_class().ana.open_tab("/")
    tab.click(css(".board article:last-child a"))
    tab.type(authors_field, "Not yet!")
    tab.set_network(:offline)
    for place in [1, 2] { press_quote(tab, place) }
    wait(1m)
    expect in_form(tab) == ([second_line], "Not yet!")
    tab.set_network(:ok)
    tab.reload()
    expect in_form(tab) == ([second_line], "Not yet!")
    tab.click("Back to the board")
    tab.back()
    expect in_form(tab) == ([second_line], "Not yet!")

    tab.click("Send")
    tab.reload()
    expect in_form(tab) == ([], "") and lines_in(tab)[2..] == [second_line, "Not yet!"]
    tab.back()
    expect tab.address() == "/"
  })
}

type Choosing = types_first | quotes_first | takes_it_off

test "words and their quote come back together when the post is opened again" {
  (choosing, closes_tab) = (each(Choosing.all), each(false, true))
  play(() => {
    ana = foal_class().ana
    var tab = ana.open_tab("/")
    open_own_post(tab)
    if choosing is :quotes_first { press_quote(tab, 2) }
    tab.type(authors_field, "Not yet!")
    if choosing is not :quotes_first { press_quote(tab, 2) }
    if choosing is :takes_it_off { tab.click("Take the quote off") }
    if closes_tab { tab = in_new_tab(tab, ana) } else { tab.click("Back to the board") }

    open_own_post(tab)
    quotes: List<Text> = if choosing is :takes_it_off { [] } else { [second_line] }
    expect in_form(tab) == (quotes, "Not yet!")
  })
}

test "words and their quote wait under their own post while the author replies to another" {
  play(() => {
    Foal { ana, dee, post_id, dees_post_id, .. } = foal_class()
    tab = ana.open_tab("/posts/{post_id}")
    tab.type(authors_field, "Not yet!")
    press_quote(tab, 2)
    tab.click("Back to the board")
    tab.click("Write back to Dee")
    expect tab.value("Write back to Dee") == "" and tab.count(css("form .quote")) == 0
    expect not tab.is_visible("Take the quote off")

    tab.type("Write back to Dee", "Hello Dee")
    tab.click("Send")
    expect texts_under(dee, dees_post_id) == ["Hello Dee"]
      and quotes_under(as_teacher(), dees_post_id) == []
    expect tab.is_visible("You wrote back, so it's your turn!")

    tab.click("Back to the board")
    open_own_post(tab)
    expect in_form(tab) == ([second_line], "Not yet!")
  })
}

test "a quote leaves the form with its words, even if the author doesn't wait for the answer" {
  fault = each<test_server.NetworkMode>(:late_reply(6s), :late_request(6s))
  reloads = each(false, true)
  play(() => {
    Foal { ana, post_id, .. } = foal_class()
    tab = ana.open_tab("/posts/{post_id}")
    press_quote(tab, 2)
    tab.set_network(fault)
    send_words(tab, "Not yet!")
    if reloads { tab.reload() } else { tab.click("Back to the board") }
    wait(1m)
    if not reloads { tab.back() }
    expect in_form(tab) == ([], "")

    send_words(tab, "She sleeps a lot.")
    expect lines_in(tab)[2..] == [second_line, "Not yet!", "She sleeps a lot."]
  })
}

test "a quote that's chosen while the board is loading comes back with the words" {
  play(() => {
    Foal { ana, post_id, .. } = foal_class()
    tab = ana.open_tab("/posts/{post_id}")
    tab.type(authors_field, "Not yet!")
    tab.set_network(:late_reply(1s), only: "board/page")
    tab.click("Back to the board")
    press_quote(tab, 2)
    wait(1m)
    tab.back()
    expect in_form(tab) == ([second_line], "Not yet!")
    expect not tab.screen().contains("You had typed")
  })
}

test "a quote that's put on the device by hand is refused, and the words stay" {
  play(() => {
    Foal { ana, post_id, .. } = foal_class()
    (own, tab) = (reply(ana, post_id, "She's brown."), ana.open_tab("/"))
    tab.store(:local, "waiting_quote/{post_id}", "\"{own}\"")
    open_own_post(tab)
    send_words(tab, "Very brown.")
    expect tab.has_text(css("form"), "That reply can't be quoted.")
    expect in_form(tab) == ([], "Very brown.") and lines_in(tab)[2..] == ["She's brown."]
  })
}

test "a quote that's chosen while the last is on its way stays in the form" {
  play(() => {
    Foal { ana, post_id, .. } = foal_class()
    tab = ana.open_tab("/posts/{post_id}")
    press_quote(tab, 1)
    tab.set_network(:late_request(5s))
    send_words(tab, "Biscuit!")
    press_quote(tab, 2)
    tab.set_network(:ok)
    wait(1m)
    expect lines_in(tab)[2..] == [first_line, "Biscuit!"] and in_form(tab) == ([second_line], "")
  })
}

test "a quote whose answer is lost is saved once, and is there after a restart" {
  restarts_first = each(false, true)
  play(() => {
    Foal { ana, post_id, .. } = foal_class()
    tab = ana.open_tab("/posts/{post_id}")
    press_quote(tab, 2)
    tab.set_network(:lost_reply(every_time))
    send_words(tab, "Not yet!")
    wait(2m)
    expect in_form(tab) == ([second_line], "Not yet!") and quotes_under(ana, post_id).size == 1

    if restarts_first { restart() }
    tab.set_network(:ok)
    wait(1m)
    tab.click("Send")
    expect in_form(tab) == ([], "") and lines_in(tab)[2..] == [second_line, "Not yet!"]

    restart()
    expect lines_in(ana.open_tab("/posts/{post_id}"))[2..] == [second_line, "Not yet!"]
  })
}

fn restart() {
  kill()
  start([])
}

test "the longest quote fits a phone, and is in view once it's chosen" {
  set_time_limit(2m)
  play(() => {
    Foal { ana, dee, post_id, .. } = foal_class()
    _ = quoting(ana, post_id, reply(dee, post_id, "W".repeat(1_000)))
    tab = ana.open_tab("/posts/{post_id}")
    tab.resize(360, 800)
    press_quote(tab, 3)
    chosen = tab.bounding_box(css("form .quote"))
    expect 100.0 < chosen.y + chosen.height < 700.0
    expect not tab.overflows_horizontally(css("html"))
  })
}
