import test_tabs { BrowserTab, becomes_true, css }
import server/scenarios { TestClient, wait }
import ./classes { Foal, foal_class }
import ./helpers { as_teacher, first_post, poster, quoting, reply, teachers_gday }
import ./hiding
import ./main { play }
import ./tab_helpers { first_line }

with scenarios

fn letters(reader: TestClient) -> List<Text> {
  reader.send(Server.mailbag.open()).letters.map(letter => copy letter.reply.text)
}

test "a mailbag has replies to its owner, and an author's additions that follow theirs" {
  play(() => {
    (mia, tom, ava) = (poster("Mia"), poster("Tom"), poster("Ava"))
    mias_post = first_post(mia)
    _ = reply(mia, mias_post, "P.S.")
    _ = reply(tom, mias_post, "How much?")
    _ = reply(tom, mias_post, "And where?")
    _ = reply(mia, mias_post, "Forty mils.")
    _ = reply(ava, mias_post, "Wow!")
    expect letters(mia) == ["Wow!", "And where?", "How much?"]
    expect letters(tom) == ["Forty mils."]
    expect letters(ava).is_empty()

    as_teacher().send(Server.hiding.hide(:post(mias_post), ""))
    expect letters(tom).is_empty() and tom.send(Server.mailbag.unread_count()) == 0
  })
}

test "a screen that's out of date marks only what it showed as read" {
  play(() => {
    (mia, tom) = (poster("Mia"), poster("Tom"))
    ids = ["One", "Two", "Three"].map(text => reply(tom, first_post(mia), text))
    for id in [copy ids[1], copy ids[0], "zzz"] { mia.send(Server.mailbag.mark_read(id)) }
    expect mia.send(Server.mailbag.unread_count()) == 1
  })
}

test "marking a hidden reply as read doesn't tell a child that it exists" {
  play(() => {
    (mia, tom, ava) = (poster("Mia"), poster("Tom"), poster("Ava"))
    unkind = reply(tom, first_post(ava))
    as_teacher().send(Server.hiding.hide(:reply(unkind), ""))
    mia.send(Server.mailbag.mark_read(unkind))
    expect mia.send(Server.mailbag.open()).read_through == ""
  })
}

test "new letters are counted and marked until they're read" with test_tabs {
  play(() => {
    (mia, tom) = (poster("Mia"), poster("Tom"))
    tab = mia.open_tab("/mailbag")
    expect tab.has_text(css(".empty"), "When somebody writes back")
    _ = reply(tom, first_post(mia), "First")
    expect becomes_true(5s, () => tab.is_visible("First"))
    tab.visit("/")
    for text in ["Second", "Third"] { _ = reply(tom, first_post(mia), text) }
    expect becomes_true(5s, () => tab.texts(css("nav .count")) == ["2"])

    tab.visit("/mailbag")
    expect tab.texts(css(".letters .words")) == ["Third", "Second", "First"]
    expect tab.texts(css(".reply:has(.badge) .words")) == ["Third", "Second"]
    expect tab.texts(css(".about"))[0] == "About your news: “News from Mia”"
    expect tab.count(css("nav .count")) == 0
  })
}

test "a hidden reply leaves its reader's mailbag, and shows in its writer's" with test_tabs {
  play(() => {
    (mia, tom) = (poster("Mia"), poster("Tom"))
    as_teacher().send(Server.hiding.hide(:reply(reply(tom, first_post(mia))), "Try again."))
    expect letters(mia).is_empty() and mia.send(Server.mailbag.unread_count()) == 0
    tab = tom.open_tab("/")
    tab.click("See which one")
    expect tab.texts(css(".hidden-replies .note")) == ["“Try again.”"]
    expect tab.is_visible("See which one")
    tab.close()
    wait(24h * 15)
    expect not tom.open_tab("/mailbag").is_visible("See which one")
  })
}

// Gives the text of these elements, on this page of the mailbag and on any older ones.
fn on_every_page(tab: BrowserTab, selector: Str) -> List<Text> {
  var found = tab.texts(css(selector))
  while tab.is_visible("Older letters") {
    tab.click("Older letters")
    wait(1s)
    found.append(tab.texts(css(selector)))
  }

  found
}

test "a child who comes back to sixty letters can read them all" with test_tabs {
  play(() => {
    (mia, tom) = (poster("Mia"), poster("Tom"))
    mias_post = first_post(mia)
    for number in 1..=60 { _ = reply(tom, mias_post, "{number}") }
    tab = mia.open_tab("/mailbag")
    wait(1s)
    expect on_every_page(tab, ".letters .words").size == 60
  })
}

test "a child sees the teacher's note about a fourth hidden reply" with test_tabs {
  play(() => {
    (teacher, mia, tom) = (as_teacher(), poster("Mia"), poster("Tom"))
    earned = reply(tom, first_post(mia))
    for _ in 0..3 {
      teacher.send(Server.hiding.hide(:reply(reply(tom, first_post(mia))), ""))
    }

    teacher.send(Server.hiding.hide(:reply(earned), "Try again."))
    tab = tom.open_tab("/")
    tab.click("See which one")
    expect tab.texts(css(".hidden-replies .note")) == ["“Try again.”"]
  })
}

test "a mailbag shows each letter and hidden reply once, and marks just the unread ones as new"
    with test_tabs {
  set_time_limit(2m)
  (read_count, unread_count) = (each(0, 1, 50, 55), each(0, 1, 50, 51, 70))
  play(() => {
    (teacher, mia, tom) = (as_teacher(), poster("Mia"), poster("Tom"))
    mias_post = first_post(mia)
    var letter_texts = List<Text>(), hidden_texts = List<Text>()
    for number in 1..=read_count + unread_count {
      id = reply(tom, mias_post, "{number}")
      letter_texts.insert(0, "{number}")
      if number == read_count { mia.send(Server.mailbag.mark_read(id)) }
      if number % 10 == 0 {
        for writer in [copy mia, copy tom] {
          teacher.send(Server.hiding.hide(:reply(reply(writer, mias_post, "Rude {number}")), ""))
        }

        hidden_texts.insert(0, "Rude {number}")
      }
    }

    expect mia.send(Server.mailbag.unread_count()) == unread_count
    tab = mia.open_tab("/mailbag")
    wait(1s)
    expect tab.texts(css(".hidden-replies .words")) == hidden_texts
    expect on_every_page(tab, ".reply:has(.badge) .words") == letter_texts[..unread_count]
    tab.click("Board")
    tab.visit("/mailbag")
    expect on_every_page(tab, ".letters .words") == letter_texts
    expect mia.send(Server.mailbag.unread_count()) == 0
  })
}

test "a reply that's shown again is at the top of the mailbag, as a new letter" with test_tabs {
  play(() => {
    (teacher, mia, tom, zac) = (as_teacher(), poster("Mia"), poster("Tom"), poster("Zac"))
    mias_post = first_post(mia)
    toms = reply(tom, mias_post, "From Tom")
    teacher.send(Server.hiding.hide(:reply(toms), ""))
    wait(2h)
    _ = reply(zac, mias_post, "From Zac")
    tab = mia.open_tab("/mailbag")
    tab.click("Board")
    wait(1h)
    teacher.send(Server.hiding.show_again(:reply(toms)))
    expect becomes_true(5s, () => tab.texts(css("nav .count")) == ["1"])

    tab.visit("/mailbag")
    expect tab.texts(css(".letters .words")) == ["From Tom", "From Zac"]
    expect tab.texts(css(".reply:has(.badge) .words")) == ["From Tom"]
    expect tab.texts(css(".letters time")) == ["3 hours ago", "1 hour ago"]
    expect mia.send(Server.mailbag.unread_count()) == 0
    tab.visit("/posts/{mias_post}")
    expect tab.texts(css(".reply .words")) == ["From Tom", "From Zac"]
  })
}

// Mia's additions leave Tom's mailbag while her post is hidden, or while his reply to it is.
test "an addition that comes back with a post or a reply is new, unless it had been read"
    with test_tabs {
  hides_post = each(false, true)
  play(() => {
    (teacher, mia, tom) = (as_teacher(), poster("Mia"), poster("Tom"))
    mias_post = first_post(mia)
    toms = reply(tom, mias_post)
    writing: hiding.Writing = if hides_post { :post(mias_post) } else { :reply(toms) }
    tom.send(Server.mailbag.mark_read(reply(mia, mias_post, "Read")))
    _ = reply(mia, mias_post, "Missed")
    teacher.send(Server.hiding.hide(writing, ""))
    tom.send(Server.mailbag.mark_read(reply(mia, first_post(tom), "Later")))
    teacher.send(Server.hiding.show_again(writing))
    expect tom.send(Server.mailbag.unread_count()) == 1

    tab = tom.open_tab("/mailbag")
    expect tab.texts(css(".letters .words")) == ["Missed", "Later", "Read"]
    expect tab.texts(css(".reply:has(.badge) .words")) == ["Missed"]
    expect tom.send(Server.mailbag.unread_count()) == 0
  })
}

test "a screen from before a reply was shown again doesn't mark it as read" {
  play(() => {
    (teacher, mia, tom) = (as_teacher(), poster("Mia"), poster("Tom"))
    id = reply(tom, first_post(mia))
    for _ in 0..2 {
      seen = copy mia.send(Server.mailbag.open()).letters[0]
      teacher.send(Server.hiding.hide(:reply(id), ""))
      teacher.send(Server.hiding.show_again(:reply(id)))
      mia.send(Server.mailbag.mark_read(id, seen.arrival))
      expect mia.send(Server.mailbag.unread_count()) == 1
    }
  })
}

test "each letter is on one page, when more than a page of them come back" with test_tabs {
  hides_post = each(false, true)
  play(() => {
    (teacher, mia, tom) = (as_teacher(), poster("Mia"), poster("Tom"))
    mias_post = first_post(mia)
    _ = reply(tom, mias_post)
    var ids = List<Text>(), texts = List<Text>()
    for number in 1..=55 {
      ids.push(reply(mia, mias_post, "{number}"))
      texts.push("{number}")
    }

    writings: List<hiding.Writing> = if hides_post {
      [:post(mias_post)]
    } else {
      ids.reversed().map(id => :reply(id))
    }

    for writing in writings {
      teacher.send(Server.hiding.hide(writing, ""))
      teacher.send(Server.hiding.show_again(writing))
    }

    tab = tom.open_tab("/mailbag")
    wait(1s)
    expect on_every_page(tab, ".reply:has(.badge) .words")
      == if hides_post { texts.reversed() } else { texts }
  })
}

test "additions that come back together arrive in order, between the ids before and after" {
  play(() => {
    mia = poster("Mia")
    [first, second, before, showing, after] =
      List.filled_by(5, _ => reply(mia, first_post(mia)))[..] else panic("there are five")
    expect before < brought_back_by(showing, first) < brought_back_by(showing, second) < after
    expect [first, second, before, showing, after].all(id => id.size == 32)
  })
}

// ## What each letter is about

const about_ana = "About Ana's news: “We have a new foal.”"
const about_dee = "About Dee's news: “Some news.”"
const teachers_links: List<Text> = ["A g'day to Dee", about_ana, about_dee, about_ana, about_ana]

// Dee then has a reply to her post, an addition with a quote, and a g'day.
fn send_dee_three_letters(foal: Foal) {
  _ = reply(foal.ana, foal.dees_post_id, "How big is it?")
  _ = quoting(foal.ana, foal.post_id, foal.first, "Biscuit!")
  _ = teachers_gday(foal.dee, "How's the dog?")
}

test "each kind of letter links to what it's about, and only a g'day can be answered"
    with test_tabs {
  play(() => {
    foal = foal_class()
    send_dee_three_letters(foal)
    tab = foal.dee.open_tab("/mailbag")
    expect tab.texts(css(".letters .quote, .letters .words, .letters a")) == [
      "How's the dog?", "A g'day to you", "Answer Teacher",
      first_line, "Biscuit!", about_ana,
      "How big is it?", "About your news: “Some news.”",
    ]

    expect as_teacher().open_tab("/replies").texts(css(".letters .about")) == teachers_links
  })
}

test "a hidden reply has no link to its post while that's hidden too" with test_tabs {
  play(() => {
    foal = foal_class()
    send_dee_three_letters(foal)
    as_teacher().send(Server.hiding.hide(:reply(foal.first), ""))
    (tab, desk) = (foal.dee.open_tab("/mailbag"), as_teacher().open_tab("/posts/{foal.post_id}"))
    hidden = css(".hidden-replies .words, .hidden-replies a")
    expect tab.texts(hidden) == ["What's her name?", about_ana]

    desk.click("Hide Ana's post")
    desk.click("Hide it")
    tab.reload()
    expect tab.texts(hidden) == ["What's her name?"]
    expect tab.texts(css(".letters .words")) == ["How's the dog?", "How big is it?"]
    expect as_teacher().open_tab("/replies").texts(css(".letters .about")) == teachers_links

    desk.click("Show Ana's post again")
    tab.reload()
    expect tab.texts(hidden) == ["What's her name?", about_ana]
  })
}
