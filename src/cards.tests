// The card that invites a child to say g'day.
import test_server { every_time }
import test_tabs { becomes_true, css }
import server/scenarios { wait }
import ./classes { quiet_class, QuietClass }
import ./helpers {
  as_teacher, enrolled, first_post, greet, id_of, offered_names, on_card, post, poster, reply,
  signed_in, to_write, unread,
}
import ./hiding
import ./mailbag
import ./main { play }
import ./people
import ./rows
import ./turns

with scenarios

test "a child who has to write back has a card for the classmate with no news up" {
  play(() => {
    QuietClass { banjo, dee, .. } = quiet_class()
    expect offered_names(dee) == ["Cal", "Ben", "Ana"] and on_card(dee) == "Banjo"
    expect on_card(banjo) is none and on_card(as_teacher()) is none
  })
}

test "in a full tie, the card is for whoever was added first, even with no password yet" {
  play(() => {
    (teacher, mia) = (as_teacher(), poster("Mia"))
    for number in reverse 0..12 {
      (name, username) = (rows.Name.of("Child {number}"), people.Username.of("child{number}"))
      _ = teacher.send(
        Server.people.add(
          name else panic("it's short"),
          "",
          username else panic("it's short"),
          :child,
        )
      )
    }

    for number in reverse 0..12 {
      card = mia.send(Server.turns.card()) else panic("someone has no news up")
      expect card.classmate.name == "Child {number}"
      teacher.send(Server.people.remove(card.classmate.id))
    }
  })
}

// ## Through the page

test "a child opens the card above the offers, says g'day, and then shares" with test_tabs {
  play(() => {
    QuietClass { banjo, dee, .. } = quiet_class()
    expect banjo.open_tab("/").count(css(".gday")) == 0
    tab = dee.open_tab(each("/", "/share"))
    expect tab.texts(css(".gday a, .gday small, .gday ~ .postcards strong"))
      == ["Say g'day to Banjo", "Anna Creek", "Cal", "Ben", "Ana"]
    tab.click("Say g'day to Banjo")
    expect tab.is_visible("Send this, and then you can share your news.")
    expect tab.is_visible("Only Banjo and the teachers will read what you send.")
    tab.click("G'day!…")
    tab.click("Do you have…")
    tab.click("Send")
    expect tab.is_visible("Good on you, Dee!") and tab.count(css(".gday")) == 0
    expect banjo.open_tab("/mailbag").texts(css(".reply .words")) == ["G'day! Do you have"]
  })
}

test "a child who is caught up has a card, and can post with or without it" with test_tabs {
  play(() => {
    (tab, _) = (poster("Mia").open_tab("/"), enrolled("Tom"))
    expect becomes_true(5s, () => tab.is_visible("Say g'day to Tom"))
    expect tab.is_visible("Share some news")
    wait(1s)
    tab.click("Say g'day to Tom")
    expect tab.has_text(css(".hint"), "you can share your news whether or not you send this.")
  })
}

// A reply to Tom's only post would leave Mia with nothing to answer, and so free her.
test "the form doesn't promise a post to a child who is making up a hidden reply" with test_tabs {
  play(() => {
    (mia, tom, _) = (poster("Mia"), poster("Tom"), enrolled("Banjo"))
    unkind = reply(mia, first_post(tom))
    _ = post(mia)
    as_teacher().send(Server.hiding.hide(:reply(unkind), ""))
    expect to_write(mia) == 1
    tab = mia.open_tab("/")
    tab.click("Say g'day to Banjo")
    expect tab.is_visible("After this, you'll have 1 reply to write before you share again.")
    tab.type("Say g'day to Banjo", "Hi")
    tab.click("Send")
    expect unread(signed_in("banjo")) == 1 and to_write(mia) == 1
  })
}

test "if the classmate leaves, the g'day is refused and its words stay" with test_tabs {
  play(() => {
    QuietClass { banjo, ana, .. } = quiet_class()
    tab = ana.open_tab("/")
    tab.click("Say g'day to Banjo")
    tab.type("Say g'day to Banjo", "Hi Banjo!")
    as_teacher().send(Server.people.set_left(id_of(banjo), true))
    expect becomes_true(5s, () => tab.has_text(css(".hint"), "You have no card for Banjo now."))
    wait(1s)
    tab.click("Send")
    expect tab.has_text(css("form"), "You can only say g'day to the classmate on your card.")
    expect tab.value("Say g'day to Banjo") == "Hi Banjo!" and to_write(ana) == 1
  })
}

test "a g'day has a reply's limits, and arrives once though its answer is lost" with test_tabs {
  set_time_limit(2m)
  (reloads, longest) = (each(false, true), "a".repeat(1_000))
  play(() => {
    QuietClass { banjo, ana, dee, .. } = quiet_class()
    zoe = enrolled("Zoe")
    expect on_card(dee) == "Banjo"
    _ = greet(dee, banjo)
    tab = ana.open_tab("/")
    tab.click("Say g'day to Zoe")
    for text in ["   ", "{longest}a"] {
      tab.type("Say g'day to Zoe", text)
      tab.click("Send")
      expect tab.is_visible("Write your reply here, in up to 1,000 letters.") and unread(zoe) == 0
    }

    tab.type("Say g'day to Zoe", longest)
    tab.set_network(:lost_reply(every_time))
    tab.click("Send")
    wait(2m)
    expect unread(zoe) == 1
    tab.set_network(:ok)
    if reloads {
      tab.reload()
      expect tab.has_text(css(".hint"), "If you've already sent this, it's with your g'days.")
      tab.type("Say g'day to Zoe", longest)
      tab.click("Send")
      expect tab.has_text(css("form"), "Any that you've sent are in your mailbag.")
    } else {
      wait(1m)
      tab.click("Send")
      expect tab.is_visible("Good on you, Ana!")
    }

    expect zoe.send(Server.mailbag.open()).letters.map(it => copy it.reply.text) == [copy longest]
  })
}

test "a teacher says g'day from the ranking, as often as they like" with test_tabs {
  play(() => {
    banjo = quiet_class().banjo
    desk = as_teacher().open_tab("/connections")
    for _ in 0..2 {
      desk.click("Say g'day to Banjo")
      expect desk.value("Say g'day to Banjo") == ""
      desk.type("Say g'day to Banjo", "How's the dog?")
      desk.click("Send")
      expect desk.address() == "/connections"
      wait(1m)
    }

    expect unread(banjo) == 2
  })
}
