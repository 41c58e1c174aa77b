// The offered post or the card that a child opened last is their pick, and stays on offer.
import random
import test_server { every_time }
import test_tabs { BrowserTab, css }
import server/scenarios { TestClient, becomes_true, move_clock, wait }
import ./classes { quiet_class, QuietClass }
import ./helpers {
  as_teacher, enrolled, first_post, greet, id_of, in_and_out, offered_names, on_card, post, poster,
  reply, texts_under,
}
import ./hiding
import ./main { play }
import ./turns

with scenarios, test_tabs

// ## What makes a pick, and what ends it

test "only the card or post that was opened last stays on offer" {
  play(() => {
    QuietClass { banjo, ana, ben, dee, .. } = quiet_class()
    _ = poster("Eve")
    _ = ana.send(Server.turns.pick(first_post(dee)))
    _ = reply(ben, first_post(dee))
    _ = ana.send(Server.turns.pick_card(id_of(ben)))
    expect offered_names(ana).has("Dee") and on_card(ana) == "Banjo"

    _ = ana.send(Server.turns.pick_card(id_of(banjo)))
    _ = post(banjo)
    expect not offered_names(ana).has("Dee") and on_card(ana) == "Banjo"

    :write_back(offers) = ana.send(Server.turns.mine()) else panic("Ana owes a reply")
    _ = ana.send(Server.turns.pick(offers.posts[0].id))
    expect on_card(ana) is none
  })
}

test "a reply to an offered post lets an opened card go, and any other reply doesn't" {
  play(() => {
    QuietClass { banjo, ana, .. } = quiet_class()
    _ = ana.send(Server.turns.pick_card(id_of(banjo)))
    his = post(banjo)
    _ = reply(ana, first_post(ana))
    expect on_card(ana) == "Banjo"
    _ = (reply(ana, his), post(ana))
    expect on_card(ana) is none
  })
}

test "a g'day lets go of the card or post that was opened" {
  play(() => {
    QuietClass { banjo, ana, ben, dee, .. } = quiet_class()
    _ = poster("Eve")
    _ = ana.send(Server.turns.pick(first_post(dee)))
    _ = reply(ben, first_post(dee))
    _ = (greet(ana, banjo), post(ana))
    expect offered_names(ana) == ["Eve", "Cal", "Ben"]
  })
}

test "a child whose reply is hidden isn't sent straight back to the post that they picked" {
  play(() => {
    (mia, tom, _, _, ivy) =
      (poster("Mia"), poster("Tom"), poster("Ava"), poster("Zac"), poster("Ivy"))
    ivys_post = first_post(ivy)
    _ = mia.send(Server.turns.pick(ivys_post))
    as_teacher().send(Server.hiding.hide(:reply(reply(mia, ivys_post)), ""))
    _ = reply(tom, ivys_post)
    expect offered_names(mia) == ["Zac", "Ava", "Tom"]
  })
}

// ## On one screen

test "a slow writer's reply still earns a post after the ranking has changed" {
  play(() => {
    (mia, tom, _, _, ivy) =
      (poster("Mia"), poster("Tom"), poster("Ava"), poster("Zac"), poster("Ivy"))
    tab = mia.open_tab("/")
    tab.click("Write back to Ivy")
    tab.type("Write back to Ivy", "What a story!")
    _ = reply(tom, first_post(ivy))
    wait(1m)
    tab.set_network(each(:ok, :lost_reply(1), :lost_request(1)))
    tab.click("Send")
    expect becomes_true(45s, () => tab.is_visible("You wrote back, so it's your turn!"))
    expect tab.texts(css(".reply strong")) == ["Mia"]
    expect texts_under(ivy, first_post(ivy)) == ["Good on you!", "What a story!"]
  })
}

test "an opened card stays when its classmate hears from others and posts" {
  set_time_limit(2m)
  play(() => {
    QuietClass { banjo, ana, dee, .. } = quiet_class()
    tab = ana.open_tab("/")
    tab.set_network(each(:ok, :lost_request(every_time)))
    tab.click("Say g'day to Banjo")
    wait(2m)
    tab.set_network(:ok)
    wait(1m)
    tab.type("Say g'day to Banjo", "Hi Banjo!")
    _ = (greet(dee, banjo), post(banjo))
    wait(1m)
    tab.click("Send")
    expect tab.is_visible("Good on you, Ana!") and in_and_out("Banjo") == (2, 0)
  })
}

test "a post that's opened as the link drops stays on offer once it's back" {
  play(() => {
    (mia, tom, _, _, ivy) =
      (poster("Mia"), poster("Tom"), poster("Ava"), poster("Zac"), poster("Ivy"))
    tab = mia.open_tab("/")
    tab.set_network(:lost_request(every_time))
    tab.click("Write back to Ivy")
    wait(2m)
    tab.set_network(:ok)
    wait(1m)
    _ = reply(tom, first_post(ivy))
    expect offered_names(mia).has("Ivy")
  })
}

test "once an outage is over, a reply to the post that was opened last earns a post" {
  set_time_limit(2m)
  lost = every_time
  fault = each<test_server.NetworkMode>(:lost_request(lost), :lost_reply(lost), :late_request(50s))
  (outage, changes_mind) = (each(5s, 45s, 3m), each(false, true))
  play(() => {
    (mia, tom, _, zac, ivy) =
      (poster("Mia"), poster("Tom"), poster("Ava"), poster("Zac"), poster("Ivy"))
    tab = mia.open_tab("/")
    tab.set_network(fault)
    tab.click("Write back to Ivy")
    wait(outage)
    tab.set_network(:ok)
    wait(20s)
    if changes_mind {
      tab.click("Board")
      tab.click("Write back to Zac")
    }

    (name, post_id) = if changes_mind { ("Zac", first_post(zac)) } else { ("Ivy", first_post(ivy)) }
    tab.type("Write back to {name}", "What a story!")
    wait(1m)
    _ = reply(tom, post_id)
    wait(1m)
    tab.click("Send")
    expect tab.is_visible("You wrote back, so it's your turn!")
  })
}

// ## On several screens, in tabs or on devices

const promise = "Write back here, and then you can share your news."

// Ana is offered the posts of Cal, Dee and Eve, and has a card for Fay.
data Six {
  ana: TestClient,
  ben: TestClient,
  cal: TestClient,
  dee: TestClient,
  eve: TestClient,
  fay: TestClient,
}

fn class_of_six() -> Six {
  Six {
    ana: poster("Ana"),
    ben: poster("Ben"),
    cal: poster("Cal"),
    dee: poster("Dee"),
    eve: poster("Eve"),
    fay: enrolled("Fay"),
  }
}

fn open_post(child: TestClient, author: TestClient, device: Str) -> BrowserTab {
  child.open_tab("/posts/{first_post(author)}", browser: device)
}

fn reply_and_wait(writer: TestClient, author: TestClient) {
  _ = reply(writer, first_post(author))
  wait(10s)
}

test "a post that's left open doesn't take the offer from the one that a child is answering" {
  device = each("laptop", "tablet")
  play(() => {
    Six { ana, ben, dee, eve, fay, .. } = class_of_six()
    expect offered_names(ana) == ["Eve", "Dee", "Cal"]
    (left_open, tab) = (open_post(ana, ben, "laptop"), open_post(ana, eve, device))
    tab.type("Write back to Eve", "What a story!")
    if device == "laptop" { left_open.hide() }
    reply_and_wait(fay, dee)
    left_open.show()
    reply_and_wait(fay, eve)
    expect tab.is_visible(promise)
    tab.click("Send")
    expect ana.send(Server.turns.mine()) is :earned
  })
}

test "a post that's left open doesn't take away the card that a child is answering" {
  play(() => {
    Six { ana, ben, dee, fay, .. } = class_of_six()
    _ = open_post(ana, ben, "laptop")
    tab = ana.open_tab("/gday/{id_of(fay)}", browser: "tablet")
    tab.type("Say g'day to Fay", "Hi Fay!")
    reply_and_wait(fay, dee)
    _ = greet(ben, fay)
    wait(10s)
    tab.click("Send")
    expect ana.send(Server.turns.mine()) is :earned
  })
}

test "a post that comes to be offered while a child writes under it stays on offer" {
  opened_another_first = each(false, true)
  play(() => {
    Six { ana, ben, dee, eve, fay, .. } = class_of_six()
    if opened_another_first { _ = open_post(ana, eve, "laptop") }
    tab = open_post(ana, ben, "tablet")
    tab.type("Write back to Ben", "What a story!")
    reply_and_wait(fay, dee)
    reply_and_wait(fay, ben)
    _ = reply(eve, first_post(ben))
    tab.click("Send")
    expect ana.send(Server.turns.mine()) is :earned
  })
}

test "a screen whose link is down doesn't take the offer once it's back" {
  outage = each(10s, 2m)
  play(() => {
    Six { ana, eve, fay, .. } = class_of_six()
    laptop = ana.open_tab("/", browser: "laptop")
    laptop.set_network(:lost_request(every_time))
    laptop.click("Write back to Dee")
    _ = open_post(ana, eve, "tablet")
    wait(outage)
    laptop.set_network(:ok)
    wait(1m)
    reply_and_wait(fay, eve)
    expect offered_names(ana).has("Eve")
  })
}

test "a reload opens a screen anew, so that it takes the pick from a later one" {
  reloads = each(false, true)
  play(() => {
    Six { ana, dee, eve, fay, .. } = class_of_six()
    laptop = open_post(ana, dee, "laptop")
    wait(1m)
    tablet = open_post(ana, eve, "tablet")
    wait(1m)
    if reloads { laptop.reload() }
    for author in [dee, eve] { reply_and_wait(fay, author) }
    expect offered_names(ana) == [if reloads { "Dee" } else { "Eve" }, "Cal", "Ben"]
    (picked, other) = if reloads { (laptop, tablet) } else { (tablet, laptop) }
    expect picked.is_visible(promise) and other.has_text(css(".hint"), "You can reply here too.")
  })
}

// Moving the server's clock makes the page's wrong. A plain call is a device whose clock is right.
test "what was opened last stays on offer, even if one device's clock is wrong" {
  set_time_limit(2m)
  (error, is_opened_last) = (each(-1h, 1h), each(false, true))
  play(() => {
    Six { ana, ben, dee, eve, fay, .. } = class_of_six()
    move_clock(error)
    if is_opened_last {
      _ = ana.send(Server.turns.pick(first_post(dee)))
      wait(1s)
      _ = open_post(ana, eve, "tablet")
    } else {
      _ = open_post(ana, ben, "tablet")
      wait(1s)
      _ = ana.send(Server.turns.pick(first_post(eve)))
    }

    for author in [dee, eve] { reply_and_wait(fay, author) }
    expect offered_names(ana).has("Eve")
  })
}

test "a screen that was opened earlier is kept on offer once the later post is hidden" {
  play(() => {
    Six { ana, ben, dee, eve, fay, .. } = class_of_six()
    (tab, _) = (open_post(ana, ben, "laptop"), open_post(ana, eve, "tablet"))
    _ = poster("Gus")
    as_teacher().send(Server.hiding.hide(:post(first_post(eve)), ""))
    reply_and_wait(fay, dee)
    expect tab.is_visible(promise)
    reply_and_wait(fay, ben)
    expect tab.is_visible(promise)
  })
}

// `id` is its post's, or its classmate's if it's for a g'day. It has no tab once it's closed.
data Screen { id: Text, tab: BrowserTab? }

fn on_offer(child: TestClient) -> List<Text> {
  :write_back(offers) = child.send(Server.turns.mine()) else panic("they owe a reply")
  offers.posts.map(it => copy it.id) + [child.send(Server.turns.card())?.classmate.id else ""]
}

test "once a screen is on offer, only one that was opened after it can take its place" {
  set_time_limit(5m)
  seed = each(1..=10)
  play(() => {
    Six { ana, ben, cal, dee, eve, fay } = class_of_six()
    (classmates, fay_id) = ([ben, cal, dee, eve, poster("Gus")], id_of(fay))
    var screens = List<Screen>(), picked: Int? = none, rng = random.new(u64(seed))
    for _ in 0..30 {
      (writer, chosen) = (classmates[rng.below(5)], classmates[rng.below(5)])
      picked_id = picked.map(at => copy screens[at].id)
      match rng.below(10) {
        0 | 1 => screens.push(Screen {
          id: first_post(chosen),
          tab: open_post(ana, chosen, "device{rng.below(3)}"),
        })
        2 => screens.push(Screen {
          id: fay_id,
          tab: ana.open_tab("/gday/{fay_id}", browser: "device0"),
        })
        3 => if not screens.is_empty()
            and screens[rng.below(screens.size)].tab.take() is some(tab) {
          tab.close()
        }
        4 | 5 => _ = reply(writer, first_post(chosen))
        else => if picked_id == fay_id {
          if on_card(writer) == "Fay" { _ = greet(writer, fay) }
        } else {
          _ = reply(writer, picked_id else first_post(chosen))
        }
      }

      wait(5s)
      offered = on_offer(ana)
      newest = List
        .filled_by(screens.size, at => at)
        .last_where(
          at => offered.has(screens[at].id) and (screens[at].tab is not none or at == picked)
        )
      expect (newest else -1) >= (picked else -1)
      picked = newest
    }
  })
}
