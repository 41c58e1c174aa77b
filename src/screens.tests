// A child has several screens open, in tabs or on devices. What they opened last stays on offer.
import random
import test_server { every_time }
import test_tabs { BrowserTab }
import server/scenarios { TestClient, move_clock, wait }
import ./helpers {
  as_teacher, enrolled, first_post, greet, id_of, offered_names, on_card, poster, reply,
}
import ./hiding
import ./main { play }
import ./turns

with scenarios, test_tabs

const promise = "Write back here, and then you can share your news."

// Ana is offered the posts of Cal, Dee and Eve, and has a card for Fay.
data Six {
  ana: TestClient,
  ben: TestClient,
  cal: TestClient,
  dee: TestClient,
  eve: TestClient,
  fay: TestClient,
}

fn class_of_six() -> Six {
  Six {
    ana: poster("Ana"),
    ben: poster("Ben"),
    cal: poster("Cal"),
    dee: poster("Dee"),
    eve: poster("Eve"),
    fay: enrolled("Fay"),
  }
}

fn open_post(child: TestClient, author: TestClient, device: Str) -> BrowserTab {
  child.open_tab("/posts/{first_post(author)}", browser: device)
}

fn reply_and_wait(writer: TestClient, author: TestClient) {
  _ = reply(writer, first_post(author))
  wait(10s)
}

test "a post that's left open doesn't take the offer from the one that a child is answering" {
  device = each("laptop", "tablet")
  play(() => {
    Six { ana, ben, dee, eve, fay, .. } = class_of_six()
    expect offered_names(ana) == ["Eve", "Dee", "Cal"]
    (left_open, tab) = (open_post(ana, ben, "laptop"), open_post(ana, eve, device))
    tab.type("Write back to Eve", "What a story!")
    if device == "laptop" { left_open.hide() }
    reply_and_wait(fay, dee)
    left_open.show()
    reply_and_wait(fay, eve)
    expect tab.is_visible(promise)
    tab.click("Send")
    expect ana.send(Server.turns.mine()) is :earned
  })
}

test "a post that's left open doesn't take away the card that a child is answering" {
  play(() => {
    Six { ana, ben, dee, fay, .. } = class_of_six()
    _ = open_post(ana, ben, "laptop")
    tab = ana.open_tab("/gday/{id_of(fay)}", browser: "tablet")
    tab.type("Say g'day to Fay", "Hi Fay!")
    reply_and_wait(fay, dee)
    _ = greet(ben, fay)
    wait(10s)
    tab.click("Send")
    expect ana.send(Server.turns.mine()) is :earned
  })
}

test "a post that comes to be offered while a child writes under it stays on offer" {
  opened_another_first = each(false, true)
  play(() => {
    Six { ana, ben, dee, eve, fay, .. } = class_of_six()
    if opened_another_first { _ = open_post(ana, eve, "laptop") }
    tab = open_post(ana, ben, "tablet")
    tab.type("Write back to Ben", "What a story!")
    reply_and_wait(fay, dee)
    reply_and_wait(fay, ben)
    _ = reply(eve, first_post(ben))
    tab.click("Send")
    expect ana.send(Server.turns.mine()) is :earned
  })
}

test "a screen whose link is down doesn't take the offer once it's back" {
  outage = each(10s, 2m)
  play(() => {
    Six { ana, eve, fay, .. } = class_of_six()
    laptop = ana.open_tab("/", browser: "laptop")
    laptop.set_network(:lost_request(every_time))
    laptop.click("Write back to Dee")
    _ = open_post(ana, eve, "tablet")
    wait(outage)
    laptop.set_network(:ok)
    wait(1m)
    reply_and_wait(fay, eve)
    expect offered_names(ana).has("Eve")
  })
}

// Moving the server's clock makes the page's wrong. A plain call is a device whose clock is right.
test "what was opened last stays on offer, even if one device's clock is wrong" {
  set_time_limit(2m)
  (error, is_opened_last) = (each(-1h, 1h), each(false, true))
  play(() => {
    Six { ana, ben, dee, eve, fay, .. } = class_of_six()
    move_clock(error)
    if is_opened_last {
      _ = ana.send(Server.turns.pick(first_post(dee)))
      wait(1s)
      _ = open_post(ana, eve, "tablet")
    } else {
      _ = open_post(ana, ben, "tablet")
      wait(1s)
      _ = ana.send(Server.turns.pick(first_post(eve)))
    }

    for author in [dee, eve] { reply_and_wait(fay, author) }
    expect offered_names(ana).has("Eve")
  })
}

test "a screen that was opened earlier is kept on offer once the later post is hidden" {
  play(() => {
    Six { ana, ben, dee, eve, fay, .. } = class_of_six()
    (tab, _) = (open_post(ana, ben, "laptop"), open_post(ana, eve, "tablet"))
    _ = poster("Gus")
    as_teacher().send(Server.hiding.hide(:post(first_post(eve)), ""))
    reply_and_wait(fay, dee)
    expect tab.is_visible(promise)
    reply_and_wait(fay, ben)
    expect tab.is_visible(promise)
  })
}

// `id` is its post's, or its classmate's if it's for a g'day. It has no tab once it's closed.
data Screen { id: Text, tab: BrowserTab? }

fn on_offer(child: TestClient) -> List<Text> {
  :write_back(offers) = child.send(Server.turns.mine()) else panic("they owe a reply")
  offers.posts.map(it => copy it.id) + [child.send(Server.turns.card())?.classmate.id else ""]
}

test "once a screen is on offer, only one that was opened after it can take its place" {
  set_time_limit(5m)
  seed = each(1..=10)
  play(() => {
    Six { ana, ben, cal, dee, eve, fay } = class_of_six()
    (classmates, fay_id) = ([ben, cal, dee, eve, poster("Gus")], id_of(fay))
    var screens = List<Screen>(), held: Int? = none, rng = random.new(u64(seed))
    for _ in 0..30 {
      (writer, chosen) = (classmates[rng.below(5)], classmates[rng.below(5)])
      held_id = held.map(at => copy screens[at].id)
      match rng.below(10) {
        0 | 1 => screens.push(Screen {
          id: first_post(chosen),
          tab: open_post(ana, chosen, "device{rng.below(3)}"),
        })
        2 => screens.push(Screen {
          id: fay_id,
          tab: ana.open_tab("/gday/{fay_id}", browser: "device0"),
        })
        3 => if not screens.is_empty()
            and screens[rng.below(screens.size)].tab.take() is some(tab) {
          tab.close()
        }
        4 | 5 => _ = reply(writer, first_post(chosen))
        else => if held_id == fay_id {
          if on_card(writer) == "Fay" { _ = greet(writer, fay) }
        } else {
          _ = reply(writer, held_id else first_post(chosen))
        }
      }

      wait(5s)
      offered = on_offer(ana)
      newest = List
        .filled_by(screens.size, at => at)
        .last_where(
          at => offered.has(screens[at].id) and (screens[at].tab is not none or at == held)
        )
      expect (newest else -1) >= (held else -1)
      held = newest
    }
  })
}
