// A child has several screens open, in tabs or on devices. What they opened last stays on offer.
import test_tabs { BrowserTab, css }
import server/scenarios { TestClient, wait }
import ./account { id_of }
import ./gdays { greet, to_write }
import ./main { play }
import ./people { enrolled }
import ./replies { reply }
import ./turns { offered_names, Poster, poster }

with scenarios, test_tabs

const promise = "Write back here, and then you can share your news."

// Ana is offered the posts of Cal, Dee and Eve, and has a card for Fay.
data Six { ana: Poster, ben: Poster, cal: Poster, dee: Poster, eve: Poster, fay: TestClient }

fn class_of_six() -> Six {
  Six {
    ana: poster("Ana"),
    ben: poster("Ben"),
    cal: poster("Cal"),
    dee: poster("Dee"),
    eve: poster("Eve"),
    fay: enrolled("Fay"),
  }
}

fn open_post(child: Poster, author: Poster, device: Str) -> BrowserTab {
  child.client.open_tab("/posts/{author.post_id}", browser: device)
}

fn reply_and_wait(writer: TestClient, author: Poster) {
  _ = reply(writer, author.post_id)
  wait(10s)
}

test "a post that's left open doesn't take the offer from the one that a child is answering" {
  device = each("laptop", "tablet")
  play(() => {
    Six { ana, ben, dee, eve, fay, .. } = class_of_six()
    expect offered_names(ana) == ["Eve", "Dee", "Cal"]
    (left_open, tab) = (open_post(ana, ben, "laptop"), open_post(ana, eve, device))
    tab.type("Write back to Eve", "What a story!")
    if device == "laptop" { left_open.hide() }
    reply_and_wait(fay, dee)
    left_open.show()
    reply_and_wait(fay, eve)
    expect tab.is_visible(promise)
    tab.click("Send")
    expect ana.client.send(Server.turns.mine()) is :earned
  })
}

test "a post that's left open doesn't take away the card that a child is answering" {
  play(() => {
    Six { ana, ben, dee, fay, .. } = class_of_six()
    _ = open_post(ana, ben, "laptop")
    tab = ana.client.open_tab("/gday/{id_of(fay)}", browser: "tablet")
    tab.type("Say g'day to Fay", "Hi Fay!")
    reply_and_wait(fay, dee)
    _ = greet(ben.client, fay)
    wait(10s)
    tab.click("Send")
    expect ana.client.send(Server.turns.mine()) is :earned
  })
}

test "a post that comes to be offered while a child writes under it stays on offer" {
  opened_another_first = each(false, true)
  play(() => {
    Six { ana, ben, dee, eve, fay, .. } = class_of_six()
    if opened_another_first { _ = open_post(ana, eve, "laptop") }
    tab = open_post(ana, ben, "tablet")
    tab.type("Write back to Ben", "What a story!")
    reply_and_wait(fay, dee)
    reply_and_wait(fay, ben)
    _ = reply(eve.client, ben.post_id)
    tab.click("Send")
    expect ana.client.send(Server.turns.mine()) is :earned
  })
}
