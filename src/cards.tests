// The card that invites a child to say g'day.
import server/scenarios { TestClient }
import ./account { as_teacher, id_of }
import ./board { post }
import ./main { play }
import ./people { enrolled }
import ./replies { reply }
import ./turns { offered_names, Poster, poster }
import ./rows

with scenarios

// Banjo was added first, and has never posted. Each of the others has posted once.
pub data QuietClass { banjo: TestClient, ana: Poster, ben: Poster, cal: Poster, dee: Poster }

pub fn quiet_class() -> QuietClass {
  QuietClass {
    banjo: enrolled("Banjo", "Anna Creek"),
    ana: poster("Ana"),
    ben: poster("Ben"),
    cal: poster("Cal"),
    dee: poster("Dee"),
  }
}

pub fn on_card(child: TestClient) -> Text? { child.send(Server.turns.card())?.classmate.name }

test "a child who has to write back has a card for the classmate with no news up" {
  play(() => {
    QuietClass { banjo, dee, .. } = quiet_class()
    expect offered_names(dee) == ["Cal", "Ben", "Ana"] and on_card(dee.client) == "Banjo"
    expect on_card(banjo) is none and on_card(as_teacher()) is none
  })
}

test "in a full tie, the card is for whoever was added first, even with no password yet" {
  play(() => {
    (teacher, mia) = (as_teacher(), poster("Mia"))
    for number in reverse 0..12 {
      (name, username) = (rows.Name.of("Child {number}"), people.Username.of("child{number}"))
      _ = teacher.send(
        Server.people.add(
          name else panic("it's short"),
          "",
          username else panic("it's short"),
          :child,
        )
      )
    }

    for number in reverse 0..12 {
      card = mia.client.send(Server.turns.card()) else panic("someone has no news up")
      expect card.classmate.name == "Child {number}"
      teacher.send(Server.people.remove(card.classmate.id))
    }
  })
}

test "only the card or post that was opened last stays on offer" {
  play(() => {
    QuietClass { banjo, ana, ben, dee, .. } = quiet_class()
    _ = poster("Eve")
    ana.client.send(Server.turns.pick(dee.post_id))
    _ = reply(ben.client, dee.post_id)
    ana.client.send(Server.turns.pick_card(id_of(ben.client)))
    expect offered_names(ana).has("Dee") and on_card(ana.client) == "Banjo"

    ana.client.send(Server.turns.pick_card(id_of(banjo)))
    _ = post(banjo)
    expect not offered_names(ana).has("Dee") and on_card(ana.client) == "Banjo"

    :write_back(offers) = ana.client.send(Server.turns.mine()) else panic("Ana owes a reply")
    ana.client.send(Server.turns.pick(offers.posts[0].id))
    expect on_card(ana.client) is none
  })
}

test "a reply to an offered post lets an opened card go, and any other reply doesn't" {
  play(() => {
    QuietClass { banjo, ana, .. } = quiet_class()
    ana.client.send(Server.turns.pick_card(id_of(banjo)))
    his = post(banjo)
    _ = reply(ana.client, ana.post_id)
    expect on_card(ana.client) == "Banjo"
    _ = (reply(ana.client, his), post(ana.client))
    expect on_card(ana.client) is none
  })
}
