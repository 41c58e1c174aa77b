import test_tabs { css }
import server/scenarios { TestClient }
import ./account { as_teacher }
import ./board { post }
import ./gdays { teachers_gday }
import ./main { play }
import ./people { enrolled }
import ./replies { reply }
import ./hiding

with scenarios

pub fn texts_in(reader: TestClient, id: Str) -> List<Text> {
  reader.send(Server.conversations.open(id)).letters.map(it => copy it.reply.text)
}

fn listed(reader: TestClient) -> List<Text> {
  reader.send(Server.conversations.mine()).map(it => "{it.other.name}: {it.excerpt}")
}

// Whether they get just what they would for a conversation that doesn't exist.
pub fn seems_missing(reader: TestClient, id: Str) -> Bool {
  refusals = [id, "nothing"].map(it => reader.post_call(Server.conversations.open(it)))
  refusals.all(it => it.status() == 404) and refusals[0].body == refusals[1].body
}

test "a conversation is for its two and the teachers, and is listed for just the two" {
  play(() => {
    (banjo, ana, relief) = (enrolled("Banjo"), enrolled("Ana"), enrolled("Relief", role: :teacher))
    id = teachers_gday(banjo, "How's the dog?")
    for reader in [copy banjo, as_teacher(), copy relief] {
      expect texts_in(reader, id) == ["How's the dog?"]
    }

    expect seems_missing(ana, id)
    expect listed(banjo) == ["Teacher: How's the dog?"]
    expect listed(as_teacher()) == ["Banjo: How's the dog?"]
    expect listed(ana).is_empty() and listed(relief).is_empty()
  })
}

test "a hidden g'day isn't there for the one who got it" {
  play(() => {
    banjo = enrolled("Banjo")
    id = teachers_gday(banjo)
    as_teacher().send(Server.hiding.hide(:reply(id), ""))
    expect seems_missing(banjo, id) and listed(banjo).is_empty()
  })
}

test "a post and its replies aren't a conversation" {
  play(() => {
    (ana, ben) = (enrolled("Ana"), enrolled("Ben"))
    post_id = post(ana)
    reply_id = reply(ben, post_id)
    expect seems_missing(ana, post_id) and seems_missing(ana, reply_id)
    expect listed(ana).is_empty() and listed(ben).is_empty()
  })
}

test "a g'day that has had no answer can be found again from the mailbag" with test_tabs {
  play(() => {
    tab = as_teacher().open_tab("/mailbag")
    tab.click("Your g'days")
    expect tab.has_text(css(".empty"), "When you send a g'day")
    banjo = enrolled("Banjo")
    _ = (teachers_gday(banjo, "How's the dog?"), teachers_gday(enrolled("Zoe"), "Welcome!"))
    tab.reload()
    expect tab.texts(css(".summary strong")) == ["Zoe", "Banjo"]
    tab.click("Read your letters with Banjo")
    expect tab.texts(css("h1")) == ["You and Banjo"]
    expect tab.texts(css(".reply .words")) == ["How's the dog?"]

    his = banjo.open_tab("/mailbag")
    his.click("A g'day to you")
    expect his.texts(css("h1")) == ["You and Teacher"]
  })
}
