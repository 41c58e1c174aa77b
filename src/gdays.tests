import test_tabs { css }
import server/scenarios { TestClient, wait }
import ./account { as_teacher, id_of }
import ./main { play }
import ./people { enrolled }
import ./turns { poster }
import ./connections
import ./hiding
import ./mailbag
import ./board
import ./replies
import ./reports
import ./review

with scenarios

// Returns the g'day's id.
pub fn teachers_gday(child: TestClient, text: ReplyText = "G'day!") -> Text {
  as_teacher().send(Server.gdays.send_as_teacher(id_of(child), text))
}

pub fn unread(reader: TestClient) -> Int { reader.send(Server.mailbag.unread_count()) }

test "a teacher's g'days come to the mailbag as new letters, and count for nothing" with test_tabs {
  play(() => {
    (teacher, banjo) = (as_teacher(), enrolled("Banjo"))
    _ = teachers_gday(banjo, "How's the dog?")
    wait(1m)
    _ = teachers_gday(banjo, "And the horse?")
    expect unread(banjo) == 2 and unread(teacher) == 0
    expect teacher.send(Server.connections.ranking())[0].heard == 0
    expect teacher.send(Server.connections.links(true)).is_empty()
    expect banjo.send(Server.board.page(none, none)).posts.is_empty()

    tab = banjo.open_tab("/mailbag")
    expect tab.texts(css(".reply:has(.badge.primary) .words"))
      == ["And the horse?", "How's the dog?"]
    expect tab.texts(css(".about")) == ["A g'day to you", "A g'day to you"]
    expect teacher.open_tab("/replies").texts(css(".about"))
      == ["A g'day to Banjo", "A g'day to Banjo"]
  })
}

test "a teacher says g'day only to a child who is in the class now" {
  play(() => {
    (teacher, relief, leaver) = (as_teacher(), enrolled("Relief", role: :teacher), enrolled("Zac"))
    ids = [id_of(teacher), id_of(relief), id_of(leaver), "nobody"]
    teacher.send(Server.people.set_left(ids[2], true))
    for id in ids {
      expect teacher.send(Server.gdays.send_as_teacher(id, "Hi")) fails e and e.kind is :forbidden
    }
  })
}

test "a g'day isn't a post, so it can't be opened, replied to or hidden as one" {
  play(() => {
    banjo = enrolled("Banjo")
    id = teachers_gday(banjo)
    expect banjo.send(Server.replies.thread(id)) fails e and e.kind is :not_found
    expect banjo.send(Server.replies.send(id, "Hi")) fails e and e.kind is :not_found
    expect as_teacher().send(Server.hiding.hide(:post(id), "")) fails e and e.kind is :not_found
  })
}

test "only the one who got a g'day can report it" {
  play(() => {
    (banjo, ana) = (enrolled("Banjo"), poster("Ana").client)
    id = teachers_gday(banjo)
    refusals = [copy id, "nothing"].map(it => ana.post_call(Server.reports.send(it)))
    expect refusals.map(it => it.status()) == [404, 404] and refusals[0].body == refusals[1].body
    banjo.send(Server.reports.send(id))
    expect as_teacher().send(Server.review.reported()).map(it => copy it.letter.reply.id) == [id]
  })
}

// The teacher's list of replies names each letter's reader.
test "a child who was added by mistake can't be removed once they've had a g'day" {
  play(() => {
    teacher = as_teacher()
    _ = teacher.send(Server.people.add("Typo", "", "typo", :child))
    id = copy teacher.send(Server.people.list())[1].id
    _ = teacher.send(Server.gdays.send_as_teacher(id, "G'day!"))
    expect teacher.send(Server.people.remove(id)) fails e
      and e.message == "Typo has been sent a g'day, so mark them as having left instead."
    teacher.send(Server.people.set_left(id, true))
    expect teacher.send(Server.review.page(false, none)).letters.size == 1
  })
}
