import test_tabs { css }
import server/scenarios { anonymous, wait }
import ./account { as_teacher, id_of }
import ./main { play }
import ./people { enrolled }
import ./replies { reply }
import ./turns { poster }
import ./hiding

with scenarios

// Twenty days ago, Ava wrote to Tom. Lately Tom has written to Mia twice, Ava to Mia, and Mia to
// Ava. Kit has never posted. None of the other replies count.
fn small_class() {
  (teacher, mia, tom, ava) = (as_teacher(), poster("Mia"), poster("Tom"), poster("Ava"))
  (kit, leaver) = (enrolled("Kit"), poster("Zac"))
  _ = reply(ava.client, tom.post_id)
  wait(24h * 20)
  for writer in [copy tom, copy tom, copy ava] { _ = reply(writer.client, mia.post_id) }
  _ = reply(mia.client, ava.post_id)

  for writer in [copy tom.client, copy teacher, copy leaver.client] {
    _ = reply(writer, tom.post_id)
  }

  _ = reply(mia.client, leaver.post_id)
  teacher.send(Server.hiding.hide(:reply(reply(kit, tom.post_id)), ""))
  teacher.send(Server.people.set_left(id_of(leaver.client), true))
  wait(3h)
}

test "only a teacher gets the ranking" with test_tabs {
  play(() => {
    mia = enrolled("Mia")
    expect mia.send(Server.connections.ranking()) fails e and e.kind is :forbidden
    expect anonymous().send(Server.connections.ranking()) fails e and e.kind is :signed_out
    expect not mia.open_tab("/").is_visible("Connections")
    expect not mia.open_tab("/connections").is_visible("Who has heard least")
  })
}

test "an empty class has nothing to rank" with test_tabs {
  play(() => {
    expect as_teacher().open_tab("/connections").is_visible("Add your class")
  })
}

test "the ranking counts recent, visible replies between classmates" with test_tabs {
  play(() => {
    small_class()
    desk = as_teacher().open_tab("/")
    desk.click("Connections")
    expect desk.is_visible("Who has heard least")
    expect desk.texts(css(".stats dd")) == ["2 of 4", "3 of 4", "4"]
    columns = [1, 3, 4, 5, 6].map(n => desk.texts(css("tbody tr[aria-rowindex] > :nth-child({n})")))
    expect desk.texts(css("tbody a")) == ["Kit", "Tom", "Ava", "Mia"]
    expect columns[0] == ["1", "1", "3", "4"]
    expect columns[1] == ["0", "0", "1", "3"]
    expect columns[2] == ["0", "0", "1", "2"]
    expect columns[3] == ["0", "2", "1", "1"]
    expect columns[4] == ["Never", "2 weeks ago", "3 hours ago", "3 hours ago"]
    expect desk.texts(css("tr:has(.badge) a")) == ["Kit"]
  })
}
