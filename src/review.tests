import test_tabs { becomes_true, css, wait }
import server/scenarios
import ./account { as_teacher }
import ./main { play }
import ./replies { reply }
import ./turns { poster }
import ./hiding

with scenarios

test "a report changes nothing until a teacher acts, and is counted once for each child" {
  play(() => {
    (teacher, mia, tom, ava) = (as_teacher(), poster("Mia"), poster("Tom"), poster("Ava"))
    (letter, id) = (reply(tom.client, mia.post_id), reply(tom.client, tom.post_id))
    mia.client.send(Server.reports.send(letter))
    for child in [copy mia, copy mia, copy ava] { child.client.send(Server.reports.send(id)) }
    expect tom.client.send(Server.turns.mine()) is :earned
    expect tom.client.send(Server.review.dismiss(id)) fails e and e.kind is :forbidden
    expect teacher.send(Server.review.reported()).map(it => copy it.reported_by)
      == [["Mia"], ["Mia", "Ava"]]

    for reported in [letter, copy id] { teacher.send(Server.hiding.hide(:reply(reported), "")) }
    expect teacher.send(Server.review.reported()).is_empty()
    expect ava.client.send(Server.reports.send(id)) fails e and e.kind is :not_found
  })
}

test "a child isn't told of a reply that they reported and can no longer read" {
  play(() => {
    (teacher, mia, ava) = (as_teacher(), poster("Mia"), poster("Ava"))
    id = reply(mia.client, mia.post_id)
    ava.client.send(Server.reports.send(id))
    expect ava.client.send(Server.reports.mine()) == [copy id]
    teacher.send(Server.hiding.hide(:post(mia.post_id), ""))
    expect ava.client.send(Server.reports.mine()) == []
    expect teacher.send(Server.review.reported()).size == 1
  })
}

test "a child tells the teacher, who hides one reply and lets another stand" with test_tabs {
  play(() => {
    (mia, tom, ava) = (poster("Mia"), poster("Tom"), poster("Ava"))
    _ = reply(tom.client, mia.post_id, "Boring.")
    _ = reply(ava.client, mia.post_id, "Wicked!")
    (desk, tab) = (as_teacher().open_tab("/replies"), mia.client.open_tab("/mailbag"))
    expect desk.texts(css(".letters .words")) == ["Wicked!", "Boring."]
    for name in ["Tom", "Ava"] {
      tab.click("Tell the teacher about {name}'s reply")
      tab.click("Yes, tell my teacher")
    }

    expect tab.count(css(".badge", text: "Your teacher will look at this")) == 2
    expect becomes_true(5s, () => desk.texts(css("nav .count")) == ["2"])
    expect desk.texts(css(".reported .words")) == ["Boring.", "Wicked!"]
    expect desk.texts(css(".reported h2"))[0] == "Mia asked you to look at this"
    wait(1s)
    desk.click("Ava's reply is fine")
    desk.click(css(".reported button", text: "Hide"))
    desk.click("Hide it")
    expect desk.count(css(".reported")) == 0 and desk.count(css("nav .count")) == 0
    desk.click("Hidden")
    expect desk.texts(css(".letters .words")) == ["Boring."]
    expect becomes_true(5s, () => tab.texts(css(".letters .words")) == ["Wicked!"])
  })
}

test "older replies start where the first page ends" with test_tabs {
  play(() => {
    mia = poster("Mia")
    for number in 1..=32 { _ = reply(mia.client, mia.post_id, "{number}") }
    desk = as_teacher().open_tab("/replies")
    desk.click("Older replies")
    expect desk.texts(css(".letters .words")) == ["2", "1"]
  })
}
