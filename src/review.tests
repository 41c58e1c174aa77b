import test_tabs { BrowserTab, becomes_true, css, wait }
import server/scenarios { TestClient }
import ./helpers {
  as_teacher, enrolled, first_post, id_of, post, poster, reply, teachers_gday, texts_under,
}
import ./hiding
import ./main { play }
import ./people
import ./turns

with scenarios

test "a report changes nothing until a teacher acts, and is counted once for each child" {
  play(() => {
    (teacher, mia, tom, ava) = (as_teacher(), poster("Mia"), poster("Tom"), poster("Ava"))
    (letter, id) = (reply(tom, first_post(mia)), reply(tom, first_post(tom)))
    mia.send(Server.reports.send(letter))
    for child in [copy mia, copy mia, copy ava] { child.send(Server.reports.send(id)) }
    expect tom.send(Server.turns.mine()) is :earned
    expect tom.send(Server.review.dismiss(id)) fails e and e.kind is :forbidden
    expect teacher.send(Server.review.reported()).map(it => copy it.reported_by)
      == [["Mia"], ["Mia", "Ava"]]

    for reported in [letter, copy id] { teacher.send(Server.hiding.hide(:reply(reported), "")) }
    expect teacher.send(Server.review.reported()).is_empty()
    expect ava.send(Server.reports.send(id)) fails e and e.kind is :not_found
  })
}

test "a child isn't told of a reply that they reported and can no longer read" {
  play(() => {
    (teacher, mia, ava) = (as_teacher(), poster("Mia"), poster("Ava"))
    id = reply(mia, first_post(mia))
    ava.send(Server.reports.send(id))
    expect ava.send(Server.reports.mine()) == [copy id]
    teacher.send(Server.hiding.hide(:post(first_post(mia)), ""))
    expect ava.send(Server.reports.mine()) == []
    expect teacher.send(Server.review.reported()).size == 1
  })
}

test "a child tells the teacher, who hides one reply and lets another stand" with test_tabs {
  play(() => {
    (mia, tom, ava) = (poster("Mia"), poster("Tom"), poster("Ava"))
    _ = reply(tom, first_post(mia), "Boring.")
    _ = reply(ava, first_post(mia), "Wicked!")
    (desk, tab) = (as_teacher().open_tab("/replies"), mia.open_tab("/mailbag"))
    expect desk.texts(css(".letters .words")) == ["Wicked!", "Boring."]
    for name in ["Tom", "Ava"] {
      tab.click("Tell the teacher about {name}'s reply")
      tab.click("Yes, tell my teacher")
    }

    expect tab.count(css(".badge", text: "Your teacher will look at this")) == 2
    expect becomes_true(5s, () => desk.texts(css("nav .count")) == ["2"])
    expect desk.texts(css(".reported .words")) == ["Boring.", "Wicked!"]
    expect desk.texts(css(".reported h2"))[0] == "Mia asked you to look at this"
    wait(1s)
    desk.click("Ava's reply is fine")
    desk.click(css(".reported button", text: "Hide"))
    desk.click("Hide it")
    expect desk.count(css(".reported")) == 0 and desk.count(css("nav .count")) == 0
    desk.click("Hidden")
    expect desk.texts(css(".letters .words")) == ["Boring."]
    expect becomes_true(5s, () => tab.texts(css(".letters .words")) == ["Wicked!"])
  })
}

test "older replies start where the first page ends" with test_tabs {
  play(() => {
    mia = poster("Mia")
    mias_post = first_post(mia)
    for number in 1..=32 { _ = reply(mia, mias_post, "{number}") }
    desk = as_teacher().open_tab("/replies")
    desk.click("Older replies")
    expect desk.texts(css(".letters .words")) == ["2", "1"]
  })
}

// ## Reports of what a teacher wrote

// Reports the writer's reply from the mailbag, and returns what the child was told first.
fn report_from_mailbag(tab: BrowserTab, writer: Str) -> List<Text> {
  tab.click("Tell the teacher about {writer}'s reply")
  told = tab.texts(css("dialog p"))
  tab.click("Yes, tell my teacher")
  told
}

fn open_reports(teacher: TestClient) -> List<Text> {
  teacher.send(Server.review.reported()).map(it => copy it.letter.reply.id)
}

test "a child is promised a secret only about what a classmate wrote" with test_tabs {
  play(() => {
    (ana, ben) = (enrolled("Ana"), enrolled("Ben"))
    post_id = post(ana)
    _ = (reply(enrolled("Hall", role: :teacher), post_id), reply(ben, post_id), teachers_gday(ana))
    tab = ana.open_tab("/mailbag")
    for name in ["Hall", "Teacher"] {
      expect report_from_mailbag(tab, name)
        == ["Your teacher will read it. All the teachers can see that you asked, even {name}."]
    }

    expect report_from_mailbag(tab, "Ben")
      == ["Your teacher will read it. Ben won't be told that you asked."]
  })
}

test "a teacher can hide their own reported reply, but only another can close the report"
    with test_tabs {
  play(() => {
    (ray, hall, ana) = (as_teacher(), enrolled("Hall", role: :teacher), enrolled("Ana"))
    post_id = post(ana)
    (his, bens) = (
      reply(hall, post_id, "That is a silly thing to write about."),
      reply(enrolled("Ben"), post_id),
    )
    for id in [copy his, copy bens] { ana.send(Server.reports.send(id)) }
    his_desk = hall.open_tab("/replies")
    expect his_desk.texts(css(".reported h2")) == List.filled(2, "Ana asked you to look at this")
    expect not his_desk.is_visible("Hall's reply is fine")
    expect his_desk.is_visible("You wrote this, so another teacher has to close the report.")
    expect hall.send(Server.review.dismiss(his)) fails e and e.kind is :forbidden

    his_desk.click("Ben's reply is fine")
    his_desk.click(css(".reported button", text: "Hide"))
    his_desk.click("Hide it")
    expect texts_under(ana, post_id) == ["Good on you!"] and open_reports(ray) == [copy his]

    ray.open_tab("/replies").click("Hall's reply is fine")
    expect open_reports(hall) == [] and texts_under(ana, post_id) == ["Good on you!"]
  })
}

test "the only teacher who hasn't left can close a report of their own words" with test_tabs {
  hides = each(false, true)
  play(() => {
    (ray, ana) = (as_teacher(), enrolled("Ana"))
    ray.send(Server.people.set_left(id_of(enrolled("Hall", role: :teacher)), true))
    ana.send(Server.reports.send(teachers_gday(ana)))
    desk = ray.open_tab("/replies")
    if hides {
      desk.click(css(".reported button", text: "Hide"))
      desk.click("Hide it")
    } else {
      desk.click("Teacher's reply is fine")
    }

    expect desk.count(css(".reported")) == 0 and open_reports(ray) == []
  })
}
