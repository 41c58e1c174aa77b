import test_tabs { becomes_true, css }
import server/scenarios { TestClient, wait }
import ./helpers {
  answer_refusal, answered, as_teacher, enrolled, id_of, post, reply, seems_missing, teachers_gday,
  texts_in, unread,
}
import ./hiding
import ./main { play }
import ./people

with scenarios

fn listed(reader: TestClient) -> List<Text> {
  reader.send(Server.conversations.mine()).map(it => "{it.other.name}: {it.excerpt}")
}

test "a conversation is for its two and the teachers, and is listed for just the two" {
  play(() => {
    (banjo, ana, relief) = (enrolled("Banjo"), enrolled("Ana"), enrolled("Relief", role: :teacher))
    id = teachers_gday(banjo, "How's the dog?")
    for reader in [copy banjo, as_teacher(), copy relief] {
      expect texts_in(reader, id) == ["How's the dog?"]
    }

    expect seems_missing(ana, id)
    expect listed(banjo) == ["Teacher: How's the dog?"]
    expect listed(as_teacher()) == ["Banjo: How's the dog?"]
    expect listed(ana).is_empty() and listed(relief).is_empty()
  })
}

test "a hidden g'day isn't there for the one who got it" {
  play(() => {
    banjo = enrolled("Banjo")
    id = teachers_gday(banjo)
    as_teacher().send(Server.hiding.hide(:reply(id), ""))
    expect seems_missing(banjo, id) and listed(banjo).is_empty()
  })
}

test "a post and its replies aren't a conversation" {
  play(() => {
    (ana, ben) = (enrolled("Ana"), enrolled("Ben"))
    post_id = post(ana)
    reply_id = reply(ben, post_id)
    expect seems_missing(ana, post_id) and seems_missing(ana, reply_id)
    expect listed(ana).is_empty() and listed(ben).is_empty()
  })
}

test "a g'day that has had no answer can be found again from the mailbag" with test_tabs {
  play(() => {
    tab = as_teacher().open_tab("/mailbag")
    tab.click("Your g'days")
    expect tab.has_text(css(".empty"), "When you send a g'day")
    banjo = enrolled("Banjo")
    _ = (teachers_gday(banjo, "How's the dog?"), teachers_gday(enrolled("Zoe"), "Welcome!"))
    tab.reload()
    expect tab.texts(css(".summary strong")) == ["Zoe", "Banjo"]
    tab.click("Read your letters with Banjo")
    expect tab.texts(css("h1")) == ["You and Banjo"]
    expect tab.texts(css(".reply .words")) == ["How's the dog?"]

    his = banjo.open_tab("/mailbag")
    his.click("A g'day to you")
    expect his.texts(css("h1")) == ["You and Teacher"]
  })
}

// ## Answering

test "each letter is answered once, by the one who got it, and comes to one mailbag once" {
  play(() => {
    (teacher, banjo, relief) = (as_teacher(), enrolled("Banjo"), enrolled("Relief", role: :teacher))
    id = teachers_gday(banjo, "One")
    for other in [copy teacher, copy relief] {
      expect answer_refusal(other, id) == "Only the one who got this letter can answer it."
    }

    _ = answered(banjo, answered(teacher, answered(banjo, id, "Two"), "Three"), "Four")
    expect answer_refusal(banjo, id) == "You've already answered this letter."
    expect texts_in(each(teacher, banjo), id) == ["One", "Two", "Three", "Four"]
    expect [unread(banjo), unread(teacher), unread(relief)] == [2, 2, 0]
    expect listed(banjo) == ["Teacher: Four"]
  })
}

test "an outsider's answer, and one to a post's reply, are refused as one to nothing is" {
  play(() => {
    (banjo, ana) = (enrolled("Banjo"), enrolled("Ana"))
    for id in [teachers_gday(banjo), reply(banjo, post(ana)), "nothing"] {
      expect ana.send(Server.conversations.answer(id, "Hi")) fails e
        and e.kind is :not_found
        and e.message == "That letter isn't here."
    }
  })
}

test "a hidden answer uses up the once, and its reader can't tell that it was written" {
  play(() => {
    (teacher, banjo) = (as_teacher(), enrolled("Banjo"))
    id = teachers_gday(banjo, "One")
    second = answered(banjo, id, "Two")
    third = answered(teacher, second, "Three")
    teacher.send(Server.hiding.hide(:reply(third), ""))
    expect answer_refusal(teacher, second) == "You've already answered this letter."
    expect answer_refusal(banjo, third) == answer_refusal(banjo, "nothing")
    expect answer_refusal(banjo, second) == "Only the one who got this letter can answer it."
    expect texts_in(banjo, id) == ["One", "Two"] and listed(banjo) == ["Teacher: Two"]
  })
}

test "a teacher can read a hidden letter that they got, but can't answer it" {
  play(() => {
    (teacher, banjo) = (as_teacher(), enrolled("Banjo"))
    unkind = answered(banjo, teachers_gday(banjo))
    teacher.send(Server.hiding.hide(:reply(unkind), ""))
    expect answer_refusal(teacher, unkind) == "This letter is hidden, so it can't be answered."
  })
}

test "hiding a g'day leaves the rest of its conversation, which can go on" {
  play(() => {
    (teacher, banjo) = (as_teacher(), enrolled("Banjo"))
    id = teachers_gday(banjo, "One")
    second = answered(banjo, id, "Two")
    teacher.send(Server.hiding.hide(:reply(id), ""))
    expect texts_in(banjo, id) == ["Two"] and listed(banjo) == ["Teacher: Two"]
    _ = answered(banjo, answered(teacher, second, "Three"), "Four")
    expect texts_in(banjo, id) == ["Two", "Three", "Four"]
  })
}

test "a letter can't be answered while its writer has left" {
  play(() => {
    (teacher, banjo) = (as_teacher(), enrolled("Banjo"))
    (his, banjo_id) = (answered(banjo, teachers_gday(banjo)), id_of(banjo))
    teacher.send(Server.people.set_left(banjo_id, true))
    expect answer_refusal(teacher, his)
      == "The one who wrote this has left the class, so it can't be answered."
    teacher.send(Server.people.set_left(banjo_id, false))
    expect answer_refusal(teacher, his) is none
  })
}

test "a child answers from the mailbag, and a second tab is refused and keeps its words"
    with test_tabs {
  play(() => {
    banjo = enrolled("Banjo")
    id = teachers_gday(banjo, "How's the dog?")
    (tab, second) = (banjo.open_tab("/mailbag"), banjo.open_tab("/mailbag/gdays/{id}"))
    second.type("Answer Teacher", "Asleep.")
    tab.click("Answer Teacher")
    expect tab.is_visible("Only Teacher and the teachers will read what you send.")
    tab.type("Answer Teacher", " ")
    tab.click("Send")
    expect tab.is_visible("Write your reply here, in up to 1,000 letters.")
    tab.type("Answer Teacher", "She had pups!")
    tab.click("Send")
    expect tab.texts(css(".reply .words")) == ["How's the dog?", "She had pups!"]
    expect tab.count(css("form")) == 0

    expect becomes_true(5s, () => second.is_visible("She had pups!"))
    wait(1s)
    second.click("Send")
    expect second.is_visible("You've already answered this letter.")
    expect second.value("Answer Teacher") == "Asleep."
    tab.visit("/mailbag")
    expect not tab.is_visible("Answer Teacher")
    expect as_teacher().open_tab("/replies").texts(css(".about"))
      == ["An answer to you", "A g'day to Banjo"]
  })
}
