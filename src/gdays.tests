import test_tabs { css }
import server/scenarios { wait }
import ./board
import ./classes { quiet_class, QuietClass }
import ./connections
import ./helpers {
  answer_refusal, answered, are_refused_alike, as_teacher, cannot_report, enrolled, first_post,
  greet, id_of, in_and_out, offered_names, on_card, post, poster, reply, seems_missing,
  teachers_gday, texts_in, to_write, unread,
}
import ./hiding
import ./mailbag
import ./main { play }
import ./people
import ./replies
import ./reports
import ./review
import ./turns

with scenarios

fn arrows() -> List<Text> {
  as_teacher()
    .send(Server.connections.links(false))
    .map(it => "{it.from_name} to {it.to_name}: {it.replies}")
}

test "a teacher's g'days come to the mailbag as new letters, and count for nothing" with test_tabs {
  play(() => {
    (teacher, banjo) = (as_teacher(), enrolled("Banjo"))
    _ = teachers_gday(banjo, "How's the dog?")
    wait(1m)
    _ = teachers_gday(banjo, "And the horse?")
    expect unread(banjo) == 2 and unread(teacher) == 0
    expect teacher.send(Server.connections.ranking())[0].heard == 0
    expect teacher.send(Server.connections.links(true)).is_empty()
    expect banjo.send(Server.board.page(none, none)).posts.is_empty()

    tab = banjo.open_tab("/mailbag")
    expect tab.texts(css(".reply:has(.badge.primary) .words"))
      == ["And the horse?", "How's the dog?"]
    expect tab.texts(css(".about")) == ["A g'day to you", "A g'day to you"]
    expect teacher.open_tab("/replies").texts(css(".about"))
      == ["A g'day to Banjo", "A g'day to Banjo"]
  })
}

test "a teacher says g'day only to a child who is in the class now" {
  play(() => {
    (teacher, relief, leaver) = (as_teacher(), enrolled("Relief", role: :teacher), enrolled("Zac"))
    ids = [id_of(teacher), id_of(relief), id_of(leaver), "nobody"]
    teacher.send(Server.people.set_left(ids[2], true))
    for id in ids {
      expect teacher.send(Server.gdays.send_as_teacher(id, "Hi")) fails e and e.kind is :forbidden
    }
  })
}

test "a g'day isn't a post, so it can't be opened, replied to or hidden as one" {
  play(() => {
    banjo = enrolled("Banjo")
    id = teachers_gday(banjo)
    expect banjo.send(Server.replies.thread(id)) fails e and e.kind is :not_found
    expect banjo.send(Server.replies.send(id, "Hi")) fails e and e.kind is :not_found
    expect as_teacher().send(Server.hiding.hide(:post(id), "")) fails e and e.kind is :not_found
  })
}

test "only the one who got a g'day can report it" {
  play(() => {
    (banjo, ana) = (enrolled("Banjo"), poster("Ana"))
    id = teachers_gday(banjo)
    expect cannot_report(ana, id)
    banjo.send(Server.reports.send(id))
    expect as_teacher().send(Server.review.reported()).map(it => copy it.letter.reply.id) == [id]
  })
}

// The teacher's list of replies names each letter's reader.
test "a child who was added by mistake can't be removed once they've had a g'day" {
  play(() => {
    teacher = as_teacher()
    _ = teacher.send(Server.people.add("Typo", "", "typo", :child))
    id = copy teacher.send(Server.people.list())[1].id
    _ = teacher.send(Server.gdays.send_as_teacher(id, "G'day!"))
    expect teacher.send(Server.people.remove(id)) fails e
      and e.message == "Typo has been sent a g'day, so mark them as having left instead."
    teacher.send(Server.people.set_left(id, true))
    expect teacher.send(Server.review.page(false, none)).letters.size == 1
  })
}

// ## A child's g'day

const dog: ReplyText = "G'day Banjo! Do you have a dog?"

test "a g'day earns a post and counts as a reply, and nobody else can reach it" {
  play(() => {
    QuietClass { banjo, ana, dee, .. } = quiet_class()
    board_before = ana.post_call(Server.board.page(none, none)).body
    id = greet(dee, banjo, dog)
    expect dee.send(Server.turns.mine()) is :earned and unread(banjo) == 1
    expect in_and_out("Banjo") == (1, 0) and in_and_out("Dee") == (0, 1)
    expect arrows() == ["Dee to Banjo: 1"]
    expect ana.post_call(Server.board.page(none, none)).body == board_before

    expect seems_missing(ana, id)
    expect answer_refusal(ana, id) == answer_refusal(ana, "nothing")
    expect cannot_report(ana, id)
  })
}

test "a g'day to anyone who isn't on the card gets one and the same refusal" {
  play(() => {
    QuietClass { banjo, ana, ben, cal, dee } = quiet_class()
    _ = greet(dee, banjo, dog)
    expect offered_names(ana) == ["Dee", "Cal", "Ben"] and on_card(ana) is none
    ids = [id_of(banjo), id_of(ben), id_of(ana), id_of(as_teacher()), "nobody"]
    expect are_refused_alike(ana, 403, ids.map(id => Server.gdays.send(id, "Hi")))

    _ = reply(cal, first_post(ben))
    expect on_card(ana) == "Banjo"
    _ = post(dee)
    expect to_write(dee) == 1 and on_card(dee) is none
  })
}

test "each side of a conversation counts once, and its answers earn nothing" {
  play(() => {
    QuietClass { banjo, dee, .. } = quiet_class()
    id = greet(dee, banjo, dog)
    _ = post(dee)
    expect answer_refusal(dee, id) == "Only the one who got this letter can answer it."
    expect greet(dee, banjo) fails e and e.kind is :forbidden
    his = answered(banjo, id, "Yes.")
    expect answer_refusal(banjo, id) == "You've already answered this letter."
    _ = answered(banjo, answered(dee, his, "What's her name?"), "Bluey.")
    for reader in [copy banjo, copy dee] {
      expect texts_in(reader, id) == [dog, "Yes.", "What's her name?", "Bluey."]
    }

    expect in_and_out("Banjo") == (1, 1) and in_and_out("Dee") == (1, 1)
    expect to_write(dee) == 1
  })
}

test "a hidden g'day has to be made up, and brings no new card for 14 days" with test_tabs {
  play(() => {
    QuietClass { banjo, dee, .. } = quiet_class()
    id = greet(dee, banjo, dog)
    _ = post(dee)
    as_teacher().send(Server.hiding.hide(:reply(id), "Ask nicely."))
    tab = dee.open_tab("/")
    tab.click("See which one")
    expect tab.texts(css(".hidden-replies .note")) == ["“Ask nicely.”"] and to_write(dee) == 2
    tab.close()
    expect banjo.send(Server.mailbag.open()).letters.is_empty() and in_and_out("Banjo") == (0, 0)
    expect answer_refusal(banjo, id) == answer_refusal(banjo, "nothing")

    wait(336h - 1m)
    expect on_card(dee) is none
    wait(1m)
    expect on_card(dee) == "Banjo"
    as_teacher().send(Server.hiding.show_again(:reply(id)))
    expect banjo.open_tab("/mailbag").texts(css(".reply:has(.badge.primary) .words")) == [dog]
    expect answer_refusal(banjo, id) is none and to_write(dee) == 1
  })
}

// A scene starts at 9 am on 1 March.
test "a g'day that's sent while caught up earns nothing" {
  play(() => {
    wait(3h)
    (mia, tom) = (poster("Mia"), poster("Tom"))
    _ = (reply(mia, first_post(tom)), post(mia))
    wait(335h)
    expect on_card(mia) is none
    wait(2h)
    expect on_card(mia) == "Tom" and mia.send(Server.turns.mine()) is :nobody_waiting
    if each(false, true) { _ = post(mia) }
    _ = greet(mia, tom)
    expect on_card(mia) is none
    _ = (reply(tom, first_post(mia)), post(tom))
    expect to_write(mia) == 1
  })
}

test "a teacher's g'days and the answers to them change nobody's figures or card" {
  play(() => {
    QuietClass { banjo, dee, .. } = quiet_class()
    first = teachers_gday(banjo)
    wait(1m)
    _ = teachers_gday(banjo)
    expect unread(banjo) == 2
    _ = answered(banjo, first, "Hello!")
    expect as_teacher().send(Server.mailbag.open()).letters.map(it => copy it.reply.text)
      == ["Hello!"]
    expect in_and_out("Banjo") == (0, 0) and arrows().is_empty() and on_card(dee) == "Banjo"
  })
}
