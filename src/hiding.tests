import test_tabs { becomes_true, css, wait }
import server/scenarios
import ./board
import ./classes { Foal, foal_class }
import ./helpers { as_teacher, enrolled, post, reply, texts_under }
import ./mailbag
import ./main { play }
import ./replies

test "a child can't hide anything, or show it again" with scenarios {
  play(() => {
    (mia, tom) = (enrolled("Mia"), enrolled("Tom"))
    rain = post(mia)
    unkind = reply(tom, rain)
    expect mia.send(Server.hiding.hide(:reply(unkind), "")) fails e and e.kind is :forbidden
    expect mia.send(Server.hiding.hide(:post(rain), "")) fails e and e.kind is :forbidden
    as_teacher().send(Server.hiding.hide(:reply(unkind), ""))
    expect tom.send(Server.hiding.show_again(:reply(unkind))) fails e and e.kind is :forbidden
    expect texts_under(mia, rain).is_empty()
  })
}

test "a hidden post is only for its author and teachers, and takes no replies" with scenarios {
  play(() => {
    (teacher, mia, tom) = (as_teacher(), enrolled("Mia"), enrolled("Tom"))
    rain = post(mia)
    teacher.send(Server.hiding.hide(:post(rain), "No phone numbers, please."))
    expect tom.send(Server.board.page(none, none)).posts.is_empty()
    expect texts_under(tom, rain) fails e and e.kind is :not_found
    expect reply(tom, rain) fails e and e.kind is :not_found
    expect reply(mia, rain) fails e and e.kind is :forbidden
    expect mia.send(Server.board.page(none, none)).posts[0].note == "No phone numbers, please."

    teacher.send(Server.hiding.show_again(:post(rain)))
    shown = copy teacher.send(Server.board.page(none, none)).posts[0]
    expect not shown.is_hidden and shown.note is none
    expect texts_under(tom, rain).is_empty()
  })
}

test "the replies under a hidden post are only for its author, their writers and teachers"
    with scenarios {
  play(() => {
    (teacher, mia, tom, ava) = (as_teacher(), enrolled("Mia"), enrolled("Tom"), enrolled("Ava"))
    rain = post(mia)
    toms = reply(tom, rain, "Lucky you!")
    teacher.send(Server.hiding.hide(:post(rain), ""))
    expect texts_under(mia, rain) == ["Lucky you!"] and texts_under(teacher, rain) == ["Lucky you!"]
    expect ava.send(Server.reports.send(toms)) fails e and e.kind is :not_found

    teacher.send(Server.hiding.hide(:reply(toms), ""))
    letter = copy tom.send(Server.mailbag.open()).hidden[0]
    expect letter.reply.text == "Lucky you!" and letter.excerpt == ""
  })
}

test "a second teacher who hides the same reply keeps the first one's note" with scenarios {
  play(() => {
    (tom, rain) = (enrolled("Tom"), post(enrolled("Mia")))
    unkind = reply(tom, rain)
    as_teacher().send(Server.hiding.hide(:reply(unkind), "Be kind."))
    enrolled("Relief", role: :teacher).send(Server.hiding.hide(:reply(unkind), " "))
    expect tom.send(Server.replies.thread(rain)).replies[0].note == "Be kind."
  })
}

test "a hidden reply leaves the class's screens, and its writer is told" with scenarios, test_tabs {
  play(() => {
    (mia, tom) = (enrolled("Mia"), enrolled("Tom"))
    rain = post(mia)
    _ = reply(tom, rain, "Boring.")
    (desk, mias) = (as_teacher().open_tab("/posts/{rain}"), mia.open_tab("/posts/{rain}"))
    expect mias.is_visible("Boring.") and not mias.is_visible("Hide Tom's reply")

    desk.click("Hide Tom's reply")
    desk.type("A note for Tom, if you like", "How would that feel?")
    desk.click("Hide it")
    expect becomes_true(5s, () => mias.count(css(".reply")) == 0)
    expect tom.open_tab("/posts/{rain}").texts(css(".reply .note")) == ["“How would that feel?”"]

    wait(1s)
    desk.click("Show Tom's reply again")
    expect becomes_true(5s, () => mias.is_visible("Boring."))
  })
}

test "a note has 500 letters at most" with scenarios, test_tabs {
  play(() => {
    Foal { ana, dee, post_id, .. } = foal_class()
    desk = as_teacher().open_tab("/posts/{post_id}")
    desk.click(css(".reply:first-child button", text: "Hide"))
    desk.type("A note for Dee, if you like", "a".repeat(501))
    desk.click("Hide it")
    expect desk.is_visible("Keep the note to 500 letters.")
    expect texts_under(ana, post_id) == ["What's her name?", "Can you ride her?"]

    desk.type("A note for Dee, if you like", "a".repeat(500))
    desk.click("Hide it")
    expect texts_under(ana, post_id) == ["Can you ride her?"]
    expect dee.open_tab("/mailbag").texts(css(".hidden-replies .note")) == ["“{"a".repeat(500)}”"]
  })
}
