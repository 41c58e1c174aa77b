import test_tabs { becomes_true, css }
import server/scenarios
import ./helpers { as_teacher, cannot_report, enrolled, id_of, post, reply, texts_under }
import ./mailbag
import ./main { play }
import ./people
import ./reports
import ./roles { Role }

test "a reply to a post that doesn't exist is refused" with scenarios {
  play(() => {
    expect reply(enrolled("Tom"), "nothing") fails e
      and e.message == "That post isn't on the board."
  })
}

test "replies show under their own post, in order, as they arrive" with scenarios, test_tabs {
  play(() => {
    (mia, tom) = (enrolled("Mia"), enrolled("Tom"))
    rain = post(mia, "It rained!")
    _ = reply(mia, post(tom), "This belongs elsewhere.")
    tab = tom.open_tab("/")
    tab.click("Open Mia's post")
    tab.click("Send")
    expect tab.is_visible("Write your reply here, in up to 1,000 letters.")
    tab.type("Write back to Mia", "Lucky you!")
    tab.click("At our place…")
    tab.click("Send")
    expect tab.value("Write back to Mia") == ""

    _ = reply(mia, rain, "Thanks!")
    expect becomes_true(5s, () => tab.count(css(".reply")) == 2)
    expect tab.texts(css(".reply .words")) == ["Lucky you! At our place", "Thanks!"]
    expect tab.texts(css(".reply strong")) == ["Tom", "Mia"]
  })
}

test "a reply to a child's post is only for its writer, that child and the teachers"
    with scenarios {
  play(() => {
    (teacher, mia, tom, zac, ava) =
      (as_teacher(), enrolled("Mia"), enrolled("Tom"), enrolled("Zac"), enrolled("Ava"))
    rain = post(mia)
    before = ava.post_call(Server.replies.thread(rain)).body
    toms = reply(tom, rain, "From Tom")
    _ = (reply(zac, rain, "From Zac"), reply(teacher, rain, "From the teacher"))
    for reader in [copy mia, copy teacher] {
      expect texts_under(reader, rain) == ["From Tom", "From Zac", "From the teacher"]
    }

    expect texts_under(tom, rain) == ["From Tom"]
    expect ava.post_call(Server.replies.thread(rain)).body == before

    expect cannot_report(ava, toms)
    expect mia.send(Server.reports.send(toms)) succeeds
  })
}

test "the class reads what a child adds under their own post, and the replies to a teacher"
    with scenarios {
  play(() => {
    (teacher, mia, tom, ava) = (as_teacher(), enrolled("Mia"), enrolled("Tom"), enrolled("Ava"))
    rain = post(mia)
    _ = (reply(tom, rain, "Lucky you!"), reply(mia, rain, "Thanks, everyone!"))
    expect texts_under(tom, rain) == ["Lucky you!", "Thanks, everyone!"]
    expect texts_under(ava, rain) == ["Thanks, everyone!"]
    expect tom.send(Server.mailbag.open()).letters.map(it => copy it.reply.text)
      == ["Thanks, everyone!"]
    expect ava.send(Server.mailbag.open()).letters.is_empty()

    notice = post(teacher)
    _ = reply(tom, notice, "I'll be there.")
    expect texts_under(ava, notice) == ["I'll be there."]
  })
}

test "who reads a reply doesn't change when the post's author leaves" with scenarios {
  role = each(Role.all)
  play(() => {
    (sam, tom, ava) = (enrolled("Sam", role: role), enrolled("Tom"), enrolled("Ava"))
    news = post(sam)
    _ = reply(tom, news)
    as_teacher().send(Server.people.set_left(id_of(sam), true))
    expect texts_under(ava, news).size == if role is :teacher { 1 } else { 0 }
  })
}

test "the reply form says who will read what's sent" with scenarios, test_tabs {
  play(() => {
    (teacher, mia, tom) = (as_teacher(), enrolled("Mia"), enrolled("Tom"))
    (rain, notice) = (post(mia), post(teacher))
    for (writer, post_id, readers) in [
      (copy tom, copy rain, "Only Mia and the teachers"),
      (copy teacher, copy rain, "Only Mia and the teachers"),
      (copy mia, copy rain, "The whole class"),
      (copy tom, copy notice, "The whole class"),
      (copy teacher, copy notice, "The whole class"),
    ] {
      tab = writer.open_tab("/posts/{post_id}")
      expect tab.texts(css("form .readers")) == ["{readers} will read what you send."]
    }
  })
}
