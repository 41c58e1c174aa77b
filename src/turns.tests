import test_tabs { becomes_true, css }
import server/scenarios { kill, start, wait }
import ./helpers {
  as_teacher, cannot_post, enrolled, first_post, id_of, in_and_out, offered_names, post, poster,
  reply,
}
import ./hiding
import ./main { play }
import ./people

with scenarios

test "each post after the first takes a reply, until there's nobody left to answer" {
  play(() => {
    (mia, tom, ava) = (poster("Mia"), poster("Tom"), poster("Ava"))
    for classmate in [tom, ava] {
      expect cannot_post(mia)
      _ = reply(mia, first_post(classmate))
      _ = post(mia)
    }

    for _ in 0..2 { _ = post(mia) }
    _ = poster("Zac")
    expect cannot_post(mia)
  })
}

test "a reply earns nothing if it's to oneself, the teacher, or a post that isn't offered" {
  play(() => {
    (mia, tom) = (poster("Mia"), poster("Tom"))
    toms_post = first_post(tom)
    _ = (poster("Ava"), poster("Zac"), poster("Ivy"))
    _ = reply(enrolled("Kit"), toms_post)
    expect offered_names(mia) == ["Ivy", "Zac", "Ava"]
    _ = mia.send(Server.turns.pick(toms_post))
    for post_id in [first_post(mia), post(as_teacher()), toms_post] {
      _ = reply(mia, post_id)
      expect cannot_post(mia)
    }
  })
}

test "replies can't be saved up" {
  play(() => {
    (mia, tom, ava, _) = (poster("Mia"), poster("Tom"), poster("Ava"), poster("Zac"))
    for classmate in [tom, ava] { _ = reply(mia, first_post(classmate)) }
    _ = post(mia)
    expect cannot_post(mia)
  })
}

test "a hidden reply earns nothing, even if it was to the only post, until it's shown again" {
  play(() => {
    (teacher, mia, tom) = (as_teacher(), poster("Mia"), poster("Tom"))
    unkind = reply(mia, first_post(tom))
    teacher.send(Server.hiding.hide(:reply(unkind), ""))
    expect cannot_post(mia) and offered_names(mia) == ["Tom"]
    teacher.send(Server.hiding.show_again(:reply(unkind)))
    expect mia.send(Server.turns.mine()) is :earned
  })
}

test "a reply that's shown again earns its post, even if the child has replied there again" {
  play(() => {
    (teacher, mia, tom, _) = (as_teacher(), poster("Mia"), poster("Tom"), poster("Ava"))
    first = reply(mia, first_post(tom))
    teacher.send(Server.hiding.hide(:reply(first), ""))
    _ = reply(mia, first_post(tom))
    teacher.send(Server.hiding.show_again(:reply(first)))
    for _ in 0..2 { _ = post(mia) }
    expect cannot_post(mia) and in_and_out("Mia") == (0, 1) and in_and_out("Tom") == (1, 0)
  })
}

test "posting before the teacher hides a reply only puts off making it up" {
  play(() => {
    (mia, tom, ava, _) = (poster("Mia"), poster("Tom"), poster("Ava"), poster("Zac"))
    unkind = reply(mia, first_post(tom))
    _ = post(mia)
    as_teacher().send(Server.hiding.hide(:reply(unkind), ""))
    _ = reply(mia, first_post(tom))
    expect cannot_post(mia)
    _ = reply(mia, first_post(ava))
    _ = post(mia)
  })
}

test "nobody is stuck behind a hidden post, or one by a child who has left" {
  play(() => {
    (teacher, mia, tom, ava) = (as_teacher(), poster("Mia"), poster("Tom"), poster("Ava"))
    _ = mia.send(Server.turns.pick(first_post(tom)))
    teacher.send(Server.hiding.hide(:post(first_post(tom)), ""))
    expect offered_names(mia) == ["Ava"] and cannot_post(tom)
    teacher.send(Server.people.set_left(id_of(ava), true))
    _ = post(mia)
  })
}

test "a child is never asked for more replies than there are posts to answer" {
  play(() => {
    (mia, tom) = (poster("Mia"), poster("Tom"))
    unkind = reply(mia, first_post(tom))
    _ = post(mia)
    as_teacher().send(Server.hiding.hide(:reply(unkind), ""))
    expect mia.send(Server.turns.mine()) is :write_back(offers) and offers.replies_owed == 1
    _ = reply(mia, first_post(tom))
    expect mia.send(Server.turns.mine()) is :nobody_waiting
  })
}

test "old replies stop counting, so their reader is offered again" {
  play(() => {
    (mia, tom, ava, kit) = (poster("Mia"), poster("Tom"), poster("Ava"), enrolled("Kit"))
    _ = (poster("Zac"), poster("Ivy"))
    for writer in [copy kit, enrolled("Lou")] { _ = reply(writer, first_post(tom)) }
    wait(24h * 13)
    _ = reply(kit, first_post(ava))
    expect offered_names(mia) == ["Ivy", "Zac", "Ava"]
    wait(25h)
    expect offered_names(mia) == ["Ivy", "Zac", "Tom"]
  })
}

test "an earned post outlasts a restart, and is made once even if the server crashes" {
  play(() => {
    (mia, tom, _) = (poster("Mia"), poster("Tom"), poster("Ava"))
    _ = reply(mia, first_post(tom))
    kill()
    start([])
    same_call = mia.with_header("idempotency-key", "second-post")
    _ = simulate(() => same_call.post_call(Server.board.share(:home, "More news")))
    _ = post(same_call, "More news")
    expect mia.send(Server.board.page(none, none)).posts.size == 4
    expect cannot_post(mia)
  })
}

// ## Through the page

test "a child picks one of three posts, writes back, and then shares" with test_tabs {
  play(() => {
    (mia, tom, ava, zac, _) =
      (poster("Mia"), poster("Tom"), poster("Ava"), poster("Zac"), poster("Ivy"))
    for post_id in [first_post(ava), first_post(zac)] { _ = reply(tom, post_id) }
    _ = reply(ava, first_post(zac))

    // By need, they'd be Ivy, Tom and Ava.
    tab = mia.open_tab(each("/", "/share"))
    expect tab.texts(css(".offers strong")) == ["Ivy", "Ava", "Tom"]
    expect tab.is_visible("Pick one and write back. Then it's your turn to share.")
    expect not tab.is_visible("Share some news")
    tab.click("Write back to Ava")
    expect tab.is_visible("Write back here, and then you can share your news.")
    tab.type("Write back to Ava", "What a story!")
    tab.click("Send")
    tab.click("Share some news")
    tab.type("Your news", "The dam is full.")
    tab.click("Put it on the board")
    expect tab.texts(css(".board .words"))[0] == "The dam is full."
    expect tab.texts(css(".offers strong")) == ["Ivy", "Zac", "Tom"]
  })
}

test "a post that isn't offered says so before the child writes" with test_tabs {
  play(() => {
    (mia, tom, _, _, _) =
      (poster("Mia"), poster("Tom"), poster("Ava"), poster("Zac"), poster("Ivy"))
    expect mia.open_tab("/posts/{first_post(tom)}")
      .has_text(css(".hint"), "You can reply here too.")
  })
}

test "a child is told when a hidden reply means that they owe more" with test_tabs {
  play(() => {
    (mia, tom, _, _) = (poster("Mia"), poster("Tom"), poster("Ava"), poster("Zac"))
    unkind = reply(mia, first_post(tom))
    _ = post(mia)
    tab = mia.open_tab("/")
    notice = "Your teacher hid a reply of yours, so it doesn't count."
    expect not tab.is_visible(notice)
    as_teacher().send(Server.hiding.hide(:reply(unkind), ""))
    expect becomes_true(5s, () => tab.is_visible(notice))
    expect tab.is_visible("Write 2 replies, one at a time. Then it's your turn to share.")
  })
}
