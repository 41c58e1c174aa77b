import server/access_test { Customer }
import server/request_search
import server/scenarios { TestClient, anonymous, wait }
import server/two_worlds
import ./board
import ./classes { Foal, foal_class }
import ./conversations
import ./gdays
import ./helpers {
  answered, as_teacher, enrolled, first_post, greet, id_of, on_card, post, poster, quoting, reply,
  signed_in, teachers_gday,
}
import ./hiding
import ./mailbag
import ./main { play }
import ./people
import ./replies
import ./reports
import ./turns

// This finds each export by itself, and fails if a child can see or change what's another's, or use
// what's only for teachers. What the whole class is meant to share is listed here.
test "each route keeps children apart" with scenarios {
  set_time_limit(5m)
  access_test.run(play, set_up_child, [
    :shared("/_calls/account/choose_password"),
    :shared("/_calls/board/page"),
    :shared_input("/_calls/reports/send", "reply_id"),
    :shared_input("/_calls/mailbag/mark_read", "reply_id"),
    :shared("/_calls/turns/*"),
    :shared("/_calls/replies/thread"),
    :shared("/_calls/replies/send"),
    :shared_input("/_calls/gdays/send", "to_id"),
    :shared("/_calls/board/classmates"),
    :untested("/_calls/board/shared_drafts"),  // A scene below tests this.
  ])
}

test "no request breaks a rule or panics" (seed: request_search.Seed) with scenarios {
  set_time_limit(5m)
  request_search.run(play, seed, set_up_for_search)
}

// The search only gets a call to work once it has seen one that did.
fn set_up_for_search(name: Str) -> Customer {
  teacher = as_teacher()
  _ = teacher.send(Server.people.add("Spare", "", "spare-{name}", :child))
  id = copy (teacher.send(Server.people.list()).last() else panic("they were just added")).id
  _ = teacher.send(Server.people.new_code(id))
  for has_left in [true, false] { teacher.send(Server.people.set_left(id, has_left)) }
  teacher.send(Server.people.remove(id))
  customer = set_up_child(name)
  teacher.send(Server.mailbag.mark_read(reply(customer.people[0], post(teacher))))
  if customer.people[0].send(Server.turns.mine()) is :write_back(offers) {
    _ = customer.people[0].send(Server.turns.pick(offers.posts[0].id))
  }

  customer
}

const for_visitors: List<Text> = [
  "/_calls/account/sign_in", "/_calls/account/choose_password", "/_calls/session",
  "/_calls/sign_out",
]

const for_children: List<Text> = [
  "/_calls/account/me", "/_calls/account/change_password", "/_calls/board/page",
  "/_calls/board/classmates", "/_calls/board/share", "/_calls/mailbag/open",
  "/_calls/mailbag/unread_count", "/_calls/mailbag/mark_read", "/_calls/replies/thread",
  "/_calls/replies/send", "/_calls/reports/mine", "/_calls/reports/send", "/_calls/turns/mine",
  "/_calls/turns/pick", "/_calls/board/shared_drafts", "/_calls/conversations/open",
  "/_calls/conversations/mine", "/_calls/conversations/answer", "/_calls/turns/card",
  "/_calls/turns/pick_card", "/_calls/gdays/send",
]

// This is called for each of two children, on one server.
fn set_up_child(name: Str) -> Customer {
  (teacher, child) = (as_teacher(), enrolled(name))
  post_id = post(child, "News from {name}")
  reply_id = reply(child, post_id, "A reply from {name}")
  praise_id = reply(teacher, post_id, "Well done, {name}")
  child.send(Server.reports.send(praise_id))
  _ = quoting(child, post_id, praise_id, "Thanks from {name}")
  teacher.send(Server.hiding.hide(:reply(reply_id), "A note for {name}"))
  teacher.send(Server.hiding.show_again(:post(post_id)))
  child.send(Server.conversations.answer(teachers_gday(child, "G'day, {name}"), "Hi from {name}"))
  _ = teachers_gday(child, "G'day again, {name}")
  signed_out = signed_in(name)
  expect signed_out.post("/_calls/sign_out", "").status() == 204
  leaver = enrolled("left-{name}", role: :teacher)
  leaving = teacher.new_call(Server.people.set_left(id_of(leaver), true))
  _ = teacher.send(Server.people.add("Typo", "", "typo-{name}", :child))
  typo = teacher.send(Server.people.list()).last() else panic("they were just added")
  teacher.send(Server.people.remove(typo.id))
  _ = child.send(Server.turns.pick(post_id))
  for number in 1..=2 {
    _ = teacher.send(Server.people.add("Newcomer", "", "new{number}-{name}", :child))
  }

  card = child.send(Server.turns.card()) else panic("the newcomers have no news up")
  _ = child.send(Server.turns.pick_card(card.classmate.id))
  _ = child.send(Server.gdays.send(card.classmate.id, "G'day from {name}"))
  Customer {
    people: [copy child],
    staff: [teacher],
    staff_only: [
      "/_calls/people/*", "/_calls/connections/*", "/_calls/hiding/*", "/_calls/review/*",
      "/_calls/gdays/send_as_teacher",
    ],
    // A new export has to refuse both of these, until it's listed here.
    refused: [
      (signed_out, "/_calls/* except {for_visitors.join(" ")}"),
      (child, "/_calls/* except {for_visitors.join(" ")} {for_children.join(" ")}"),
    ],
    leavers: [(leaver, leaving)],
  }
}

// The test above lets a `:shared` route send anything. Those below play a scene twice, changing
// only a secret, and fail if any route then sends an outsider something different.
test "only teachers can tell what someone's username is" with scenarios {
  set_time_limit(5m)
  two_worlds.run(play, worlds => {
    (teacher, tom) = (as_teacher(), enrolled("Tom"))
    _ = worlds.secretly_either(
      owner: teacher,
      outsiders: [tom, anonymous()],
      () => teacher.post_call(Server.people.add("Mia", "", "mia-b", :child)),
      () => teacher.post_call(Server.people.add("Mia", "", "mia-k", :child)),
    )
  })
}

test "only its writer is told which drafts are on the board" with scenarios {
  set_time_limit(5m)
  two_worlds.run(play, worlds => {
    (mia, tom) = (enrolled("Mia"), enrolled("Tom"))
    expect anonymous().send(Server.board.shared_drafts()) fails e and e.kind is :signed_out
    _ = worlds.secretly_either(
      owner: mia,
      outsiders: [tom, anonymous()],
      () => mia.post_call(Server.board.share(:home, "A foal!", [], "draft-a")),
      () => mia.post_call(Server.board.share(:home, "A foal!", [], "draft-b")),
    )
  })
}

test "no classmate can tell what a hidden reply says, or its note" with scenarios {
  set_time_limit(5m)
  two_worlds.run(play, worlds => {
    (teacher, mia, tom) = (as_teacher(), enrolled("Mia"), enrolled("Tom"))
    post_id = post(mia)
    _ = worlds.secretly_either(
      owner: tom,
      outsiders: [mia, anonymous()],
      () => teacher.post_call(Server.hiding.hide(:reply(reply(tom, post_id, "Dull")), "Unkind")),
      () => teacher.post_call(Server.hiding.hide(:reply(reply(tom, post_id, "Silly")), "Rude")),
    )
  })
}

test "no classmate can tell that a hidden post or reply was ever written" with scenarios {
  set_time_limit(5m)
  is_post = each(false, true)
  two_worlds.run(play, worlds => {
    (teacher, mia, tom) = (as_teacher(), poster("Mia"), enrolled("Tom"))
    mias_post = first_post(mia)
    _ = worlds.secretly(owner: tom, outsiders: [copy mia, anonymous()], () => {
      writing: hiding.Writing = if is_post {
        :post(post(tom))
      } else {
        :reply(reply(tom, mias_post))
      }

      teacher.post_call(Server.hiding.hide(writing, "Not here, please."))
    })
  })
}

test "no classmate can tell what a hidden post says" with scenarios {
  set_time_limit(5m)
  two_worlds.run(play, worlds => {
    (teacher, mia, tom) = (as_teacher(), enrolled("Mia"), enrolled("Tom"))
    _ = worlds.secretly_either(
      owner: tom,
      outsiders: [mia, anonymous()],
      () => teacher.post_call(Server.hiding.hide(:post(post(tom, "Gate code 1234")), "")),
      () => teacher.post_call(Server.hiding.hide(:post(post(tom, "Gate code 9876")), "")),
    )
  })
}

test "no classmate can tell what's been written under a hidden post" with scenarios {
  set_time_limit(5m)
  two_worlds.run(play, worlds => {
    (teacher, mia, tom) = (as_teacher(), enrolled("Mia"), enrolled("Tom"))
    post_id = post(tom)
    _ = reply(mia, post_id)  // so that Tom's addition would go to her mailbag
    _ = worlds.secretly_either(
      owner: tom,
      outsiders: [mia, anonymous()],
      () => tom.post_call(Server.replies.send(post_id, "Gate code 1234")),
      () => tom.post_call(Server.replies.send(post_id, "Gate code 9876")),
    )
    teacher.send(Server.hiding.hide(:post(post_id), ""))
  })
}

test "no classmate can tell that a child has reported a reply" with scenarios {
  set_time_limit(5m)
  two_worlds.run(play, worlds => {
    (mia, tom) = (enrolled("Mia"), enrolled("Tom"))
    unkind = reply(tom, post(mia))
    _ = worlds.secretly(
      owner: mia,
      outsiders: [tom, anonymous()],
      () => mia.post_call(Server.reports.send(unkind)),
    )
  })
}

// Ava has written to Mia too, and Mia's addition comes to her mailbag after the secret.
test "no classmate can tell that a child has had a reply from someone else" with scenarios {
  set_time_limit(5m)
  is_from_teacher = each(false, true)
  two_worlds.run(play, worlds => {
    (mia, tom, ava) = (poster("Mia"), enrolled("Tom"), enrolled("Ava"))
    mias_post = first_post(mia)
    writer = if is_from_teacher { as_teacher() } else { tom }
    _ = reply(ava, mias_post)
    _ = worlds.secretly(
      owner: mia,
      outsiders: [ava, anonymous()],
      () => writer.post_call(Server.replies.send(mias_post, "Lucky you!")),
    )
    _ = reply(mia, mias_post, "Thanks, everyone!")
  })
}

// Ben has written to Ana too, so what she adds comes to his mailbag.
test "no classmate can tell that a child has quoted someone else's reply" with scenarios {
  set_time_limit(5m)
  two_worlds.run(play, worlds => {
    Foal { ana, post_id, first, .. } = foal_class()
    ben = enrolled("Ben")
    _ = reply(ben, post_id)
    _ = worlds.secretly_either(
      owner: ana,
      outsiders: [ben, anonymous()],
      () => ana.post_call(Server.replies.send(post_id, "Biscuit!", first)),
      () => ana.post_call(Server.replies.send(post_id, "Biscuit!")),
    )
  })
}

fn quote_and_hide(author: TestClient, post_id: Str, reply_id: Text) -> scenarios.Reply {
  _ = quoting(author, post_id, reply_id)
  as_teacher().post_call(Server.hiding.hide(:reply(reply_id), ""))
}

test "no classmate can tell what a hidden reply says from a quote of it" with scenarios {
  set_time_limit(5m)
  is_teachers_post = each(false, true)
  two_worlds.run(play, worlds => {
    (teacher, mia, tom) = (as_teacher(), enrolled("Mia"), enrolled("Tom"))
    author = if is_teachers_post { copy teacher } else { copy mia }
    post_id = post(author)
    _ = reply(mia, post_id)
    _ = worlds.secretly_either(
      owner: tom,
      outsiders: [mia, anonymous()],
      () => quote_and_hide(author, post_id, reply(tom, post_id, "Dull")),
      () => quote_and_hide(author, post_id, reply(tom, post_id, "Silly")),
    )
  })
}

// Mia is offered Tom, Ava and Zac in both worlds. A secret reply takes Tom from having heard least
// to having heard last.
test "no child can tell who has heard least, or from whom" with scenarios {
  set_time_limit(5m)
  (is_about_diagram, is_then_hidden) = (each(false, true), each(false, true))
  two_worlds.run(play, worlds => {
    (teacher, tom, kit, ivy) = (as_teacher(), poster("Tom"), enrolled("Kit"), enrolled("Ivy"))
    second_post = post(tom)
    (ava, zac, mia) = (poster("Ava"), poster("Zac"), poster("Mia"))
    for classmate in [ava, zac] { _ = reply(kit, first_post(classmate)) }
    wait(1h)

    (outsiders, call) = ([copy mia, anonymous()], Server.replies.send(second_post, "Hi"))
    _ = if is_about_diagram {
      worlds.secretly_either(
        owner: teacher,
        outsiders: outsiders,
        () => kit.post_call(call),
        () => ivy.post_call(call),
      )
    } else {
      worlds.secretly(owner: teacher, outsiders: outsiders, () => kit.post_call(call))
    }

    if is_then_hidden { teacher.send(Server.hiding.hide(:post(second_post), "")) }
    expect mia.send(Server.turns.mine()) is :write_back(offers) and offers.posts.size == 3
  })
}

type Secret = gday | teachers_gday | answer | hidden_gday

// Ana's card is for Zoe in both worlds, since she has already said g'day to Banjo.
test "no child can tell that there are letters between two others" with scenarios {
  set_time_limit(5m)
  secret = each(Secret.all)
  two_worlds.run(play, worlds => {
    (teacher, banjo, ana) = (as_teacher(), enrolled("Banjo"), enrolled("Ana"))
    _ = reply(banjo, post(ana))  // so that Banjo has heard no more than her, and is on Dee's card
    anas = greet(ana, banjo)
    (dee, banjo_id, teachers) = (poster("Dee"), id_of(banjo), teachers_gday(banjo))
    _ = worlds.secretly(owner: teacher, outsiders: [copy ana, anonymous()], () => match secret {
      :gday => dee.post_call(Server.gdays.send(banjo_id, "Hi"))
      :teachers_gday => teacher.post_call(Server.gdays.send_as_teacher(banjo_id, "Hi"))
      :answer => banjo.post_call(Server.conversations.answer(teachers, "Hi"))
      :hidden_gday => teacher.post_call(Server.hiding.hide(:reply(greet(dee, banjo)), "No."))
    })

    _ = (answered(banjo, anas), enrolled("Zoe"))
    expect on_card(ana) == "Zoe"
  })
}

test "a child can't tell that a hidden g'day or answer was written to them" with scenarios {
  set_time_limit(5m)
  is_answer = each(false, true)
  two_worlds.run(play, worlds => {
    (teacher, banjo, dee) = (as_teacher(), enrolled("Banjo"), poster("Dee"))
    his = if is_answer { answered(banjo, greet(dee, banjo)) } else { "" }
    _ = worlds.secretly(owner: teacher, outsiders: [copy banjo, anonymous()], () => {
      unkind = if is_answer { answered(dee, his) } else { greet(dee, banjo) }
      teacher.post_call(Server.hiding.hide(:reply(unkind), "Not here, please."))
    })
  })
}
