import server/access_test { Customer }
import server/scenarios { anonymous }
import server/two_worlds
import ./account { as_teacher, id_of, signed_in }
import ./board { post }
import ./main { play }
import ./people { enrolled }
import ./replies { reply }
import ./hiding
import ./reports

// This finds each export by itself, and fails if a child can see or change what's another's, or use
// what's only for teachers. What the whole class is meant to share is listed here.
test "each route keeps children apart" with scenarios {
  set_time_limit(5m)
  access_test.run(play, set_up_child, [
    :shared("/_calls/account/choose_password"),
    :shared("/_calls/board/page"),
    :shared_input("/_calls/reports/send", "reply_id"),
    :shared_input("/_calls/mailbag/mark_read", "reply_id"),
    :shared("/_calls/turns/*"),
    :shared("/_calls/replies/thread"),
    :shared("/_calls/replies/send"),
    :shared("/_calls/board/classmates"),
  ])
}

// This is called for each of two children, on one server.
fn set_up_child(name: Str) -> Customer {
  (teacher, child) = (as_teacher(), enrolled(name))
  post_id = post(child, "News from {name}")
  reply_id = reply(child, post_id, "A reply from {name}")
  child.send(Server.reports.send(reply(teacher, post_id, "Well done, {name}")))
  teacher.send(Server.hiding.hide(:reply(reply_id), "A note for {name}"))
  teacher.send(Server.hiding.show_again(:post(post_id)))
  signed_out = signed_in(name)
  expect signed_out.post("/_calls/sign_out", "").status() == 204
  leaver = enrolled("left-{name}", role: :teacher)
  leaving = teacher.new_call(Server.people.set_left(id_of(leaver), true))
  Customer {
    people: [child],
    staff: [teacher],
    staff_only: [
      "/_calls/people/*", "/_calls/connections/*", "/_calls/hiding/*", "/_calls/review/*",
    ],
    refused: [(signed_out, "/_calls/account/me")],
    leavers: [(leaver, leaving)],
  }
}

// The test above lets a `:shared` route send anything. Those below play a scene twice, changing
// only a secret, and fail if any route then sends an outsider something different.
test "only teachers can tell what someone's username is" with scenarios {
  set_time_limit(5m)
  two_worlds.run(play, worlds => {
    (teacher, tom) = (as_teacher(), enrolled("Tom"))
    _ = worlds.secretly_either(
      owner: teacher,
      outsiders: [tom, anonymous()],
      () => teacher.post_call(Server.people.add("Mia", "", "mia-b", :child)),
      () => teacher.post_call(Server.people.add("Mia", "", "mia-k", :child)),
    )
  })
}

test "no classmate can tell what a hidden reply says, or its note" with scenarios {
  set_time_limit(5m)
  two_worlds.run(play, worlds => {
    (teacher, mia, tom) = (as_teacher(), enrolled("Mia"), enrolled("Tom"))
    post_id = post(mia)
    _ = worlds.secretly_either(
      owner: tom,
      outsiders: [mia, anonymous()],
      () => teacher.post_call(Server.hiding.hide(:reply(reply(tom, post_id, "Dull")), "Unkind")),
      () => teacher.post_call(Server.hiding.hide(:reply(reply(tom, post_id, "Silly")), "Rude")),
    )
  })
}

test "no classmate can tell what a hidden post says" with scenarios {
  set_time_limit(5m)
  two_worlds.run(play, worlds => {
    (teacher, mia, tom) = (as_teacher(), enrolled("Mia"), enrolled("Tom"))
    _ = worlds.secretly_either(
      owner: tom,
      outsiders: [mia, anonymous()],
      () => teacher.post_call(Server.hiding.hide(:post(post(tom, "Gate code 1234")), "")),
      () => teacher.post_call(Server.hiding.hide(:post(post(tom, "Gate code 9876")), "")),
    )
  })
}

test "no classmate can tell what's been written under a hidden post" with scenarios {
  set_time_limit(5m)
  two_worlds.run(play, worlds => {
    (teacher, mia, tom) = (as_teacher(), enrolled("Mia"), enrolled("Tom"))
    post_id = post(tom)
    _ = reply(mia, post_id)  // so that Tom's answer would go to her mailbag
    _ = worlds.secretly_either(
      owner: tom,
      outsiders: [mia, anonymous()],
      () => tom.post_call(Server.replies.send(post_id, "Gate code 1234")),
      () => tom.post_call(Server.replies.send(post_id, "Gate code 9876")),
    )
    teacher.send(Server.hiding.hide(:post(post_id), ""))
  })
}

test "no classmate can tell that a child has reported a reply" with scenarios {
  set_time_limit(5m)
  two_worlds.run(play, worlds => {
    (mia, tom) = (enrolled("Mia"), enrolled("Tom"))
    unkind = reply(tom, post(mia))
    _ = worlds.secretly(
      owner: mia,
      outsiders: [tom, anonymous()],
      () => mia.post_call(Server.reports.send(unkind)),
    )
  })
}
