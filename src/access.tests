import server/access_test { Customer }
import server/scenarios { anonymous }
import server/two_worlds
import ./account { as_teacher, id_of, signed_in }
import ./main { play }
import ./people { enrolled }

// This finds each export by itself, and fails if a child can see or change what's another's, or use
// what's only for teachers. What the whole class is meant to share is listed here.
test "each route keeps children apart" with scenarios {
  set_time_limit(5m)
  access_test.run(play, set_up_child, [
    :shared("/_calls/account/choose_password"),
    :shared("/_calls/board/page"),
    :shared("/_calls/replies/thread"),
    :shared("/_calls/replies/send"),
    :shared("/_calls/board/classmates"),
  ])
}

// This is called for each of two children, on one server.
fn set_up_child(name: Str) -> Customer {
  (teacher, child) = (as_teacher(), enrolled(name))
  signed_out = signed_in(name)
  expect signed_out.post("/_calls/sign_out", "").status() == 204
  leaver = enrolled("left-{name}", role: :teacher)
  leaving = teacher.new_call(Server.people.set_left(id_of(leaver), true))
  Customer {
    people: [child],
    staff: [teacher],
    staff_only: ["/_calls/people/*"],
    refused: [(signed_out, "/_calls/account/me")],
    leavers: [(leaver, leaving)],
  }
}

// The test above lets a `:shared` route send anything. Those below play a scene twice, changing
// only a secret, and fail if any route then sends an outsider something different.
test "only teachers can tell what someone's username is" with scenarios {
  set_time_limit(5m)
  two_worlds.run(play, worlds => {
    (teacher, tom) = (as_teacher(), enrolled("Tom"))
    _ = worlds.secretly_either(
      owner: teacher,
      outsiders: [tom, anonymous()],
      () => teacher.post_call(Server.people.add("Mia", "", "mia-b", :child)),
      () => teacher.post_call(Server.people.add("Mia", "", "mia-k", :child)),
    )
  })
}
