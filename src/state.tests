// These tests break each rule in `State.rules` on purpose. The mutations never do, so nothing else
// would notice if a rule were weakened or removed. The same works for a rule that you add.

// Returns whether the rules let `user_id` make this edit, starting from a State in which Ann has
// one post.
fn is_allowed(user_id: Str, role: Int = 0, make_edit: fn(edit State)) -> Bool {
  var before = State {}
  before.posts.insert("1", post_by("ann", "1"))
  var after = copy before, tx = saved_state.fake_tx(user_id, Moment.epoch(), role)
  make_edit(edit after)
  saved_state.run_rules(before, after, edit tx)
  tx.broken_rule is none  // It's an Error, whose text() is the rule's message, or else its name.
}

test "only a teacher changes who is in the class" {
  ann = Person { id: "ann", name: "Ann", station: "", role: :teacher }
  expect not is_allowed("ann", db => db.people.put("ann", ann))
  expect is_allowed("bo", Role.teacher.rank(), db => db.people.put("ann", ann))
}

fn post_by(author_id: Str, id: Str) -> Post {
  Post { id, author_id, posted_at: Moment.epoch(), topic: :home, text: "It rained." }
}

test "nobody posts in someone else's name" {
  expect is_allowed("ann", db => db.posts.put("2", post_by("ann", "2")))
  expect not is_allowed("bo", db => db.posts.put("2", post_by("ann", "2")))
}

test "a post is never changed" {
  expect not is_allowed("ann", db => db.posts.remove("1"))
  expect not is_allowed("ann", db => db.posts.put("1", Post { ..post_by("ann", "1"), text: "No." }))
}
