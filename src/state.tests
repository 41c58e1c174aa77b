// These tests break each of the State's rules and invariants on purpose. The mutations never do, so
// nothing else would notice if one were weakened or removed.

// Ann and Bo are children, and Ms Lee is their teacher. Ann has posted, and Bo has replied.
fn small_class() -> State {
  var db = State {}
  for id in ["ann", "bo"] { db.people.put(id, person(id, :child)) }
  db.people.put("lee", person("lee", :teacher))
  add_post(edit db, post_by("ann", "p1"))
  add_reply(edit db, reply_to_ann("bo", "r1"))
  db
}

fn add_post(edit db: State, post: Post) {
  db.posts.put(post.id, post)
  db.news.put(post.id, news_by(post.author_id))
}

fn add_reply(edit db: State, reply: Reply) {
  db.replies.put(reply.id, reply)
  db.reply_texts.put(reply.id, Private(reply.from_id, "Lucky you!"))
}

fn person(id: Str, role: Role) -> Person { Person { id, name: "Someone", station: "", role } }

fn post_by(author_id: Str, id: Str) -> Post { Post { id, author_id, posted_at: Moment.epoch() } }

fn news_by(author_id: Str) -> Private<News> {
  Private(author_id, News { topic: :weather, text: "It rained." })
}

fn reply_to_ann(from_id: Str, id: Str) -> Reply {
  Reply { id, thread_id: "p1", from_id, to_id: "ann", sent_at: Moment.epoch() }
}

// Returns the name of the rule that stops `user_id` from making this edit, or none.
fn broken_by(user_id: Str, before: State = small_class(), make_edit: fn(edit State)) -> Text? {
  role = before.people.get(user_id)?.role else :child
  var after = copy before, tx = saved_state.fake_tx(user_id, Moment.epoch(), role.rank())
  make_edit(edit after)
  saved_state.run_rules(before, after, edit tx)
  tx.broken_rule.map(error => "{error.text()}")
}

test "only a teacher changes who is in the class" {
  rule = "only a teacher changes who is in the class"
  expect broken_by("lee", db => db.people.put("cy", person("cy", :child))) is none
  expect broken_by("ann", db => db.people.put("ann", person("ann", :teacher))) == rule
  expect broken_by("ann", db => db.people.remove("bo")) == rule
}

test "nobody writes in someone else's name" {
  rule = "nobody writes in someone else's name"
  expect broken_by("bo", db => add_post(edit db, post_by("bo", "p2"))) is none
  expect broken_by("lee", db => db.posts.put("p2", post_by("bo", "p2"))) == rule
  expect broken_by("lee", db => db.news.put("p2", news_by("bo"))) == rule
  expect broken_by("lee", db => db.replies.put("r2", reply_to_ann("bo", "r2"))) == rule
  expect broken_by("lee", db => db.reply_texts.put("r2", Private("bo", "Hi"))) == rule
}

test "what's been written is never changed or deleted" {
  rule = "what's been written is never changed or deleted"
  expect broken_by(each("ann", "lee"), db => db.posts.remove("p1")) == rule
  expect broken_by("ann", db => db.news.remove("p1")) == rule
  expect broken_by("bo", db => db.replies.remove("r1")) == rule
  expect broken_by("bo", db => db.reply_texts.put("r1", Private("bo", "Hi"))) == rule
}

test "a reply goes to the author of its post" {
  rule = "a reply goes to the author of its post"
  good = reply_to_ann("bo", "r2")
  expect broken_by("bo", db => add_reply(edit db, good)) is none
  expect broken_by("bo", db => db.replies.put("r2", Reply { ..good, to_id: "lee" })) == rule
  expect broken_by("bo", db => db.replies.put("r2", Reply { ..good, thread_id: "p9" })) == rule
}

test "only a teacher hides something, or shows it again" {
  rule = "only a teacher hides something, or shows it again"
  hidden_post = Post { ..post_by("ann", "p1"), is_hidden: true }
  hidden_reply = Reply { ..reply_to_ann("bo", "r1"), is_hidden: true }
  expect broken_by("lee", db => db.posts.put("p1", hidden_post)) is none
  expect broken_by("lee", db => db.replies.put("r1", hidden_reply)) is none
  expect broken_by("ann", db => db.posts.put("p1", hidden_post)) == rule
  expect broken_by("ann", db => db.replies.put("r1", hidden_reply)) == rule
  expect broken_by("bo", db => add_reply(edit db, Reply { ..hidden_reply, id: "r2" })) == rule
  expect broken_by("ann", db => add_post(edit db, Post { ..hidden_post, id: "p2" })) == rule
  expect broken_by("ann", db => db.notes.put("r1", Private("bo", "Be kind."))) == rule
  expect broken_by("bo", db => db.shown_again.put("r1", "r2")) == rule

  var after_hiding = small_class()
  after_hiding.replies.put("r1", hidden_reply)
  expect broken_by("bo", after_hiding, db => db.replies.put("r1", reply_to_ann("bo", "r1"))) == rule
}

test "a hidden post takes no replies" {
  var before = small_class()
  mark_hidden(edit before, "p1", true)
  writer_id = each("ann", "bo", "lee")
  expect broken_by(writer_id, before, db => add_reply(edit db, reply_to_ann(writer_id, "r2")))
    == "a hidden post takes no replies"
}

fn gday(from_id: Str, to_id: Str, id: Str = "r2") -> Reply {
  Reply { id, kind: :gday, thread_id: id, from_id, to_id, sent_at: Moment.epoch() }
}

test "a g'day goes to a child in the class, from a teacher or by a card" {
  rule = "a g'day goes to a child in the class, from a teacher or by a card"
  var before = small_class()
  before.people.put("cy", Person { ..person("cy", :child), has_left: true })
  expect broken_by("lee", before, db => add_reply(edit db, gday("lee", "bo"))) is none
  expect broken_by("bo", before, db => add_reply(edit db, gday("bo", "ann"))) == rule
  wrong = each(gday("lee", "lee"), gday("lee", "cy"), gday("lee", "nobody"), Reply {
    ..gday("lee", "ann"),
    thread_id: "p1",
  })

  expect broken_by("lee", before, db => add_reply(edit db, wrong)) == rule
}

test "a child's g'day goes to their card, and earns just if they have to write back" {
  (before, earning) = (ann_has_a_card(), Reply { ..gday("ann", "cy"), was_offered: true })
  expect broken_by("ann", before, db => add_reply(edit db, earning)) is none
  expect broken_by("ann", before, db => add_reply(edit db, Reply { ..earning, to_id: "di" }))
    == "a g'day goes to a child in the class, from a teacher or by a card"

  rule = "only a g'day or a reply to an offered post can earn one"
  expect broken_by("ann", before, db => add_reply(edit db, gday("ann", "cy"))) == rule
  expect broken_by("ann", db => add_reply(edit db, gday("ann", "bo"))) is none
  expect broken_by("ann", db => add_reply(edit db, Reply { ..earning, to_id: "bo" })) == rule
}

// The rule about cards would stop these first, so this calls the rule itself.
test "no child gets two g'days from one classmate within 14 days" {
  (age, (from_id, role)) =
    (each(-1h, 336h - 1ms, 336h), each(("ann", Role.child), ("lee", Role.teacher)))
  before = class_with(Reply {
    ..gday(from_id, "bo"),
    sent_at: Moment.epoch() - age,
    is_hidden: each(false, true),
  })

  var after = copy before
  add_reply(edit after, gday(from_id, "bo", "r3"))
  var tx = saved_state.fake_tx(from_id, Moment.epoch(), role.rank())
  rules.gdays_are_spaced(before, after, edit tx)
  expect (tx.broken_rule is none) == (age == 336h or role is :teacher)
}

fn answer_to(letter: Reply, id: Str = "r3") -> Reply {
  Reply {
    ..gday(letter.to_id, letter.from_id, id),
    kind: :answer(letter.id),
    thread_id: letter.thread_id,
  }
}

fn class_with(letter: Reply) -> State {
  var db = small_class()
  add_reply(edit db, letter)
  db
}

test "a letter is answered by the one who got it, unless it's hidden or its writer has left" {
  rule = "a letter is answered by the one who got it, unless it's hidden or its writer has left"
  letter = gday("ann", "bo")
  (before, good) = (class_with(letter), answer_to(letter))
  expect broken_by("bo", before, db => add_reply(edit db, good)) is none
  for wrong in [
    Reply { ..good, from_id: "lee" },
    Reply { ..good, to_id: "lee" },
    Reply { ..good, thread_id: "p1" },
    Reply { ..good, kind: :answer("r9") },
    answer_to(reply_to_ann("bo", "r1")),
  ] {
    expect broken_by(wrong.from_id, before, db => add_reply(edit db, wrong)) == rule
  }

  var hidden = copy before, left = copy before
  mark_hidden(edit hidden, letter.id, true)
  left.people.put("ann", Person { ..person("ann", :child), has_left: true })
  expect broken_by("bo", each(hidden, left), db => add_reply(edit db, good)) == rule
}

test "a letter is answered only once, even if the answer is hidden" {
  letter = gday("ann", "bo")
  var before = class_with(letter)
  add_reply(edit before, Reply { ..answer_to(letter), is_hidden: each(false, true) })
  expect broken_by("bo", before, db => add_reply(edit db, answer_to(letter, "r4")))
    == "a letter is answered only once"
}

fn quote_of(quoted_id: Str, from_id: Str = "ann") -> Reply {
  Reply { ..reply_to_ann(from_id, "r9"), quoted_id: Text(quoted_id) }
}

test "only a post's author quotes, and only a reply to it from someone else that they can read" {
  rule = "only a post's author quotes, and only a reply to it from someone else that they can read"
  letter = gday("bo", "ann")
  var before = class_with(letter)
  add_post(edit before, post_by("ann", "p2"))
  add_reply(edit before, reply_to_ann("ann", "r3"))
  add_reply(edit before, Reply { ..reply_to_ann("bo", "r4"), is_hidden: true })
  expect broken_by("ann", before, db => add_reply(edit db, quote_of("r1"))) is none
  for wrong in [
    quote_of("r1", "lee"),
    quote_of("r3", "bo"),
    quote_of("r2"),
    quote_of("r3"),
    quote_of("r4"),
    quote_of("nothing"),
    Reply { ..quote_of("r1"), thread_id: "p2" },
    Reply { ..answer_to(letter, "r9"), quoted_id: "r2" },
  ] {
    expect broken_by(wrong.from_id, before, db => add_reply(edit db, wrong)) == rule
  }
}

test "a quote can't be added, swapped or taken off once its reply is saved" {
  (was, becomes) = each<(Text?, Text?)>((none, "r1"), ("r1", "r2"), ("r1", none))
  var before = class_with(reply_to_ann("bo", "r2"))
  add_reply(edit before, Reply { ..quote_of("r1"), quoted_id: was })
  altered = Reply { ..quote_of("r1"), quoted_id: becomes }
  expect broken_by(each("ann", "lee"), before, db => db.replies.put("r9", altered))
    == "what's been written is never changed or deleted"
}

test "an answer never earns a post" {
  letter = gday("bo", "ann")
  var before = ann_owes_a_reply()
  add_reply(edit before, letter)
  earning = Reply { ..answer_to(letter), was_offered: true }
  expect broken_by("ann", before, db => add_reply(edit db, earning))
    == "only a g'day or a reply to an offered post can earn one"
}

test "someone who has had a letter stays on the class list" {
  var before = small_class()
  before.people.put("cy", person("cy", :child))
  expect broken_by("lee", before, db => db.people.remove("cy")) is none
  add_reply(edit before, gday("lee", "cy"))
  expect broken_by("lee", before, db => db.people.remove("cy"))
    == "someone who has had a letter stays on the class list"
}

test "a post or a reply is dated when it's saved" {
  (rule, at) = ("a post or a reply is dated when it's saved", Moment.epoch() + each(-1ms, 1ms))
  post = Post { ..post_by("bo", "p2"), posted_at: at }
  reply = Reply { ..reply_to_ann("bo", "r2"), sent_at: at }
  expect broken_by("bo", db => add_post(edit db, post)) == rule
  expect broken_by("bo", db => add_reply(edit db, reply)) == rule
}

// Bo has posted too, so Ann has to write back to him.
fn ann_owes_a_reply() -> State {
  var db = small_class()
  add_post(edit db, post_by("bo", "p2"))
  db
}

fn reply_to_bo(id: Str, was_offered: Bool) -> Reply {
  Reply { ..reply_to_ann("ann", id), thread_id: "p2", to_id: "bo", was_offered }
}

test "a child who has to write back can't post" {
  rule = "a child who has to write back can't post"
  free = post_by("ann", "p3")
  earned = Post { ..free, was_earned: true }
  var before = ann_owes_a_reply()
  expect broken_by("ann", before, db => db.posts.put("p3", each(free, earned))) == rule

  add_reply(edit before, reply_to_bo("r2", true))
  expect broken_by("ann", before, db => add_post(edit db, earned)) is none
  expect broken_by("ann", before, db => db.posts.put("p3", free)) == rule
  posts_twice = broken_by("ann", before, db => {
    for id in ["p3", "p4"] { db.posts.put(id, Post { ..earned, id }) }
  })

  expect posts_twice == rule
}

test "a draft is marked as shared only as its writer posts" {
  rule = "a draft is marked as shared only as its writer posts"
  (author_id, expected) = each<(Text, Text?)>(("bo", none), ("ann", some(rule)))
  broken = broken_by("bo", db => {
    add_post(edit db, post_by("bo", "p2"))
    db.shared_drafts.put((author_id, "d1"), "p2")
  })

  expect broken == expected
  expect broken_by("ann", db => db.shared_drafts.put(("ann", "d1"), each("p1", "p9"))) == rule

  var before = small_class()
  before.shared_drafts.put(("ann", "d1"), "p1")
  expect broken_by("ann", before, db => db.shared_drafts.remove(("ann", "d1"))) == rule
}

test "only a g'day or a reply to an offered post can earn one" {
  (rule, before) = ("only a g'day or a reply to an offered post can earn one", ann_owes_a_reply())
  to_herself = Reply { ..reply_to_ann("ann", "r2"), was_offered: true }
  expect broken_by("ann", before, db => add_reply(edit db, reply_to_bo("r2", true))) is none
  expect broken_by("ann", before, db => db.replies.put("r2", reply_to_bo("r2", false))) == rule
  expect broken_by("ann", before, db => db.replies.put("r2", to_herself)) == rule
}

test "a change adds at most one reply" {
  rule = "a change adds at most one reply"
  replies_twice = broken_by("ann", ann_owes_a_reply(), db => {
    for id in ["r2", "r3"] { db.replies.put(id, reply_to_bo(id, true)) }
  })

  letter = gday("ann", "bo")
  answers_twice = broken_by("bo", class_with(letter), db => {
    for id in ["r3", "r4"] { add_reply(edit db, answer_to(letter, id)) }
  })

  expect replies_twice == rule and answers_twice == rule
}

// Cy and Di have no news up, and Cy is on Ann's card.
fn ann_has_a_card() -> State {
  var db = ann_owes_a_reply()
  for id in ["cy", "di"] { db.people.put(id, person(id, :child)) }
  db
}

fn pick_of(id: Str, ago: Duration = 0s) -> Pick { Pick { id, opened_at: Moment.epoch() - ago } }

test "a child picks only a post or a card that they're offered" {
  (rule, before) = ("a child picks only a post or a card that they're offered", ann_has_a_card())
  expect broken_by("ann", before, db => db.picks.put("ann", pick_of("cy"))) is none
  expect broken_by("ann", before, db => db.picks.put("ann", pick_of("di"))) == rule
  expect broken_by("ann", before, db => db.picks.put("ann", pick_of("p2"))) is none
  expect broken_by("ann", before, db => db.picks.put("ann", pick_of("p1"))) == rule
  expect broken_by("bo", before, db => db.picks.put("ann", pick_of("p2"))) == rule
}

test "a pick lasts until the child says g'day or replies to an offered post" {
  rule = "a pick lasts until the child says g'day or replies to an offered post"
  var before = ann_owes_a_reply()
  before.picks.put("ann", pick_of("p2"))
  expect broken_by("ann", before, db => db.picks.remove("ann")) == rule
  (reply, expected) =
    each<(Reply, Text?)>((reply_to_bo("r2", true), none), (reply_to_ann("ann", "r2"), some(rule)))
  broken = broken_by("ann", before, db => {
    db.picks.remove("ann")
    add_reply(edit db, reply)
  })

  expect broken == expected
}

test "a pick that's on offer never gives way to one that was opened before it" {
  rule = "a pick that's on offer never gives way to one that was opened before it"
  (picked_id, other_id) = each(("p2", "cy"), ("cy", "p2"))
  var before = ann_has_a_card()
  before.picks.put("ann", pick_of(picked_id, 1m))
  expect broken_by("ann", before, db => db.picks.put("ann", pick_of(other_id, 59s))) is none
  expect broken_by("ann", before, db => db.picks.put("ann", pick_of(other_id, 61s))) == rule
  expect broken_by("ann", before, db => db.picks.put("ann", pick_of(other_id, -1s))) == rule

  before.picks.put("ann", pick_of("gone", 1m))
  expect broken_by("ann", before, db => db.picks.put("ann", pick_of(other_id, 61s))) is none
}

test "nobody opens someone else's mailbag" {
  expect broken_by("ann", db => db.read_marks.put("ann", "r1")) is none
  expect broken_by("bo", db => db.read_marks.put("ann", "r1"))
    == "nobody opens someone else's mailbag"
  expect broken_by("bo", db => db.read_additions.put(("bo", "r1"), "r1")) is none
  expect broken_by("ann", db => db.read_additions.put(("bo", "r1"), "r1"))
    == "nobody opens someone else's mailbag"
}

test "a report is in its sender's name, and only a teacher closes it" {
  report = Private("ann", Report { id: "x", reply_id: "r1", child_id: "ann" })
  expect broken_by("bo", db => db.reports.put("x", report))
    == "nobody writes in someone else's name"
  var before = small_class()
  before.reports.put("x", report)
  expect broken_by("lee", before, db => db.reports.remove("x")) is none
  expect broken_by("bo", before, db => db.reports.remove("x")) == "only a teacher closes a report"
}

test "while the class has another teacher, no teacher closes a report of their own words" {
  rule = "while the class has another teacher, no teacher closes a report of their own words"
  var before = class_with(each(reply_to_ann("lee", "r2"), gday("lee", "ann")))
  before.reports.put("x", Private("ann", Report { id: "x", reply_id: "r2", child_id: "ann" }))
  expect broken_by("lee", before, db => db.reports.remove("x")) is none

  before.people.put("ray", Person { ..person("ray", :teacher), has_left: true })
  expect broken_by("lee", before, db => db.reports.remove("x")) is none

  before.people.put("ray", person("ray", :teacher))
  expect broken_by("lee", before, db => db.reports.remove("x")) == rule
  expect broken_by("ray", before, db => db.reports.remove("x")) is none
}

test "each row is saved under its own id" {
  rule = "each row is saved under its own id"
  expect broken_by("lee", db => db.people.put("cy", person("ann", :child))) == rule
  expect broken_by("lee", db => db.posts.put("p2", post_by("lee", "p1"))) == rule
  expect broken_by("lee", db => db.replies.put("r2", reply_to_ann("lee", "r1"))) == rule
}

test "every post and reply has its writer's words" {
  rule = "every post and reply has its writer's words"
  expect broken_by("bo", db => db.posts.put("p2", post_by("bo", "p2"))) == rule
  expect broken_by("bo", db => db.replies.put("r2", reply_to_ann("bo", "r2"))) == rule

  var before = small_class()
  before.news.put("p2", news_by("ann"))
  before.reply_texts.put("r2", Private("ann", "Hi"))
  expect broken_by("bo", before, db => db.posts.put("p2", post_by("bo", "p2"))) == rule
  expect broken_by("bo", before, db => db.replies.put("r2", reply_to_ann("bo", "r2"))) == rule
}

test "a note is about something hidden, and belongs to its writer" {
  rule = "a note is about something hidden, and belongs to its writer"
  (id, writer_id, other_id) = each(("p1", "ann", "bo"), ("r1", "bo", "ann"))
  var hidden = small_class()
  mark_hidden(edit hidden, id, true)
  expect broken_by("lee", hidden, db => db.notes.put(id, Private(writer_id, "Be kind."))) is none
  expect broken_by("lee", hidden, db => db.notes.put(id, Private(other_id, "Be kind."))) == rule
  expect broken_by("lee", hidden, db => db.notes.put("x", Private(writer_id, "Be kind."))) == rule
  expect broken_by("lee", db => db.notes.put(id, Private(writer_id, "Be kind."))) == rule

  hidden.notes.put(id, Private(writer_id, "Be kind."))
  expect broken_by("lee", hidden, db => mark_hidden(edit db, id, false)) == rule
}

fn mark_hidden(edit db: State, id: Str, is_hidden: Bool) {
  _ = db.posts.update(id, post => { post.is_hidden = is_hidden })
  _ = db.replies.update(id, reply => { reply.is_hidden = is_hidden })
}
