import ./rows { Reply }

// Each test asks about Ann's turn. A post's id is its author's name and a number, as in "bo1".
fn class_with(post_ids: [Str]) -> History {
  now = Moment.epoch() + 24h * 100
  posts = post_ids.map(id => Post { id, author_id: author_of(id), posted_at: now - 24h * 50 })
  History { children: ["ann", "bo", "cy", "di", "ed"], posts, replies: [], now }
}

fn author_of(post_id: Str) -> Text { post_id.first_bytes(post_id.size - 1) }

fn write(
  edit history: History,
  from_id: Str,
  post_id: Str,
  age: Duration = 1h,
  was_offered: Bool = false,
  is_hidden: Bool = false,
) {
  (id, to_id, sent_at) = ("r{history.replies.size}", author_of(post_id), history.now - age)
  history.replies.push(Reply {
    id,
    thread_id: post_id,
    from_id,
    to_id,
    sent_at,
    was_offered,
    is_hidden,
  })
}

fn offered(history: History, picked_id: Text? = none) -> List<Text> {
  :write_back(posts) = turn(history, "ann", picked_id) else return []
  posts.map(post => copy post.id)
}

expect turn(class_with(["teacher1", "bo1"]), "teacher", none) is :teacher
expect turn(class_with([]), "ann", none) is :first_post
expect turn(class_with(["bo1"]), "ann", none) is :first_post
expect turn(class_with(["ann1"]), "ann", none) is :nobody_waiting
expect turn(class_with(["ann1", "teacher1", "left1"]), "ann", none) is :nobody_waiting

test "the classmates with the fewest replies lately are offered first" {
  var history = class_with(["ann1", "bo1", "cy1", "di1", "ed1"])
  for post_id in ["ed1", "cy1", "di1"] { write(edit history, "bo", post_id) }
  for post_id in ["ed1", "cy1"] { write(edit history, "di", post_id) }
  write(edit history, "cy", "ed1")
  expect offered(history) == ["bo1", "di1", "cy1"]
}

test "few replies matter more than never having been written to, which breaks a tie" {
  var history = class_with(["ann1", "bo1", "bo2", "cy1", "di1"])
  write(edit history, "ann", "bo1", age: 24h * 40)
  write(edit history, "di", "cy1", age: 24h * 20)
  write(edit history, "cy", "di1")
  expect offered(history) == ["cy1", "bo2", "di1"]
}

test "in a full tie, the classmate with the longest silence goes first" {
  var history = class_with(["ann1", "bo1", "cy1", "di1"])
  write(edit history, "ed", "cy1", age: 24h * 30)
  write(edit history, "ed", "di1", age: 24h * 20)
  expect offered(history) == ["bo1", "cy1", "di1"]
}

test "a reply stops being recent after exactly 14 days" {
  var history = class_with(["bo1", "bo2", "bo3"])
  for i, age in [336h, 336h - 1ms, -24h] { write(edit history, "cy", "bo{i + 1}", age: age) }
  expect history.heard_lately("bo") == 2  // One is from the future, as when a clock is set back.
}

test "a string of replies counts once, while any that isn't hidden is recent" {
  (first, last, is_last_hidden) = (each(1h, 400h), each(1h, 400h), each(false, true))
  var history = class_with(["bo1"])
  write(edit history, "cy", "bo1", age: first)
  write(edit history, "cy", "bo1", age: last, is_hidden: is_last_hidden)
  is_recent = first == 1h or (last == 1h and not is_last_hidden)
  expect history.heard_lately("bo") == if is_recent { 1 } else { 0 }
}

test "in a tie, the latest of a string of replies is when its reader last heard" {
  var history = class_with(["ann1", "bo1", "cy1"])
  for (post_id, age) in [("cy1", 3h), ("bo1", 2h), ("cy1", 1h)] {
    write(edit history, "ed", post_id, age: age)
  }

  expect offered(history) == ["bo1", "cy1"]
}

test "nobody has heard from a hidden reply, their own, a teacher's or a leaver's" {
  var history = class_with(["bo1"])
  write(edit history, "ann", "bo1", is_hidden: true)
  for from_id in ["bo", "teacher", "left"] { write(edit history, from_id, "bo1") }
  expect history.heard_lately("bo") == 0 and history.last_heard_at("bo") is none
  expect not history.has_written("ann", "bo")
}

test "a busy classmate can't fill all three places unless there's nobody else" {
  expect offered(class_with(["ann1", "cy1", "bo1", "bo2", "bo3"])) == ["bo3", "cy1", "bo2"]
  expect offered(class_with(["ann1", "bo1", "bo2", "bo3", "bo4"])) == ["bo4", "bo3", "bo2"]
}

test "a child who has answered or can't see every post may post freely" {
  var history = class_with(["ann1", "bo1", "cy1"])
  write(edit history, "ann", "bo1")
  expect offered(history) == ["cy1"]
  history.posts[2].is_hidden = true
  expect turn(history, "ann", "cy1") is :nobody_waiting
}

test "only a visible reply to a classmate's offered post earns a new one" {
  var history = class_with(["ann1", "bo1", "cy1"])
  write(edit history, "ann", "ann1", was_offered: true)
  write(edit history, "ann", "bo1", was_offered: true, is_hidden: true)
  write(edit history, "ann", "cy1")
  expect offered(history) == ["bo1"]
  write(edit history, "ann", "bo1", was_offered: true)
  expect turn(history, "ann", none) is :earned
}

test "a reply that's hidden after it was used has to be made up" {
  var history = class_with(["ann1", "bo1", "cy1", "ann2"])
  write(edit history, "ann", "bo1", was_offered: true)
  history.posts[3].was_earned = true
  expect history.replies_owed("ann") == 1
  history.replies[0].is_hidden = true
  expect history.replies_owed("ann") == 2
}

test "the post that a child picked stays on offer, beside the two who need it most" {
  var history = class_with(["ann1", "bo1", "cy1", "di1", "ed1"])
  write(edit history, "bo", "ed1")
  expect offered(history) == ["di1", "cy1", "bo1"]
  expect offered(history, "ed1") == ["ed1", "di1", "cy1"]
  expect offered(history, "ann1") == ["di1", "cy1", "bo1"]
}

// ## The card

fn greet(
  edit history: History,
  from_id: Str,
  to_id: Str,
  age: Duration = 1h,
  is_hidden: Bool = false,
) {
  (id, sent_at) = ("r{history.replies.size}", history.now - age)
  history.replies.push(Reply { id, kind: :gday, thread_id: id, from_id, to_id, sent_at, is_hidden })
}

fn on_card(history: History, picked_id: Text? = none) -> Text? { card(history, "ann", picked_id) }

test "only a child who has to write back, or is all caught up, has a card" {
  var history = class_with(["ann1", "bo1"])
  expect on_card(history) == "cy" and on_card(class_with(["ann1"])) == "bo"
  picked_id = each<Text?>(none, "di")
  expect card(history, each("teacher", "left", "cy"), picked_id) is none
  write(edit history, "ann", "bo1", was_offered: true)
  expect on_card(history, picked_id) is none
}

test "a classmate is on a card only if they have no recent post, and none to answer" {
  (age, is_hidden, is_answered) =
    (each(-24h, 336h - 1ms, 336h), each(false, true), each(false, true))
  var history = History { ..class_with(["ann1", "bo1"]), children: ["ann", "bo"] }
  history.posts[1] = Post { ..history.posts[1], posted_at: history.now - age, is_hidden }
  if is_answered { write(edit history, "ann", "bo1") }
  expect (on_card(history) == "bo") == (is_hidden or (age == 336h and is_answered))
}

test "a g'day keeps its reader off its writer's card for exactly 14 days, hidden or not" {
  var history = History { ..class_with(["ann1"]), children: ["ann", "bo"] }
  greet(edit history, "bo", "ann")
  age = each(-24h, 336h - 1ms, 336h)
  greet(edit history, "ann", "bo", age: age, is_hidden: each(false, true))
  expect (on_card(history, each<Text?>(none, "bo")) == "bo") == (age == 336h)
}

test "the card goes by replies lately, being a stranger, silence, and then who was added first" {
  var history = History { ..class_with(["ann1"]), children: ["ann", "ed", "di", "cy", "bo"] }
  expect on_card(history) == "ed"
  greet(edit history, "bo", "ed", age: 24h * 20)
  expect on_card(history) == "di"
  greet(edit history, "ann", "di", age: 24h * 40)
  greet(edit history, "bo", "cy", age: 24h * 30)
  greet(edit history, "cy", "bo")
  expect on_card(history) == "cy"
  for to_id in ["cy", "ed"] { greet(edit history, "di", to_id) }
  expect on_card(history) == "di"
}

test "the card is left out if its classmate has heard more than each offered author" {
  var history = History {
    ..class_with(["ann1", "bo1", "cy1"]),
    children: ["ann", "bo", "cy", "di"],
  }

  greet(edit history, "bo", "di")
  expect on_card(history) is none
  write(edit history, "bo", "cy1")
  expect on_card(history) == "di"
}

test "an opened card stays while its classmate is in the class, and changes no offer" {
  var history = class_with(["ann1", "bo1", "ed1"])
  greet(edit history, "bo", "ed")
  expect on_card(history, "ed") == "ed" and offered(history, "ed") == offered(history)
  expect on_card(history, each("left", "ann", "bo1")) == "cy"
}
