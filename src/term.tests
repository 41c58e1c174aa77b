// Plays random terms on the real server, beside a plain model that keeps its own diary. The model
// is written from NOTES.md, and shares no code with the server or its proofs.
import random
import server/scenarios { TestClient, wait }
import ./connections
import ./conversations
import ./gdays
import ./helpers {
  answer_refusal, answered, as_teacher, enrolled, id_of, post, quoting, reply, seems_missing,
  set_hidden, signed_in, to_write,
}
import ./main { play }
import ./people
import ./replies
import ./rows
import ./turns

// A person is their position here, and the teacher comes after the children.
const names: List<rows.Name> = ["Ann", "Bo", "Cy", "Di", "Ed", "Flo"]
const teacher = names.size

data Shared { id: Text, author: Int, day: Int, is_hidden: Bool = false }

// A post is its position in `posts`, and a conversation is its g'day's in `sent`.
type Place = post(Int) | conversation(Int)

// A reply's words are its position in `sent`, and so is a quote of it.
data Sent {
  id: Text,
  from: Int,
  to: Int,
  place: Place,
  day: Int,
  was_offered: Bool = false,
  is_hidden: Bool = false,
  is_gday: Bool = false,
  is_answered: Bool = false,
  quoted: Int? = none,
}

// A child's `tokens` go up with each reply to an offer, and down when it's used or hidden.
data Member {
  client: TestClient,
  id: Text,
  tokens: Int = 0,
  picked_id: Text? = none,
  has_left: Bool = false,
}

data Diary { people: List<Member>, posts: List<Shared> = [], sent: List<Sent> = [], day: Int = 0 }

// ## What should happen

fn Diary.children(self) -> List<Int> {
  List.filled_by(names.size, child => child).filter(child => not @people[child].has_left)
}

fn Diary.delivered(self) -> List<Sent> { @sent.filter(it => not it.is_hidden and it.to != it.from) }

// The latest of a child's replies to a post, or letters in a conversation, stands for them all.
fn Diary.between_children(self, is_all_time: Bool) -> List<Sent> {
  (children, delivered) = (@children(), @delivered())
  latest = delivered.filter(
    it => not delivered.any(
      later => later.from == it.from and later.place == it.place and later.id > it.id
    )
  )
  latest.filter(
    it => children.has(it.from) and children.has(it.to) and (is_all_time or @day - it.day < 14)
  )
}

fn Diary.heard(self, child: Int, is_all_time: Bool = false) -> List<Sent> {
  @between_children(is_all_time).filter(it => it.to == child)
}

// Ids sort oldest first, and "" is before them all.
fn Diary.last_heard_id(self, child: Int) -> Text {
  @heard(child, is_all_time: true).last()?.id else ""
}

fn Diary.posts_left(self, child: Int) -> List<Shared> {
  replied_to = @delivered().filter_map(it => if it.from == child and it.place is :post(at) {
    some(copy @posts[at].id)
  } else {
    none
  })

  classmates = @children().filter(other => other != child)
  @posts.filter(it => classmates.has(it.author) and not it.is_hidden and not replied_to.has(it.id))
}

fn Diary.may_post(self, person: Int) -> Bool {
  person == teacher
    or not @posts.any(it => it.author == person)
    or @people[person].tokens > 0
    or @posts_left(person).is_empty()
}

// For a reply to a post, this is for someone who can open that.
fn Diary.may_read(self, person: Int, sent: Sent) -> Bool {
  if person == sent.from or person == teacher { return true }
  readers = if sent.place is :post(_) { [person, sent.from, teacher][..] } else { [person][..] }
  not sent.is_hidden and readers.has(sent.to)
}

fn Diary.may_answer(self, person: Int, sent: Sent) -> Bool {
  sent.place is :conversation(_)
    and sent.to == person
    and not (sent.is_answered or sent.is_hidden or @people[sent.from].has_left)
}

fn Diary.may_quote(self, person: Int, post: Int, sent: Sent) -> Bool {
  @posts[post].author == person
    and not @posts[post].is_hidden
    and sent.place == :post(post)
    and sent.from != person
    and @may_read(person, sent)
}

fn Diary.quote_for(self, person: Int, sent: Sent) -> Text? {
  at = try sent.quoted
  writer = names.get(@sent[at].from) else "Teacher"
  if @may_read(person, @sent[at]) { "{writer}: {at}" } else { none }
}

// The lowest is favored.
fn Diary.need(self, child: Int, classmate: Int) -> (Int, Bool, Text) {
  has_written = @heard(classmate, is_all_time: true).any(it => it.from == child)
  (@heard(classmate).size, has_written, @last_heard_id(classmate))
}

// `offered` are the ids of the posts that this person is offered.
fn Diary.card(self, person: Int, offered: [Text]) -> Int? {
  member = @people[person]
  if person == teacher or member.tokens > 0 or not @posts.any(it => it.author == person) {
    return none
  }

  var best: Int? = none
  for other in @children() {
    if @people[other].id == member.picked_id { return other }
    is_barred = other == person
      or @posts.any(it => it.author == other and not it.is_hidden and @day - it.day < 14)
      or @posts_left(person).any(it => it.author == other)
      or @sent.any(it => it.is_gday and it.from == person and it.to == other and @day - it.day < 14)
    if is_barred { continue }
    if best is not some(earlier) or @need(person, other) < @need(person, earlier) { best = other }
  }

  chosen = try best
  authors = @posts.filter(it => offered.has(it.id)).map(it => it.author)
  has_heard_most = authors.all(author => @heard(chosen).size > @heard(author).size)
  if has_heard_most and not authors.is_empty() { none } else { chosen }
}

// ## Comparing that with the server

// Returns the ids of the posts that the server offers, having checked them.
fn checked_offers(diary: Diary, person: Int) -> List<Text> {
  member = diary.people[person]
  :write_back(offers) = member.client.send(Server.turns.mine()) else {
    expect diary.may_post(person)
    return []
  }

  (ids, posts_left) = (offers.posts.map(it => copy it.id), diary.posts_left(person))
  (offered, left_out) =
    (posts_left.filter(it => ids.has(it.id)), posts_left.filter(it => not ids.has(it.id)))
  expect not diary.may_post(person)
  expect offers.replies_owed == min(1 - member.tokens, posts_left.size)
  expect ids.size == min(3, posts_left.size) and ids == offered.reversed().map(it => copy it.id)
  expect not left_out.any(it => it.id == member.picked_id)

  chosen = offered.filter(it => it.id != member.picked_id)
  for other in left_out {
    expect not chosen.any(it => it.author == other.author and it.id < other.id)
    if offered.any(it => it.author == other.author) { continue }
    expect Set.of(offered.map(it => it.author)).size == 3
    expect chosen.all(it => diary.need(person, it.author) <= diary.need(person, other.author))
  }

  ids
}

fn check_card(diary: Diary, person: Int, offered: [Text]) {
  card = diary.people[person].client.send(Server.turns.card())
  expect card?.classmate.name == diary.card(person, offered).map(it => copy names[it])
  if card is some(it) { expect it.is_caught_up == diary.may_post(person) }
}

fn check_ranking(diary: Diary) {
  in_order =
    diary.children().sorted_by(child => (diary.heard(child).size, diary.last_heard_id(child)))
  ranking = diary.people[teacher].client.send(Server.connections.ranking())
  expect ranking.map(it => copy it.id) == in_order.map(child => copy diary.people[child].id)
  for place, child in in_order {
    (standing, heard) = (ranking[place], diary.heard(child))
    expect standing.name == names[child] and standing.heard == heard.size
    expect standing.rank == 1 + in_order.count(other => diary.heard(other).size < heard.size)
    expect standing.heard_from == Set.of(heard.map(it => it.from)).size
    expect standing.sent == diary.between_children(false).count(it => it.from == child)
    expect (standing.last_heard_at is none) == diary.last_heard_id(child).is_empty()
    expect standing.has_post == diary.posts.any(it => it.author == child and not it.is_hidden)
  }
}

fn check_diagram(diary: Diary, is_all_time: Bool) {
  links = diary.people[teacher].client.send(Server.connections.links(is_all_time))
  drawn = links.flat_map(
    it => List.filled(it.replies, "{it.from_name} {it.from_id} to {it.to_name} {it.to_id}")
  )
  written =
    diary.between_children(is_all_time).map(it => "{diary.label(it.from)} to {diary.label(it.to)}")
  expect drawn.sorted() == written.sorted()
  expect links.size == Set.of(written).size
}

fn Diary.label(self, child: Int) -> Text { "{names[child]} {@people[child].id}" }

fn check_thread(diary: Diary, person: Int, roll: Int) {
  if diary.posts.is_empty() { return }
  at = roll % diary.posts.size
  (post, client) = (diary.posts[at], diary.people[person].client)
  if post.is_hidden and person != post.author and person != teacher {
    expect client.send(Server.replies.thread(post.id)) fails e and e.kind is :not_found
    return
  }

  readable = diary.sent.filter(it => it.place == :post(at) and diary.may_read(person, it))
  shown = client.send(Server.replies.thread(post.id)).replies
  expect shown.map(it => copy it.id) == readable.map(it => copy it.id)
  expect shown.map(it => it.quote.map(quote => "{quote.writer}: {quote.words}"))
    == readable.map(it => diary.quote_for(person, it))
}

fn check_conversations(diary: Diary, person: Int, roll: Int) {
  client = diary.people[person].client
  letters = diary.sent.filter(it => it.place is :conversation(_) and diary.may_read(person, it))
  var listed = Set<Text>()
  for letter in reverse letters {
    if letter.place is :conversation(at) and [letter.from, letter.to].has(person) {
      listed.add(diary.sent[at].id)
    }
  }

  expect client.send(Server.conversations.mine()).map(it => copy it.id) == listed.keys()
  gdays = diary.sent.filter(it => it.is_gday)
  if gdays.is_empty() { return }
  gday = gdays[roll % gdays.size]
  readable = letters.filter(it => it.place == gday.place)
  if readable.is_empty() {
    expect seems_missing(client, gday.id)
    return
  }

  shown = client.send(Server.conversations.open(gday.id)).letters
  expect shown.map(it => (copy it.reply.id, it.conversation?.can_answer == true))
    == readable.map(it => (copy it.id, diary.may_answer(person, it)))
}

// ## What people do

fn try_to_post(edit diary: Diary, person: Int) {
  if not diary.may_post(person) {
    expect post(diary.people[person].client) fails e and e.kind is :forbidden
    return
  }

  edit member = diary.people[person]
  if member.tokens > 0 { member.tokens -= 1 }
  diary.posts.push(Shared { id: post(member.client), author: person, day: diary.day })
}

// Usually an offered post if there are any, and otherwise any on the board.
fn Diary.choose_post(self, offered: [Text], roll: Int) -> Int? {
  visible = @posts.filter(it => not it.is_hidden).map(it => copy it.id)
  choices = if offered.is_empty() or roll < 300 { visible[..] } else { offered }
  if choices.is_empty() { return none }
  @posts.find_where(it => it.id == choices[roll % choices.size])
}

fn open_post(edit diary: Diary, person: Int, offered: [Text], roll: Int) {
  post = diary.choose_post(offered, roll) else return
  post_id = copy diary.posts[post].id
  _ = diary.people[person].client.send(Server.turns.pick(post_id))
  if offered.has(post_id) { diary.people[person].picked_id = post_id }
}

fn write_back(edit diary: Diary, person: Int, offered: [Text], roll: Int) {
  post = diary.choose_post(offered, roll) else return
  post_id = copy diary.posts[post].id
  words = rows.ReplyText.of("{diary.sent.size}") else panic("it's a number")
  edit member = diary.people[person]
  (id, was_offered) = (reply(member.client, post_id, words), offered.has(post_id))
  to = diary.posts[post].author
  diary.sent.push(Sent { id, from: person, to, place: :post(post), day: diary.day, was_offered })
  if was_offered {
    member.tokens += 1
    member.picked_id = none
  }
}

// Usually a reply that came to them, under its own post, and otherwise any reply or any post. A
// quote leaves their tokens and their pick as they were.
fn write_quote(edit diary: Diary, person: Int, roll: Int) {
  all = List.filled_by(diary.sent.size, at => at)
  theirs = all.filter(at => diary.sent[at].to == person and diary.sent[at].place is :post(_))
  choices = if roll < 200 { all[..] } else { theirs[..] }
  if choices.is_empty() or diary.posts.is_empty() { return }
  at = choices[roll % choices.size]
  (quoted, client) = (copy diary.sent[at], copy diary.people[person].client)
  post = if quoted.place is :post(own) and roll < 850 { own } else { roll % diary.posts.size }
  if not diary.may_quote(person, post, quoted) {
    expect quoting(client, diary.posts[post].id, quoted.id) fails e
      and e.kind is :forbidden | :not_found
    return
  }

  id = quoting(client, diary.posts[post].id, quoted.id)
  diary.sent.push(Sent {
    id,
    from: person,
    to: person,
    place: :post(post),
    day: diary.day,
    quoted: at,
  })
}

// Usually the classmate on the card if there is one, and otherwise anyone.
fn Diary.choose_person(self, on_card: Int?, roll: Int) -> Int {
  if on_card is some(classmate) and roll >= 200 { classmate } else { roll % @people.size }
}

fn open_card(edit diary: Diary, person: Int, offered: [Text], roll: Int) {
  on_card = diary.card(person, offered)
  to = diary.choose_person(on_card, roll)
  to_id = copy diary.people[to].id
  _ = diary.people[person].client.send(Server.turns.pick_card(to_id))
  if to == on_card { diary.people[person].picked_id = to_id }
}

fn say_gday(edit diary: Diary, person: Int, offered: [Text], roll: Int) {
  (client, on_card) = (copy diary.people[person].client, diary.card(person, offered))
  to = diary.choose_person(on_card, roll)
  (to_id, is_teacher) = (copy diary.people[to].id, person == teacher)
  call = if is_teacher {
    Server.gdays.send_as_teacher(to_id, "Hi")
  } else {
    Server.gdays.send(to_id, "Hi")
  }

  if not (to == on_card or (is_teacher and diary.children().has(to))) {
    expect client.send(call) fails e and e.kind is :forbidden
    return
  }

  (promised, was_offered) =
    (client.send(Server.turns.card())?.replies_left else 0, not diary.may_post(person))
  (id, place) = (client.send(call), Place.conversation(diary.sent.size))
  diary.sent.push(Sent { id, from: person, to, place, day: diary.day, was_offered, is_gday: true })
  diary.people[person].picked_id = none
  if was_offered { diary.people[person].tokens += 1 }
  expect to_write(client) == promised
}

// Usually one of the latest letters that came to them, and otherwise any reply at all.
fn write_answer(edit diary: Diary, person: Int, roll: Int) {
  all = List.filled_by(diary.sent.size, at => at)
  theirs =
    all.filter(at => diary.sent[at].to == person and diary.sent[at].place is :conversation(_))
  choices = if roll < 200 { all[..] } else { theirs[max(0, theirs.size - 3)..] }
  if choices.is_empty() { return }
  at = choices[roll % choices.size]
  (letter, client) = (copy diary.sent[at], copy diary.people[person].client)
  if not diary.may_answer(person, letter) {
    expect answer_refusal(client, letter.id) is not none
    return
  }

  id = answered(client, letter.id)
  diary.sent[at].is_answered = true
  diary.sent.push(Sent { id, from: person, to: letter.from, place: letter.place, day: diary.day })
}

fn toggle_reply(edit diary: Diary, roll: Int) {
  if diary.sent.is_empty() { return }
  at = roll % diary.sent.size
  sent = copy diary.sent[at]
  set_hidden(diary.people[teacher].client, :reply(sent.id), not sent.is_hidden, note: "A note")
  diary.sent[at].is_hidden = not sent.is_hidden
  if sent.was_offered {
    diary.people[sent.from].tokens += if sent.is_hidden { 1 } else { -1 }
  }
}

fn toggle_post(edit diary: Diary, roll: Int) {
  if diary.posts.is_empty() { return }
  at = roll % diary.posts.size
  is_hidden = not diary.posts[at].is_hidden
  set_hidden(diary.people[teacher].client, :post(diary.posts[at].id), is_hidden, note: "A note")
  diary.posts[at].is_hidden = is_hidden
}

fn set_left(edit diary: Diary, child: Int, has_left: Bool) {
  diary.people[teacher].client.send(Server.people.set_left(diary.people[child].id, has_left))
  diary.people[child].has_left = has_left
  if not has_left {
    diary.people[child].client = signed_in(names[child].lower_ascii())
  }
}

// A session doesn't last a whole term, so everyone signs in again.
fn skip_days(edit diary: Diary, days: Int) {
  wait(24h * days)
  diary.day += days
  for child in diary.children() {
    diary.people[child].client = signed_in(names[child].lower_ascii())
  }

  diary.people[teacher].client = as_teacher()
}

// Those who are `quiet` never post.
fn take_step(edit diary: Diary, edit rng: random.Rng, quiet: [Int]) {
  (person, roll) = (rng.below(diary.people.size), rng.below(1_000))
  if diary.people[person].has_left {
    expect post(diary.people[person].client) fails e and e.kind is :signed_out
    if roll < 400 { set_left(edit diary, person, false) }
    return
  }

  offered = checked_offers(diary, person)
  check_thread(diary, person, roll)
  check_card(diary, person, offered)
  check_conversations(diary, person, roll)
  match rng.below(46) {
    0..=9 => if not quiet.has(person) { try_to_post(edit diary, person) }
    10..=18 => write_back(edit diary, person, offered, roll)
    19..=22 => open_post(edit diary, person, offered, roll)
    23..=26 => toggle_reply(edit diary, roll)
    27..=28 => toggle_post(edit diary, roll)
    29..=31 => open_card(edit diary, person, offered, roll)
    32..=35 => say_gday(edit diary, person, offered, roll)
    36..=40 => write_answer(edit diary, person, roll)
    41..=44 => write_quote(edit diary, person, roll)
    else => if person != teacher { set_left(edit diary, person, true) }
  }
}

test "the server agrees with the diary all through a random term" with scenarios {
  set_time_limit(5m)
  seed = each(1..=30)
  quiet: List<Int> = if seed > 20 { [1, 4] } else { [] }
  play(() => {
    clients = names.map(name => enrolled(name)) + [as_teacher()]
    var diary = Diary { people: clients.map(client => Member { id: id_of(client), client }) }
    var rng = random.new(u64(seed))
    for step in 1..=308 {
      take_step(edit diary, edit rng, quiet)
      wait(1s)  // so that no two replies tie for the latest
      if step % 28 == 0 {
        skip_days(edit diary, 1 + rng.below(7))
        check_ranking(diary)
        for is_all_time in [false, true] { check_diagram(diary, is_all_time) }
      }
    }
  })
}
