// The calls that scenes share. Ready-made classes are in classes.tests, and steps on the page are
// in tab_helpers.tests. A helper that only one file needs stays in that file.
import calls { ExportCall }
import server/scenarios { TestClient, anonymous, as_user }
import ./account
import ./board
import ./connections { Standing }
import ./conversations
import ./gdays
import ./hiding { Writing }
import ./mailbag
import ./people
import ./replies
import ./reports
import ./roles { Role }
import ./rows { Name, Note, PostText, ReplyText, Station }
import ./turns

// ## People

pub fn signed_in(name: Str) -> TestClient {
  as_user(name).with_login(anonymous().post_call(Server.account.sign_in(name, "a-password")))
}

// The settings in `play` add this teacher.
pub fn as_teacher() -> TestClient { signed_in("teacher") }

// Returns someone whom the teacher has added, and who has chosen their password and signed in.
pub fn enrolled(name: Name, station: Station = "", role: Role = :child) -> TestClient {
  code = as_teacher().send(Server.people.add(name, station, name.lower_ascii(), role))
  anonymous().send(Server.account.choose_password(code, "a-password"))
  signed_in(name.lower_ascii())
}

// Returns a child who has joined and made their first post.
pub fn poster(name: Name) -> TestClient {
  child = enrolled(name)
  _ = post(child, "News from {name}")
  child
}

pub fn id_of(person: TestClient) -> Text { person.send(Server.account.me()).id }

// ## Writing

// Puts a post on the board, and returns its id.
pub fn post(author: TestClient, text: PostText = "Some news.") -> Text {
  author.send(Server.board.share(:home, text))
}

// Sends a reply, and returns its id.
pub fn reply(writer: TestClient, post_id: Str, text: ReplyText = "Good on you!") -> Text {
  writer.send(Server.replies.send(post_id, text))
  copy (writer.send(Server.replies.thread(post_id)).replies.last() else panic("it was saved")).id
}

// Sends a reply with a quote, and returns its id.
pub fn quoting(
  author: TestClient,
  post_id: Str,
  quoted_id: Str,
  text: ReplyText = "Biscuit!",
) -> Text {
  author.send(Server.replies.send(post_id, text, Text(quoted_id)))
  copy (author.send(Server.replies.thread(post_id)).replies.last() else panic("it was saved")).id
}

// Returns the g'day's id.
pub fn greet(writer: TestClient, reader: TestClient, text: ReplyText = "G'day!") -> Text {
  writer.send(Server.gdays.send(id_of(reader), text))
}

// Returns the g'day's id.
pub fn teachers_gday(child: TestClient, text: ReplyText = "G'day!") -> Text {
  as_teacher().send(Server.gdays.send_as_teacher(id_of(child), text))
}

// Returns the answer's id.
pub fn answered(writer: TestClient, letter_id: Str, text: ReplyText = "Thanks!") -> Text {
  writer.send(Server.conversations.answer(letter_id, text))
  latest = writer.send(Server.conversations.mine()).first() else panic("it was saved")
  copy (writer.send(Server.conversations.open(latest.id)).letters.last()
    else panic("it has one")).reply.id
}

// Hides it with this note, or shows it again.
pub fn set_hidden(teacher: TestClient, writing: Writing, is_hidden: Bool, note: Note = "") {
  teacher.send(
    if is_hidden { Server.hiding.hide(writing, note) } else { Server.hiding.show_again(writing) }
  )
}

// ## What someone is shown

// The id of their oldest post. This calls the server, so ask before a race or a secret, and not in
// one.
pub fn first_post(author: TestClient) -> Text {
  page = author.send(Server.board.page(id_of(author), none))
  if page.next is not none { panic("their posts fit on one page") }
  copy (page.posts.last() else panic("they've posted")).id
}

pub fn texts_under(reader: TestClient, post_id: Str) -> List<Text> {
  reader.send(Server.replies.thread(post_id)).replies.map(it => copy it.text)
}

// The quotes that they're sent with a post.
pub fn quotes_under(reader: TestClient, post_id: Str) -> List<Text> {
  replies = reader.send(Server.replies.thread(post_id)).replies
  replies.filter_map(reply => reply.quote.map(it => "{it.writer}: {it.words}"))
}

pub fn texts_in(reader: TestClient, id: Str) -> List<Text> {
  reader.send(Server.conversations.open(id)).letters.map(it => copy it.reply.text)
}

pub fn unread(reader: TestClient) -> Int { reader.send(Server.mailbag.unread_count()) }

// How many replies they have to write before they can post.
pub fn to_write(child: TestClient) -> Int {
  if child.send(Server.turns.mine()) is :write_back(offers) { offers.replies_owed } else { 0 }
}

pub fn offered_names(child: TestClient) -> List<Text> {
  :write_back(offers) = child.send(Server.turns.mine()) else return []
  offers.posts.map(offered => copy offered.author.name)
}

pub fn on_card(child: TestClient) -> Text? { child.send(Server.turns.card())?.classmate.name }

pub fn standing_of(name: Str) -> Standing {
  as_teacher().send(Server.connections.ranking()).first_where(it => it.name == name)
    else panic("they're in the class")
}

// Their replies in and out, as the ranking has them.
pub fn in_and_out(name: Str) -> (Int, Int) {
  standing = standing_of(name)
  (standing.heard, standing.sent)
}

// ## Refusals

// Whether every call gets this status and the very same body, so that the caller can't tell why.
pub fn are_refused_alike<T: Owned>(
  caller: TestClient,
  status: Int,
  tries: [ExportCall<T>],
) -> Bool {
  refusals = tries.map(call => caller.post_call(call))
  refusals.all(it => Int(it.status()) == status and it.body == refusals[0].body)
}

// Whether they're told to write back first. If they aren't, this has posted.
pub fn cannot_post(child: TestClient) -> Bool {
  post(child) fails e and e.message.starts_with("A classmate is waiting")
}

// Whether reporting it is refused just as reporting a reply that doesn't exist is.
pub fn cannot_report(child: TestClient, reply_id: Str) -> Bool {
  are_refused_alike(child, 404, [reply_id, "nothing"].map(id => Server.reports.send(id)))
}

// What they're told when they try to answer the letter, or none if that works.
pub fn answer_refusal(writer: TestClient, letter_id: Str) -> Text? {
  _ = answered(writer, letter_id) catch calls.CallError(e) { return e.message }
  none
}

// Whether they get just what they would for a conversation that doesn't exist.
pub fn seems_missing(reader: TestClient, id: Str) -> Bool {
  are_refused_alike(reader, 404, [id, "nothing"].map(it => Server.conversations.open(it)))
}
