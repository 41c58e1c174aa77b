// Who may see what. Queries and mutations get what people wrote from these functions, and main.stet
// claims that there's no other way to it. Whatever is only for teachers takes a `Staff` instead.
import calls
import unicode
import server/backend { Staff, User }
import server/private_rows
import server/private_rows { Private }
import ../share/quote { Quote }
import ./invariants { is_valid }
import ./roles
import ./rows { News, Note, Post, Reply, Report, SavedReplyText }
import ./state { State }

fn is_writer_or_teacher(user: User, writer_id: Str) -> Bool {
  claim result == (user.id == writer_id or user.role >= roles.Role.teacher.rank())

  user.id == writer_id or roles.is_teacher(user.role)
}

// The claims below use these definitions, which are kept apart from the code that decides.
pub spec fn may_read_post(db: State, user: User, id: Str) -> Bool {
  db.posts.row(id) is some(post)
    and (not post.is_hidden or is_writer_or_teacher(user, post.author_id))
}

// A reply is a letter to the post's author. The class reads only what an author adds under their
// own post, and the replies under a teacher's, unless the reply or its post is hidden. A letter
// that has no post is for the one who got it.
pub spec fn may_read_reply(db: State, user: User, id: Str) -> Bool {
  db.replies.row(id) is some(reply)
    and (is_writer_or_teacher(user, reply.from_id)
      or (not reply.is_hidden and reply.kind is not :to_post and user.id == reply.to_id)
      or (not reply.is_hidden
        and reply.kind is :to_post
        and may_read_post(db, user, reply.thread_id)
        and db.posts.row(reply.thread_id) is some(post)
        and (user.id == post.author_id
          or reply.from_id == post.author_id
          or db.people.row(post.author_id)?.role == :teacher)))
}

// A hidden answer uses up the once too.
pub spec fn may_answer(db: State, user: User, id: Str) -> Bool {
  db.replies.row(id) is some(letter)
    and letter.kind is not :to_post
    and letter.to_id == user.id
    and not letter.is_hidden
    and db.people.row(letter.from_id)?.has_left == false
    and (every other: Text { db.replies.row(other)?.kind != :answer(id) })
}

pub spec fn may_quote(db: State, user: User, post_id: Str, id: Str) -> Bool {
  db.posts.row(post_id)?.author_id == user.id
    and db.replies.row(id) is some(reply)
    and reply.kind is :to_post
    and reply.thread_id == post_id
    and reply.from_id != user.id
    and may_read_reply(db, user, id)
}

// A quote is only for those who may read the quoted reply. It has the name that its writer has now,
// and its own first 200 characters, less any part of a letter that goes on past them.
pub spec fn is_right_quote(db: State, user: User, quoted_id: Text?, shown: Quote?) -> Bool {
  if quoted_id is not some(id) or not may_read_reply(db, user, id) { return shown is none }
  text = inside(db.reply_texts.row(id)) else return shown is none
  shown is some(quote)
    and db.replies.row(id) is some(quoted)
    and db.people.row(quoted.from_id)?.name == quote.writer
    and quote.is_hidden == quoted.is_hidden
    and (if text.char_count() <= 200 {
      quote.words == text
    } else {
      quote.words == "{text[..unicode.grapheme_start(text, text.first_chars(200).size)]}…"
    })
}

// The words in a private row, if there's one.
spec fn inside<T: Copy>(row: Private<T>?) -> T? {
  stored = try row
  stored.read(private_rows.read_as(stored.owner))
}

// The server has already turned away anyone else, but a proof about a query can't see that.
pub fn check_teacher(staff: Staff) {
  if not roles.is_teacher(staff.role) { fail calls.forbidden("That's only for teachers.") }
}

fn may_open(user: User, found: Post) -> Bool {
  not found.is_hidden or is_writer_or_teacher(user, found.author_id)
}

// A hidden post gets the same refusal as one that never existed.
pub fn post_to_read(db: State, user: User, id: Str) -> Post {
  claim succeeds == may_read_post(db, user, id)
  claim if succeeds { db.posts.row(id) == result }

  if db.posts.get(id) is some(found) and may_open(user, found) { return found }
  fail calls.not_found("That post isn't on the board.")
}

pub fn post_to_reply_to(db: State, user: User, id: Str) -> Post {
  found = post_to_read(db, user, id)
  if found.is_hidden {
    fail calls.forbidden("This post is hidden, so nobody can reply to it.")
  }

  found
}

pub fn news(db: State, user: User, post_id: Str) -> News? {
  claim result == if may_read_post(db, user, post_id) { inside(db.news.row(post_id)) } else { none }

  if not may_open(user, try db.posts.get(post_id)) { return none }
  stored = try db.news.get(post_id)
  stored.read(private_rows.read_as(stored.owner))
}

pub fn reply_text(db: State, user: User, reply_id: Str) -> SavedReplyText? {
  claim result
    == if may_read_reply(db, user, reply_id) { inside(db.reply_texts.row(reply_id)) } else { none }

  reply = try db.replies.get(reply_id)
  if not is_writer_or_teacher(user, reply.from_id) and not is_shown_to(db, user, reply) {
    return none
  }

  stored = try db.reply_texts.get(reply_id)
  stored.read(private_rows.read_as(stored.owner))
}

fn is_shown_to(db: State, user: User, reply: Reply) -> Bool {
  if reply.kind is not :to_post { return not reply.is_hidden and user.id == reply.to_id }
  post = db.posts.get(reply.thread_id) else return false
  if reply.is_hidden or not may_open(user, post) { return false }
  is_for_class = reply.from_id == post.author_id or db.people.get(post.author_id)?.role == :teacher
  is_for_class or user.id == post.author_id
}

// There's one refusal, or it could tell a child that a reply which they can't read exists.
pub fn check_quote(db: State, user: User, post_id: Str, id: Str) {
  is_allowed = db.posts.get(post_id)?.author_id == user.id
    and db.replies.get(id) is some(reply)
    and reply.kind is :to_post
    and reply.thread_id == post_id
    and reply.from_id != user.id
    and reply_text(db, user, id) is not none
  if not is_allowed {
    fail calls.forbidden(
      "That reply can't be quoted. Take the quote off, and send your words again."
    )
  }
}

// A letter that they can't read gets the same refusal as one that never existed.
pub fn letter_to_answer(db: State, user: User, id: Str) -> Reply {
  claim if is_valid(db) { succeeds == may_answer(db, user, id) }

  if db.replies.get(id) is not some(letter)
      or letter.kind is :to_post
      or reply_text(db, user, id) is none {
    fail calls.not_found("That letter isn't here.")
  }

  // This comes first, or the letter's writer could tell that it has a hidden answer.
  if letter.to_id != user.id {
    fail calls.forbidden("Only the one who got this letter can answer it.")
  }

  if letter.is_hidden {
    fail calls.forbidden("This letter is hidden, so it can't be answered.")
  }

  if db.replies.count_by(it => it.answered, id) > 0 {
    fail calls.forbidden("You've already answered this letter.")
  }

  if db.people.get(letter.from_id)?.has_left != false {
    fail calls.forbidden("The one who wrote this has left the class, so it can't be answered.")
  }

  letter
}

pub fn can_answer(db: State, user: User, id: Str) -> Bool {
  _ = letter_to_answer(db, user, id) catch _ { return false }
  true
}

// What the teacher said to the writer of a hidden post or reply.
pub fn note(db: State, user: User, id: Str) -> Note? {
  spec may_read = db.notes.row(id) is some(saved) and is_writer_or_teacher(user, saved.owner)
  claim result == if may_read { inside(db.notes.row(id)) } else { none }

  stored = try db.notes.get(id)
  if not is_writer_or_teacher(user, stored.owner) { return none }
  stored.read(private_rows.read_as(stored.owner))
}

pub fn report(user: User, stored: Private<Report>) -> Report? {
  claim result == if is_writer_or_teacher(user, stored.owner) { inside(some(stored)) } else { none }

  if not is_writer_or_teacher(user, stored.owner) { return none }
  stored.read(private_rows.read_as(stored.owner))
}

// A teacher leaves a report of their own words to another teacher, if the class has one.
pub fn may_close_reports(db: State, teacher_id: Str, reply_id: Str) -> Bool {
  db.replies.get(reply_id)?.from_id != teacher_id
    or not db.people.all()
      .values()
      .any(other => other.id != teacher_id and other.role is :teacher and not other.has_left)
}
