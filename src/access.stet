// Who may see what. Queries and mutations get what people wrote from these functions, and main.stet
// claims that there's no other way to it. Whatever is only for teachers takes a `Staff` instead.
import calls
import server/backend { User }
import server/private_rows
import server/private_rows { Private }
import ./roles
import ./rows { News, Note, Post, ReplyText, Report }
import ./state { State }

fn is_writer_or_teacher(user: User, writer_id: Str) -> Bool {
  claim result == (user.id == writer_id or user.role >= roles.Role.teacher.rank())

  user.id == writer_id or roles.is_teacher(user.role)
}

fn may_open(user: User, found: Post) -> Bool {
  not found.is_hidden or is_writer_or_teacher(user, found.author_id)
}

// A hidden post gets the same refusal as one that never existed.
pub fn post_to_read(db: State, user: User, id: Str) -> Post {
  if db.posts.get(id) is some(found) and may_open(user, found) { return found }
  fail calls.not_found("That post isn't on the board.")
}

pub fn post_to_reply_to(db: State, user: User, id: Str) -> Post {
  found = post_to_read(db, user, id)
  if found.is_hidden {
    fail calls.forbidden("This post is hidden, so nobody can reply to it.")
  }

  found
}

pub fn news(db: State, user: User, post_id: Str) -> News? {
  claim if result is not none {
    db.posts.row(post_id) is some(saved)
      and (not saved.is_hidden or is_writer_or_teacher(user, saved.author_id))
  }

  if not may_open(user, try db.posts.get(post_id)) { return none }
  stored = try db.news.get(post_id)
  stored.read(private_rows.read_as(stored.owner))
}

// The class can read a reply unless it's hidden, or its post is.
pub fn reply_text(db: State, user: User, reply_id: Str) -> ReplyText? {
  claim if result is not none {
    db.replies.row(reply_id) is some(saved)
      and (not saved.is_hidden or is_writer_or_teacher(user, saved.from_id))
  }

  reply = try db.replies.get(reply_id)
  is_on_show = not reply.is_hidden and may_open(user, try db.posts.get(reply.post_id))
  if not is_on_show and not is_writer_or_teacher(user, reply.from_id) { return none }
  stored = try db.reply_texts.get(reply_id)
  stored.read(private_rows.read_as(stored.owner))
}

// What the teacher said to the writer of a hidden post or reply.
pub fn note(db: State, user: User, id: Str) -> Note? {
  claim if result is not none {
    db.notes.row(id) is some(saved) and is_writer_or_teacher(user, saved.owner)
  }

  stored = try db.notes.get(id)
  if not is_writer_or_teacher(user, stored.owner) { return none }
  stored.read(private_rows.read_as(stored.owner))
}

pub fn report(user: User, stored: Private<Report>) -> Report? {
  claim if result is not none { is_writer_or_teacher(user, stored.owner) }

  if not is_writer_or_teacher(user, stored.owner) { return none }
  stored.read(private_rows.read_as(stored.owner))
}
