// A person's mailbag has what's been written to them, wherever it is on the board.
import server/backend { User }
import ./access
import ./account { face_of }
import ./replies { ShownReply, show_reply }
import ./rows { Reply }
import ./state { State }

// A reply, with enough of its post to say what it's about.
pub data Letter {
  reply: ShownReply,
  post_id: Text,
  post_author: Text,
  is_my_post: Bool,
  excerpt: Text,
}

// The letters up to the id `read_through` have been seen. `hidden` are the person's own replies
// that a teacher has hidden. `next` is what to pass as `before` for the following page, if there is
// one.
pub data Mailbag { letters: List<Letter>, next: Text?, read_through: Text, hidden: List<Letter> }

const page_size = 50

pub fn show_letter(db: State, user: User, reply: Reply) -> Letter? {
  shown = try show_reply(db, user, reply)
  Letter {
    reply: shown,
    post_id: reply.post_id,
    post_author: face_of(db, reply.to_id).name,
    is_my_post: reply.to_id == user.id,
    excerpt: excerpt(access.news(db, user, reply.post_id)?.text else ""),
  }
}

// The start of a text, which ends at a whole word if it can.
fn excerpt(text: Str) -> Text {
  start = text.first_bytes(64)
  if start.size == text.size { Text(text) } else { "{start.cut_last(' ').0}…" }
}

// Gives the newest first.
export query open(user: User, db: State, before: Text? = none) -> Mailbag {
  received = received_by(db, user).filter(reply => before is not some(id) or reply.id < id)
  page = received[max(0, received.size - page_size)..]
  Mailbag {
    letters: newest_first(db, user, page),
    next: if page.size < received.size { page.first()?.id } else { none },
    read_through: read_mark(db, user),
    hidden: newest_first(db, user, sent_by(db, user).filter(reply => reply.is_hidden)),
  }
}

export query unread_count(user: User, db: State) -> Int {
  read_through = read_mark(db, user)
  received_by(db, user).count(reply => reply.id > read_through)
}

// This takes the newest letter that was on their screen, so one that has just come stays unread. A
// reply that they may not read is treated like one that doesn't exist.
export mutation mark_read(user: User, edit db: State, reply_id: Text) {
  if access.reply_text(db, user, reply_id) is not none and reply_id > read_mark(db, user) {
    db.read_marks.put(user.id, reply_id)
  }
}

fn read_mark(db: State, user: User) -> Text { db.read_marks.get(user.id) else "" }

fn sent_by(db: State, user: User) -> List<Reply> {
  db.replies.all_with_key(it => it.writer, user.id).values()
}

// The replies to the user's posts, and what an author has added to a post since the user replied to
// it, oldest first.
fn received_by(db: State, user: User) -> List<Reply> {
  var received = db.replies.all_with_key(it => it.reader, user.id).values(), joined = Set<Text>()
  for sent in sent_by(db, user) {
    if sent.is_hidden or sent.to_id == user.id or joined.has(sent.post_id) { continue }
    joined.add(sent.post_id)
    later = db.replies.all_with_key(it => it.post, sent.post_id).after(sent.id).values()
    received.append(later.filter(reply => reply.from_id == sent.to_id))
  }

  received.retain(reply => {
    reply.from_id != user.id
      and not reply.is_hidden
      and access.reply_text(db, user, reply.id) is not none
  })

  received.sorted_by(reply => reply.id[..])
}

fn newest_first(db: State, user: User, replies: [Reply]) -> List<Letter> {
  replies.reversed().filter_map(reply => show_letter(db, user, reply))
}
