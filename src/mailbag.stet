// A person's mailbag has what's been written to them, wherever it is on the board.
import server/backend { User }
import ./access
import ./account { face_of }
import ./replies { ShownReply, show_reply }
import ./rows { Reply }
import ./state { State }

// A reply, with enough of its post to say what it's about.
pub data Letter {
  reply: ShownReply,
  post_id: Text,
  post_author: Text,
  is_my_post: Bool,
  excerpt: Text,
}

// The letters up to the id `read_through` have been seen. `hidden` are the person's own replies
// that a teacher has hidden.
pub data Mailbag { letters: List<Letter>, read_through: Text, hidden: List<Letter> }

const most_letters = 50
const most_hidden = 3

pub fn show_letter(db: State, user: User, reply: Reply) -> Letter? {
  shown = try show_reply(db, user, reply)
  Letter {
    reply: shown,
    post_id: reply.post_id,
    post_author: face_of(db, reply.to_id).name,
    is_my_post: reply.to_id == user.id,
    excerpt: excerpt(access.news(db, user, reply.post_id)?.text else ""),
  }
}

// The start of a text, which ends at a whole word if it can.
fn excerpt(text: Str) -> Text {
  start = text.first_bytes(64)
  if start.size == text.size { Text(text) } else { "{start.cut_last(' ').0}…" }
}

// Gives the newest first.
export query open(user: User, db: State) -> Mailbag {
  (received, read_through) = (received_by(db, user), read_mark(db, user))
  unread = received.count(reply => reply.id > read_through)
  hidden = sent_by(db, user).filter(reply => reply.is_hidden)
  Mailbag {
    letters: newest_letters(db, user, received, max(unread, most_letters)),
    read_through,
    hidden: newest_letters(db, user, hidden, most_hidden),
  }
}

export query unread_count(user: User, db: State) -> Int {
  read_through = read_mark(db, user)
  received_by(db, user).count(reply => reply.id > read_through)
}

// This takes the newest letter that was on their screen, so one that has just come stays unread. A
// reply that they may not read is treated like one that doesn't exist.
export mutation mark_read(user: User, edit db: State, reply_id: Text) {
  if access.reply_text(db, user, reply_id) is not none and reply_id > read_mark(db, user) {
    db.read_marks.put(user.id, reply_id)
  }
}

fn read_mark(db: State, user: User) -> Text { db.read_marks.get(user.id) else "" }

fn sent_by(db: State, user: User) -> List<Reply> {
  db.replies.all_with_key(it => it.writer, user.id).values()
}

// The replies to the user's posts, and what an author has added to a post since the user replied to
// it, oldest first.
fn received_by(db: State, user: User) -> List<Reply> {
  var received = db.replies.all_with_key(it => it.reader, user.id).values(), joined = Set<Text>()
  for sent in sent_by(db, user) {
    if sent.is_hidden or sent.to_id == user.id or joined.has(sent.post_id) { continue }
    joined.add(sent.post_id)
    later = db.replies.all_with_key(it => it.post, sent.post_id).after(sent.id).values()
    received.append(later.filter(reply => reply.from_id == sent.to_id))
  }

  received.retain(reply => {
    reply.from_id != user.id
      and not reply.is_hidden
      and access.reply_text(db, user, reply.id) is not none
  })

  received.sorted_by(reply => reply.id[..])
}

fn newest_letters(db: State, user: User, replies: [Reply], most: Int) -> List<Letter> {
  newest = replies[max(0, replies.size - most)..].reversed()
  newest.filter_map(reply => show_letter(db, user, reply))
}
