// One post with its replies, and writing back to it.
import calls
import server/backend { Tx, User }
import server/private_rows { Private }
import ./access
import ./account { Face, face_of }
import ./board { ShownPost, show_post }
import ./rows { Reply, ReplyText }
import ./state { State }

// `note` is what the teacher said about hiding it.
pub data ShownReply {
  key id: Text,
  writer: Face,
  sent_at: Moment,
  text: Text,
  is_hidden: Bool,
  note: Text?,
}

pub data Thread { post: ShownPost, replies: List<ShownReply>, is_mine: Bool }

// Returns none if the user may not read it.
pub fn show_reply(db: State, user: User, reply: Reply) -> ShownReply? {
  text = try access.reply_text(db, user, reply.id)
  ShownReply {
    id: reply.id,
    writer: face_of(db, reply.from_id),
    sent_at: reply.sent_at,
    text,
    is_hidden: reply.is_hidden,
    note: access.note(db, user, reply.id),
  }
}

export query thread(user: User, db: State, post_id: Text) -> Thread {
  post = access.post_to_read(db, user, post_id)
  replies = db.replies.all_with_key(it => it.post, post_id).values()
  Thread {
    post: show_post(db, user, post) else fail calls.not_found(),
    replies: replies.filter_map(reply => show_reply(db, user, reply)),
    is_mine: post.author_id == user.id,
  }
}

export mutation send(user: User, edit db: State, edit tx: Tx, post_id: Text, text: ReplyText) {
  post = access.post_to_reply_to(db, user, post_id)
  was_offered = db.turn_of(user.id, tx.now).is_offering(post_id)
  if was_offered { db.picks.remove(user.id) }

  id = tx.new_id()
  reply = Reply {
    id,
    post_id,
    from_id: user.id,
    to_id: post.author_id,
    sent_at: tx.now,
    was_offered,
  }

  db.replies.insert(id, reply)
  db.reply_texts.insert(id, Private(user.id, text))
}
