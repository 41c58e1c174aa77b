// One post with its replies, and writing back to it.
import calls
import server/backend { Tx, User }
import server/private_rows { Private }
import ../share/quote { Quote }
import ./access
import ./account { Face, face_of }
import ./board { ShownPost, show_post }
import ./invariants { is_valid }
import ./promises { replies_to_one_post, count_the_same, replies_to_go, spare_replies }
import ./rows { Reply, ReplyText, SavedReplyText }
import ./state { State }

// `note` is what the teacher said about hiding it.
pub data ShownReply {
  key id: Text,
  writer: Face,
  sent_at: Moment,
  quote: Quote?,
  text: Text,
  is_hidden: Bool,
  note: Text?,
}

pub data Thread { post: ShownPost, replies: List<ShownReply>, is_mine: Bool }

// Returns none if the user may not read it.
pub fn show_reply(db: State, user: User, reply: Reply) -> ShownReply? {
  claim if result is some(shown) {
    shown.id == reply.id and access.is_right_quote(db, user, reply.quoted_id, shown.quote)
  }

  text = try access.reply_text(db, user, reply.id)
  ShownReply {
    id: reply.id,
    writer: face_of(db, reply.from_id),
    sent_at: reply.sent_at,
    quote: quote_in(db, user, reply),
    text,
    is_hidden: reply.is_hidden,
    note: access.note(db, user, reply.id),
  }
}

// The class reads what an author adds, but the reply that it quotes may be private or hidden.
// Whoever can't read that gets no sign of a quote.
fn quote_in(db: State, user: User, reply: Reply) -> Quote? {
  id = try reply.quoted_id
  (quoted, text) = (try db.replies.get(id), try access.reply_text(db, user, id))
  Quote(face_of(db, quoted.from_id).name, text, quoted.is_hidden)
}

export query thread(user: User, db: State, post_id: Text) -> Thread {
  claim if succeeds {
    every shown in result.replies { access.may_read_reply(db, user, shown.id) }
  }

  claim if succeeds and is_valid(db) {
    every shown in result.replies {
      access.is_right_quote(db, user, db.replies.row(shown.id)?.quoted_id, shown.quote)
    }
  }

  post = access.post_to_read(db, user, post_id)
  replies = db.replies.all_with_key(it => it.thread, post_id).values()
  Thread {
    post: show_post(db, user, post) else fail calls.not_found(),
    replies: replies.filter_map(reply => show_reply(db, user, reply)),
    is_mine: post.author_id == user.id,
  }
}

export mutation send(
  user: User,
  edit db: State,
  edit tx: Tx,
  post_id: Text,
  text: ReplyText,
  quoted_id: Text? = none,
) {
  spec is_open = old db.posts.row(post_id)?.is_hidden == false
  claim if quoted_id is none { succeeds == is_open }
  claim if quoted_id is some(quoted) and is_valid(old db) {
    succeeds == (is_open and access.may_quote(old db, user, post_id, quoted))
  }

  claim if succeeds {
    any id: Text {
      not (old db).replies.has(id)
        and db.replies.row(id) is some(saved)
        and saved.kind is :to_post
        and saved.thread_id == post_id
        and saved.quoted_id == quoted_id
        and db.reply_texts.row(id) == Private<SavedReplyText>(user.id, text)
    }
  }

  // A reply to an offered post is always accepted, and leaves the child one fewer to write. After
  // the last one, they may post.
  spec now = (old tx).now
  spec before = (old db).history(now)
  spec is_wanted =
    is_valid(old db) and quoted_id is none and (old db).turn_of(user.id, now).is_offering(post_id)
  claim if is_wanted { succeeds }
  claim if is_wanted {
    spare_replies(db.history(now), user.id) == spare_replies(before, user.id) + 1
  }

  claim if is_wanted {
    replies_to_go(db.history(now), user.id) == replies_to_go(before, user.id) - 1
  }

  claim if is_wanted and replies_to_go(before, user.id) == 1 {
    db.turn_of(user.id, now) is not :write_back(_)
  }

  // A quote earns nothing, and changes nothing that anyone's turn, offers or card go by.
  claim if succeeds and quoted_id is not none and is_valid(old db) {
    identical(db.picks, (old db).picks) and count_the_same(before, db.history(now))
  }

  post = access.post_to_reply_to(db, user, post_id)
  if quoted_id is some(quoted) { access.check_quote(db, user, post_id, quoted) }
  was_offered = db.turn_of(user.id, tx.now).is_offering(post_id)
  if was_offered { db.picks.remove(user.id) }

  id = tx.new_id()
  reply = Reply {
    id,
    thread_id: post_id,
    from_id: user.id,
    to_id: post.author_id,
    sent_at: tx.now,
    was_offered,
    quoted_id,
  }

  spec sent = reply
  db.replies.insert(id, reply)
  db.reply_texts.insert(id, Private(user.id, text))
  proof if is_wanted { replies_to_one_post(before, db.history(now), sent) }
}
