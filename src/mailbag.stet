// A person's mailbag has what's been written to them, wherever it is on the board.
import server/backend { User }
import ./access
import ./letters { Letter, show_letter }
import ./rows { Reply }
import ./state { State }

// The letters up to the arrival `read_through` have been seen. `hidden` are the person's own
// replies that a teacher has hidden. `next` is what to pass as `before` for the following page, if
// there is one.
pub data Mailbag { letters: List<Letter>, next: Text?, read_through: Text, hidden: List<Letter> }

// `arrival` is explained at the end of this file.
data Delivery { reply: Reply, arrival: Text }

const page_size = 50

// Gives the latest to arrive first.
export query open(user: User, db: State, before: Text? = none) -> Mailbag {
  received = received_by(db, user).filter(it => before is not some(last) or it.arrival < last)
  page = received[max(0, received.size - page_size)..]
  hidden = sent_by(db, user).filter(reply => reply.is_hidden)
  Mailbag {
    letters: page.reversed().filter_map(it => show_letter(db, user, it.reply, it.arrival)),
    next: if page.size < received.size { page.first()?.arrival } else { none },
    read_through: read_mark(db, user),
    hidden: hidden.reversed().filter_map(reply => show_letter(db, user, reply)),
  }
}

export query unread_count(user: User, db: State) -> Int {
  read_through = read_mark(db, user)
  received_by(db, user).count(it => it.arrival > read_through)
}

// This takes the newest letter that was on their screen, so one that has just come stays unread,
// even if it's that same reply, shown again. A letter's arrival is its id unless it has come back.
// A reply that isn't in their mailbag is treated like one that doesn't exist.
export mutation mark_read(user: User, edit db: State, reply_id: Text, arrival: Text? = none) {
  (received, mark) = (received_by(db, user), arrival else reply_id)
  is_current = received.any(it => it.reply.id == reply_id and it.arrival == mark)
  if not is_current or mark <= read_mark(db, user) { return }

  db.read_marks.put(user.id, mark)

  // An addition that has been read keeps this arrival, if it leaves the mailbag and comes back.
  for it in received {
    key = (copy user.id, copy it.reply.id)
    if it.reply.to_id != user.id
        and it.arrival <= mark
        and db.read_additions.get(key) != it.arrival {
      db.read_additions.put(key, it.arrival)
    }
  }
}

fn read_mark(db: State, user: User) -> Text { db.read_marks.get(user.id) else "" }

fn sent_by(db: State, user: User) -> List<Reply> {
  db.replies.all_with_key(it => it.writer, user.id).values()
}

// The letters to the user, and an author's additions to a post since the user replied to it, in the
// order that they arrived.
fn received_by(db: State, user: User) -> List<Delivery> {
  replies = db.replies.all_with_key(it => it.reader, user.id).values()
  var received = replies.map(reply => Delivery { arrival: last_shown(db, reply.id), reply })
  var joined = Set<Text>()
  for sent in sent_by(db, user) {
    if sent.kind is not :to_post { continue }
    if sent.is_hidden or sent.to_id == user.id or joined.has(sent.thread_id) { continue }
    joined.add(sent.thread_id)
    later = db.replies.all_with_key(it => it.thread, sent.thread_id).after(sent.id).values()
    for reply in later.filter(reply => reply.from_id == sent.to_id) {
      received.push(Delivery { arrival: addition_arrival(db, sent, reply.id), reply })
    }
  }

  received.retain(it => {
    it.reply.from_id != user.id
      and not it.reply.is_hidden
      and access.reply_text(db, user, it.reply.id) is not none
  })

  received.sorted_by(it => it.arrival[..])
}

// ## Arrivals
// A letter's arrival is a text that sorts by when it last came to the mailbag. That's the mailbag's
// order, its read mark and the cursor for its pages, so no two letters in it share one. It's
// usually one id, since ids sort oldest first, and otherwise what `brought_back_by` makes.

// An id from when a post or a reply was written, or from when it was last shown again.
fn last_shown(db: State, id: Str) -> Text { db.shown_again.get(id) else Text(id) }

// An addition that follows `sent` is also out of the mailbag while that or the post is hidden. It
// comes back with them as a new letter, unless it had been read.
fn addition_arrival(db: State, sent: Reply, addition_id: Str) -> Text {
  shown = last_shown(db, addition_id)
  if db.read_additions.get((sent.from_id, addition_id)) is some(read) and read >= shown {
    return read
  }

  back = max(last_shown(db, sent.id), last_shown(db, sent.thread_id))
  if back > shown { brought_back_by(back, addition_id) } else { shown }
}

// One showing can bring back several additions, so each puts its own id after that showing's. Ids
// all have 32 digits, so the first decides against any other arrival, and the second only keeps
// those additions in the order that they were written.
fn brought_back_by(showing_id: Str, addition_id: Str) -> Text { "{showing_id}{addition_id}" }
