// A g'day and its answers, which only the two who write them and the teachers read.
import calls
import server/backend { Tx, User }
import server/private_rows { Private }
import ./access
import ./account { Face, face_of }
import ./invariants { is_valid }
import ./letters { excerpt, Letter, show_letter }
import ./rows { Reply, ReplyText, SavedReplyText }
import ./state { State }

// `starter` said g'day to `greeted`. The letters are oldest first.
pub data Conversation { starter: Face, greeted: Face, letters: List<Letter> }

// The excerpt and the time are those of the latest letter that the user can read.
pub data Summary { key id: Text, other: Face, excerpt: Text, sent_at: Moment }

// A conversation with no letter that the user can read is treated like one that doesn't exist.
export query open(user: User, db: State, id: Text) -> Conversation {
  claim if succeeds {
    every letter in result.letters { access.may_read_reply(db, user, letter.reply.id) }
  }

  rows = db.replies.all_with_key(it => it.thread, id).values()
  letters = rows.filter_map(reply => show_letter(db, user, reply))
  if db.replies.get(id) is not some(gday) or gday.kind is not :gday or letters.is_empty() {
    fail calls.not_found("That letter isn't here.")
  }

  Conversation { starter: face_of(db, gday.from_id), greeted: face_of(db, gday.to_id), letters }
}

// The user's own conversations, with the latest first.
export query mine(user: User, db: State) -> List<Summary> {
  sent = db.replies.all_with_key(it => it.writer, user.id).values()
  received = db.replies.all_with_key(it => it.reader, user.id).values()
  letters = (sent + received).filter(reply => reply.kind is not :to_post)
  var found = Map<Text, Summary>()
  for letter in reverse letters.sorted_by(letter => letter.id[..]) {
    if found.has(letter.thread_id) { continue }
    found[letter.thread_id] = summary(db, user, letter) else continue
  }

  found.values()
}

// Returns none if the user may not read the letter.
fn summary(db: State, user: User, letter: Reply) -> Summary? {
  text = try access.reply_text(db, user, letter.id)
  Summary {
    id: letter.thread_id,
    other: face_of(db, if letter.from_id == user.id { letter.to_id } else { letter.from_id }),
    excerpt: excerpt(text),
    sent_at: letter.sent_at,
  }
}

export mutation answer(user: User, edit db: State, edit tx: Tx, letter_id: Text, text: ReplyText) {
  claim if is_valid(old db) { succeeds == access.may_answer(old db, user, letter_id) }
  claim if succeeds {
    any id: Text {
      not (old db).replies.has(id)
        and db.replies.row(id)?.kind == :answer(letter_id)
        and db.reply_texts.row(id) == Private<SavedReplyText>(user.id, text)
    }
  }

  letter = access.letter_to_answer(db, user, letter_id)
  id = tx.new_id()
  db.replies.insert(id, Reply {
    id,
    kind: :answer(letter_id),
    thread_id: letter.thread_id,
    from_id: user.id,
    to_id: letter.from_id,
    sent_at: tx.now,
  })

  db.reply_texts.insert(id, Private(user.id, text))
}
