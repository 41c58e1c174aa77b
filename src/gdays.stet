// A g'day is a letter that needs no post. It's saved as a reply, in a thread of its own.
import calls
import server/backend { Staff, Tx, User }
import server/private_rows { Private }
import ./rows { Reply, ReplyText }
import ./state { State }

// Returns the g'day's id, which is also its conversation's.
export mutation send(
  user: User,
  edit db: State,
  edit tx: Tx,
  to_id: Text,
  text: ReplyText,
) -> Text {
  // There's one refusal, since a reason could say who else has written to that classmate.
  if db.card_of(user.id, tx.now) != to_id {
    fail calls.forbidden(
      "You can only say g'day to the classmate on your card. Any that you've sent are in your mailbag."
    )
  }

  was_offered = db.turn_of(user.id, tx.now) is :write_back(_)
  db.picks.remove(user.id)
  save(edit db, edit tx, user.id, to_id, text, was_offered)
}

export mutation send_as_teacher(
  teacher: Staff,
  edit db: State,
  edit tx: Tx,
  to_id: Text,
  text: ReplyText,
) -> Text {
  if db.people.get(to_id) is not some(person) or person.role is not :child or person.has_left {
    fail calls.forbidden("You can only say g'day to a child who is in the class now.")
  }

  save(edit db, edit tx, teacher.id, to_id, text, false)
}

fn save(
  edit db: State,
  edit tx: Tx,
  from_id: Str,
  to_id: Str,
  text: ReplyText,
  was_offered: Bool,
) -> Text {
  id = tx.new_id()
  db.replies.insert(id, Reply {
    id,
    kind: :gday,
    thread_id: id,
    from_id,
    to_id,
    sent_at: tx.now,
    was_offered,
  })

  db.reply_texts.insert(id, Private(from_id, text))
  id
}
