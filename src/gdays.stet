// A g'day is a letter that needs no post. It's saved as a reply, in a thread of its own.
import calls
import server/backend { Staff, Tx, User }
import server/private_rows { Private }
import ./promises { replies_to_no_post, replies_after_gday, replies_to_go, spare_replies }
import ./rows { Reply, ReplyText, SavedReplyText }
import ./state { State }

// Returns the g'day's id, which is also its conversation's.
export mutation send(
  user: User,
  edit db: State,
  edit tx: Tx,
  to_id: Text,
  text: ReplyText,
) -> Text {
  spec now = (old tx).now
  spec before = (old db).history(now)
  spec had_to_write = (old db).turn_of(user.id, now) is :write_back(_)
  claim succeeds == ((old db).card_of(user.id, now) == to_id)
  claim if succeeds {
    is_saved(db, result, user.id, to_id, text) and not db.picks.has(user.id)
  }

  // It earns just while the child has to write back, and leaves what their card said that it would.
  claim if succeeds {
    spare_replies(db.history(now), user.id)
      == spare_replies(before, user.id) + (if had_to_write { 1 } else { 0 })
  }

  claim if succeeds {
    replies_to_go(db.history(now), user.id) == replies_after_gday(before, user.id)
      and (db.turn_of(user.id, now) is :write_back(_)) == (replies_after_gday(before, user.id) > 0)
  }

  // There's one refusal, since a reason could say who else has written to that classmate.
  if db.card_of(user.id, tx.now) != to_id {
    fail calls.forbidden(
      "You can only say g'day to the classmate on your card. Any that you've sent are in your mailbag."
    )
  }

  id = save(edit db, edit tx, user.id, to_id, text)
  db.picks.remove(user.id)
  proof if (old db).history(now) returns one and db.history(now) returns two {
    replies_to_no_post(one, two, user.id)
  }

  id
}

export mutation send_as_teacher(
  _: Staff,
  edit db: State,
  edit tx: Tx,
  to_id: Text,
  text: ReplyText,
) -> Text {
  claim succeeds == (old db).is_child_in_class(to_id)
  claim if succeeds { is_saved(db, result, tx.user_id, to_id, text) }

  if db.people.get(to_id) is not some(person) or person.role is not :child or person.has_left {
    fail calls.forbidden("You can only say g'day to a child who is in the class now.")
  }

  save(edit db, edit tx, tx.user_id, to_id, text)
}

fn save(edit db: State, edit tx: Tx, from_id: Str, to_id: Str, text: ReplyText) -> Text {
  was_offered = db.turn_of(from_id, tx.now) is :write_back(_)
  id = tx.new_id()
  db.replies.insert(id, Reply {
    id,
    kind: :gday,
    thread_id: id,
    from_id,
    to_id,
    sent_at: tx.now,
    was_offered,
  })

  db.reply_texts.insert(id, Private(from_id, text))
  id
}

spec fn is_saved(db: State, id: Str, from_id: Str, to_id: Str, text: ReplyText) -> Bool {
  db.replies.row(id) is some(saved)
    and saved.kind is :gday
    and saved.to_id == to_id
    and db.reply_texts.row(id) == Private<SavedReplyText>(from_id, text)
}
