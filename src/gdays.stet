// A g'day is a letter that needs no post. It's saved as a reply, in a thread of its own.
import calls
import server/backend { Staff, Tx }
import server/private_rows { Private }
import ./rows { Reply, ReplyText }
import ./state { State }

// Returns the g'day's id, which is also its conversation's.
export mutation send_as_teacher(
  teacher: Staff,
  edit db: State,
  edit tx: Tx,
  to_id: Text,
  text: ReplyText,
) -> Text {
  if db.people.get(to_id) is not some(person) or person.role is not :child or person.has_left {
    fail calls.forbidden("You can only say g'day to a child who is in the class now.")
  }

  id = tx.new_id()
  db.replies.insert(id, Reply {
    id,
    kind: :gday,
    thread_id: id,
    from_id: teacher.id,
    to_id,
    sent_at: tx.now,
  })

  db.reply_texts.insert(id, Private(teacher.id, text))
  id
}
