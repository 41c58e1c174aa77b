// A teacher hides a post or a reply, or shows it again. What's been written never changes, so an id
// is enough to say what they saw.
import calls
import server/backend { Staff, Tx, User }
import server/private_rows { Private }
import ../share/text_limits { has_words }
import ./access
import ./reports
import ./rows { Note, Post, Reply }
import ./state { State }

pub type Writing = post(Text) | reply(Text)

export mutation hide(staff: Staff, edit db: State, edit tx: Tx, writing: Writing, note: Note) {
  writer_id = set_hidden(edit db, writing, true)
  if access.may_close_reports(db, tx.user_id, id_of(writing)) {
    reports.close(edit db, User.of_staff(staff), id_of(writing))
  }

  // If two teachers hide it at once, one who says nothing doesn't erase the other's note.
  if has_words(note) { db.notes.put(id_of(writing), Private(writer_id, note)) }
}

export mutation show_again(_: Staff, edit db: State, edit tx: Tx, writing: Writing) {
  // If another teacher has just shown it, it doesn't arrive in anyone's mailbag a second time.
  if is_hidden_now(db, writing) { db.shown_again.put(id_of(writing), tx.new_id()) }
  _ = set_hidden(edit db, writing, false)
  db.notes.remove(id_of(writing))
}

fn id_of(writing: Writing) -> Text {
  match writing {
    :post(id) | :reply(id) => id
  }
}

fn is_hidden_now(db: State, writing: Writing) -> Bool {
  match writing {
    :post(id) => db.posts.get(id)?.is_hidden == true
    :reply(id) => db.replies.get(id)?.is_hidden == true
  }
}

// Returns its writer's id.
fn set_hidden(edit db: State, writing: Writing, is_hidden: Bool) -> Text {
  match writing {
    :post(id) => {
      post = db.posts.get(id) else fail calls.not_found("That post doesn't exist.")
      db.posts.put(id, Post { ..post, is_hidden })
      post.author_id
    }
    :reply(id) => {
      reply = db.replies.get(id) else fail calls.not_found("That reply doesn't exist.")
      db.replies.put(id, Reply { ..reply, is_hidden })
      reply.from_id
    }
  }
}
