// How the tables agree with one another. `State.invariants` checks these after every change, and on
// all the saved rows when a new release starts, so a proof may rely on `is_valid`.
import ./state { State }

pub spec fn is_valid(db: State) -> Bool {
  has_own_ids(db) and has_all_words(db) and has_rightful_notes(db)
}

spec fn has_own_ids(db: State) -> Bool {
  every id: Text {
    (if db.people.row(id) is some(person) { person.id == id })
      and (if db.posts.row(id) is some(post) { post.id == id })
      and (if db.replies.row(id) is some(reply) { reply.id == id })
  }
}

spec fn has_all_words(db: State) -> Bool {
  every id: Text {
    (if db.posts.row(id) is some(post) { db.news.row(id)?.owner == post.author_id })
      and (if db.replies.row(id) is some(reply) { db.reply_texts.row(id)?.owner == reply.from_id })
  }
}

spec fn has_rightful_notes(db: State) -> Bool {
  every id: Text {
    if db.notes.row(id) is some(note) {
      (db.posts.row(id) is some(post) and post.is_hidden and post.author_id == note.owner)
        or (db.replies.row(id) is some(reply) and reply.is_hidden and reply.from_id == note.owner)
    }
  }
}

pub proof fn a_new_class_is_valid() { claim is_valid(State {}) }

// ## The same, as checks of the rows that changed. They're inline so that a proof can follow them.

pub inline fn rows_are_under_their_ids(before: State, after: State) -> Bool {
  State { people, posts, replies, .. } = after
  people.all_changes(before.people, (id, _, row) => row is none or row?.id == id)
    and posts.all_changes(before.posts, (id, _, row) => row is none or row?.id == id)
    and replies.all_changes(before.replies, (id, _, row) => row is none or row?.id == id)
}

// A post without its words couldn't be shown, so a child who was offered it would be stuck.
pub inline fn words_are_their_writers(before: State, after: State) -> Bool {
  after.posts.all_changes(before.posts, (id, _, _) => post_has_its_words(after, id))
    and after.news.all_changes(before.news, (id, _, _) => post_has_its_words(after, id))
    and after.replies.all_changes(before.replies, (id, _, _) => reply_has_its_words(after, id))
    and after.reply_texts.all_changes(
      before.reply_texts,
      (id, _, _) => reply_has_its_words(after, id),
    )
}

inline fn post_has_its_words(db: State, id: Str) -> Bool {
  db.posts.get(id) is not some(post) or db.news.get(id)?.owner == post.author_id
}

inline fn reply_has_its_words(db: State, id: Str) -> Bool {
  db.replies.get(id) is not some(reply) or db.reply_texts.get(id)?.owner == reply.from_id
}

// A note's owner is the one child who may read it.
pub inline fn notes_are_for_writers(before: State, after: State) -> Bool {
  after.notes.all_changes(before.notes, (id, _, _) => note_is_for_its_writer(after, id))
    and after.posts.all_changes(before.posts, (id, _, _) => note_is_for_its_writer(after, id))
    and after.replies.all_changes(before.replies, (id, _, _) => note_is_for_its_writer(after, id))
}

inline fn note_is_for_its_writer(db: State, id: Str) -> Bool {
  note = db.notes.get(id) else return true
  (db.posts.get(id) is some(post) and post.is_hidden and post.author_id == note.owner)
    or (db.replies.get(id) is some(reply) and reply.is_hidden and reply.from_id == note.owner)
}
