// The class board, where everyone shares their news.
import calls
import server/backend { Tx, User }
import server/private_rows { Private }
import ../share/drawing { Drawing, Stroke }
import ../share/topic { Topic }
import ./access
import ./account { Face, face_of }
import ./rows { News, Post, PostText }
import ./state { State }

// `note` is what the teacher said about hiding it.
pub data ShownPost {
  key id: Text,
  author: Face,
  posted_at: Moment,
  topic: Topic,
  text: Text,
  drawing: List<Stroke>,
  is_hidden: Bool,
  note: Text?,
}

// `next` is what to pass as `before` for the following page, if there is one.
pub data BoardPage { posts: List<ShownPost>, next: Text? }

const page_size = 18

// Returns none if the user may not read it.
pub fn show_post(db: State, user: User, post: Post) -> ShownPost? {
  claim result?.id
    == if access.may_read_post(db, user, post.id) and db.news.has(post.id) {
      some(post.id)
    } else {
      none
    }

  news = try access.news(db, user, post.id)
  ShownPost {
    id: post.id,
    author: face_of(db, post.author_id),
    posted_at: post.posted_at,
    topic: news.topic,
    text: news.text,
    drawing: news.drawing,
    is_hidden: post.is_hidden,
    note: access.note(db, user, post.id),
  }
}

// Gives the newest posts first, from everyone or from one person.
export query page(user: User, db: State, author_id: Text?, before: Text?) -> BoardPage {
  claim succeeds

  found = db.posts.all().reversed().page(before else "", page_size, (_, post) => {
    if author_id is none or author_id == post.author_id { show_post(db, user, post) } else { none }
  })

  BoardPage { posts: found.items, next: found.next }
}

// Everyone who is in the class now, by name.
export query classmates(_user: User, db: State) -> List<Face> {
  claim succeeds

  present = db.people.all().values().filter(person => not person.has_left)
  present
    .map(person => face_of(db, person.id))
    .sorted_by(face => (face.is_teacher, face.name.lower_ascii()))
}

// Returns the new post's id.
export mutation share(
  user: User,
  edit db: State,
  edit tx: Tx,
  topic: Topic,
  text: PostText,
  drawing: Drawing = [],
) -> Text {
  claim fails == ((old db).turn_of(user.id, tx.now) is :write_back(_))
  claim if succeeds {
    db.posts.row(result)?.author_id == user.id
      and db.news.row(result) == Private(user.id, News { topic, text, drawing })
  }

  turn = db.turn_of(user.id, tx.now)
  if turn is :write_back(_) {
    fail calls.forbidden(
      "A classmate is waiting to hear from you. Write back first, then share your news."
    )
  }

  id = tx.new_id()
  db.posts.insert(id, Post {
    id,
    author_id: user.id,
    posted_at: tx.now,
    was_earned: turn is :earned,
  })

  db.news.insert(id, Private(user.id, News { topic, text, drawing }))
  id
}
