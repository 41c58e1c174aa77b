// The class board, where everyone shares their news.
import calls
import server/backend { Tx, User }
import server/private_rows { Private }
import ../share/drawing { Drawing, Stroke }
import ../share/topic { Topic }
import ./access
import ./account { Face, face_of }
import ./rows { DraftId, News, Post, PostText }
import ./state { State }

// `note` is what the teacher said about hiding it.
pub data ShownPost {
  key id: Text,
  author: Face,
  posted_at: Moment,
  topic: Topic,
  text: Text,
  drawing: List<Stroke>,
  is_hidden: Bool,
  note: Text?,
}

// `next` is what to pass as `before` for the following page, if there is one.
pub data BoardPage { posts: List<ShownPost>, next: Text? }

const page_size = 18

// Returns none if the user may not read it.
pub fn show_post(db: State, user: User, post: Post) -> ShownPost? {
  claim result?.id
    == if access.may_read_post(db, user, post.id) and db.news.has(post.id) {
      some(post.id)
    } else {
      none
    }

  news = try access.news(db, user, post.id)
  ShownPost {
    id: post.id,
    author: face_of(db, post.author_id),
    posted_at: post.posted_at,
    topic: news.topic,
    text: news.text,
    drawing: news.drawing,
    is_hidden: post.is_hidden,
    note: access.note(db, user, post.id),
  }
}

// Gives the newest posts first, from everyone or from one person.
export query page(user: User, db: State, author_id: Text?, before: Text?) -> BoardPage {
  claim succeeds

  found = db.posts.all().reversed().page(before else "", page_size, (_, post) => {
    if author_id is none or author_id == post.author_id { show_post(db, user, post) } else { none }
  })

  BoardPage { posts: found.items, next: found.next }
}

// Everyone who is in the class now, by name.
export query classmates(_user: User, db: State) -> List<Face> {
  claim succeeds

  present = db.people.all().values().filter(person => not person.has_left)
  present
    .map(person => face_of(db, person.id))
    .sorted_by(face => (face.is_teacher, face.name.lower_ascii()))
}

// The ids of the user's drafts that have reached the board, for a page that never got its answer.
export query shared_drafts(user: User, db: State) -> List<Text> {
  db.shared_drafts.all().under(user.id).keys().map(key => copy key.1)
}

// Returns the post's id. A draft that's sent again gets the post that it became the first time.
export mutation share(
  user: User,
  edit db: State,
  edit tx: Tx,
  topic: Topic,
  text: PostText,
  drawing: Drawing = [],
  draft_id: DraftId? = none,
) -> Text {
  spec is_repeat = is_on_board(old db, user, draft_id, News { topic, text, drawing })
  claim fails == (not is_repeat and (old db).turn_of(user.id, tx.now) is :write_back(_))
  claim if succeeds {
    db.posts.row(result)?.author_id == user.id
      and db.news.row(result) == Private(user.id, News { topic, text, drawing })
  }

  // News goes up once, and takes one turn, however often its draft is sent.
  claim if succeeds and draft_id is not none {
    is_on_board(db, user, draft_id, News { topic, text, drawing })
  }

  claim if is_repeat { identical(db, old db) }

  news = Private(user.id, News { topic, text, drawing })
  if post_from_draft(db, user, draft_id, news) is some(post_id) { return post_id }

  turn = db.turn_of(user.id, tx.now)
  if turn is :write_back(_) {
    fail calls.forbidden(
      "A classmate is waiting to hear from you. Write back first, then share your news."
    )
  }

  id = tx.new_id()
  db.posts.insert(id, Post {
    id,
    author_id: user.id,
    posted_at: tx.now,
    was_earned: turn is :earned,
  })

  db.news.insert(id, news)
  if draft_id is some(draft) { db.shared_drafts.put((user.id, draft), id) }
  id
}

// Other news under the same id isn't a repeat, or it would be lost.
fn post_from_draft(db: State, user: User, draft_id: DraftId?, news: Private<News>) -> Text? {
  post_id = try db.shared_drafts.get((user.id, try draft_id))
  is_same = db.posts.get(post_id)?.author_id == user.id and db.news.get(post_id) == news
  if is_same { post_id } else { none }
}

spec fn is_on_board(db: State, user: User, draft_id: DraftId?, news: News) -> Bool {
  draft_id is some(draft)
    and db.shared_drafts.row((user.id, draft)) is some(post_id)
    and db.posts.row(post_id)?.author_id == user.id
    and db.news.row(post_id) == Private(user.id, news)
}
