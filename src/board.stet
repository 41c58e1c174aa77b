// The class board, where everyone shares their news.
import server/backend { Tx, User }
import ../share/topic { Topic }
import ./account
import ./state { Post, PostText, State }

pub data ShownPost { key id: Text, author: Text, posted_at: Moment, topic: Topic, text: Text }

// `next` is what to pass as `before` for the following page, if there is one.
pub data BoardPage { posts: List<ShownPost>, next: Text? }

const page_size = 18

// Gives the newest posts first.
export query page(_user: User, db: State, before: Text?) -> BoardPage {
  found = db.posts.all().reversed().page(before else "", page_size, (id, post) => ShownPost {
    id,
    author: account.face_of(db, post.author_id).name,
    posted_at: post.posted_at,
    topic: post.topic,
    text: post.text,
  })

  BoardPage { posts: found.items, next: found.next }
}

export mutation share(user: User, edit db: State, edit tx: Tx, topic: Topic, text: PostText) {
  id = tx.new_id()
  db.posts.insert(id, Post { id, author_id: user.id, posted_at: tx.now, topic, text })
}
