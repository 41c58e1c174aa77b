// Who may see what. Queries and mutations get what people wrote from these functions.
import calls
import server/backend { User }
import server/private_rows
import ./rows { News, Post, ReplyText }
import ./state { State }

pub fn post(db: State, _user: User, id: Str) -> Post {
  db.posts.get(id) else fail calls.not_found("That post isn't on the board.")
}

pub fn news(db: State, _user: User, post_id: Str) -> News? {
  stored = try db.news.get(post_id)
  stored.read(private_rows.read_as(stored.owner))
}

pub fn reply_text(db: State, _user: User, reply_id: Str) -> ReplyText? {
  stored = try db.reply_texts.get(reply_id)
  stored.read(private_rows.read_as(stored.owner))
}
