// What the server saves, and the rules that every change has to follow.
import server/members
import server/saved_state
import server/store
import ../share/text_limits { is_written }
import ../share/topic { Topic }
import ./roles
import ./roles { Role }

// A form shows the message that follows each `where`.
pub type Name = Text where is_written(it, 40), "Enter a name of up to 40 letters."
pub type Station = Text where it.char_count() <= 60, "Keep the station's name to 60 letters."

pub type PostText = Text
  where is_written(it, 2_000), "Write your news first, in up to 2,000 letters."

// `id` is their account's. Someone who has left can't sign in, and what they wrote stays.
pub data Person { id: Text, name: Name, station: Station, role: Role, has_left: Bool = false }

pub data Post { id: Text, author_id: Text, posted_at: Moment, topic: Topic, text: PostText }

// Each table is keyed by its rows' ids, which puts the oldest first.
pub type State {
  pub people: store.Table<Text, Person> = store.Table(),
  pub posts: store.Table<Text, Post> = store.Table(),
}

pub State is store.Tables

pub const database = saved_state.Database<State>.new()

// Young children have no email, so people sign in with a username. Their session is in a cookie.
pub const store_options: saved_state.Options = saved_state.Options {
  members: members.Options {
    token_transport: :cookie,
    names: :words,
    top_role: Role.teacher.rank(),  // so that one teacher can mark another as having left
  },
}

pub State is saved_state.Stored {
  keeps_members = true
  keeps_jobs = true
  staff_role = Role.teacher.rank()

  // This runs after every change. If a rule is broken, nothing is saved.
  fn rules(before: State, after: State, edit tx: saved_state.Tx) {
    State { people, posts } = after

    only_teachers = people.all_changes(before.people, (_, _, _) => roles.is_teacher(tx.role))
    tx.guard_rule("only a teacher changes who is in the class", only_teachers)

    is_author = posts.all_new_values(before.posts, post => post.author_id, id => id == tx.user_id)
    tx.guard_rule("nobody posts in someone else's name", is_author)
    tx.guard_rule("a post is never changed", posts.all_old_rows(before.posts, _ => false))
  }
}
