// What the server saves, and the rules that every change has to follow.
import server/members
import server/private_rows { Private }
import server/saved_state
import server/store
import ./roles
import ./roles { Role }
import ./rows { News, Person, Post, Reply, ReplyText }

// Ids sort oldest first. A private row belongs to its writer, and only access.stet can look inside.
pub type State {
  pub people: store.Table<Text, Person> = store.Table(),
  pub posts: store.Table<Text, Post> = store.Table(),
  pub news: store.Table<Text, Private<News>> = store.Table(),  // by post
  pub replies: store.Table<Text, Reply, store.InMemory, ReplyIndexes> = store.Table(),
  pub reply_texts: store.Table<Text, Private<ReplyText>> = store.Table(),  // by reply
}

pub data ReplyIndexes { post: store.Index<Text> }

pub ReplyIndexes is store.Indexes<Text, Reply> {
  fn add_keys(edit self, _id: Text, reply: Reply) { @post.add(reply.post_id) }
}

pub State is store.Tables

pub const database = saved_state.Database<State>.new()

// Young children have no email, so people sign in with a username. Their session is in a cookie.
pub const store_options: saved_state.Options = saved_state.Options {
  members: members.Options {
    token_transport: :cookie,
    names: :words,
    top_role: Role.teacher.rank(),  // so that one teacher can mark another as having left
  },
}

pub State is saved_state.Stored {
  keeps_members = true
  keeps_jobs = true
  staff_role = Role.teacher.rank()

  // This runs after every change. If a rule is broken, nothing is saved.
  fn rules(before: State, after: State, edit tx: saved_state.Tx) {
    State { people, posts, news, replies, reply_texts } = after

    only_teachers = people.all_changes(before.people, (_, _, _) => roles.is_teacher(tx.role))
    tx.guard_rule("only a teacher changes who is in the class", only_teachers)

    in_own_name = posts.all_new_values(before.posts, post => post.author_id, id => id == tx.user_id)
      and replies.all_new_values(before.replies, reply => reply.from_id, id => id == tx.user_id)
      and news.all_new_values(before.news, row => row.owner, id => id == tx.user_id)
      and reply_texts.all_new_values(before.reply_texts, row => row.owner, id => id == tx.user_id)
    tx.guard_rule("nobody writes in someone else's name", in_own_name)

    is_unchanged = posts.all_old_rows(before.posts, _ => false)
      and replies.all_old_rows(before.replies, _ => false)
      and news.all_old_rows(before.news, _ => false)
      and reply_texts.all_old_rows(before.reply_texts, _ => false)
    tx.guard_rule("what's been written is never changed or deleted", is_unchanged)

    is_addressed = replies.all_new_values(
      before.replies,
      reply => (reply.post_id, reply.to_id),
      ((post_id, to_id)) => posts.get(post_id)?.author_id == to_id,
    )
    tx.guard_rule("a reply goes to the author of its post", is_addressed)
  }
}
