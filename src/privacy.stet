// Proofs that a child's queries don't give away other children's replies, or who has heard least.
// Most compare the answers from two States that differ only in who has replied to whom. None of
// this runs.
import server/backend { Now, User }
import ./access
import ./account
import ./board
import ./history { History }
import ./invariants { is_valid }
import ./promises {
  available_posts, have_different_ids, is_available, is_real, replies_by, spare_replies,
}
import ./replies
import ./reports
import ./roles { Role }
import ./rows { Post, Reply }
import ./state { State }
import ./steering { Turn }
import ./turns

spec fn differ_only_in_replies(db: State, other: State) -> Bool {
  identical(other, State { ..db, replies: other.replies })
}

// A child can't read what one classmate wrote to another, whatever is hidden and whoever has left.
pub proof fn letters_stay_private(user: User, db: State, reply_id: Text) {
  require user.role < Role.teacher.rank()
  claim if db.replies.row(reply_id) is some(reply)
      and reply.kind is not :to_post
      and user.id != reply.from_id
      and user.id != reply.to_id {
    access.reply_text(db, user, reply_id) is none
  }

  claim if db.replies.row(reply_id) is some(reply)
      and reply.kind is :to_post
      and db.posts.row(reply.thread_id) is some(post)
      and db.people.row(post.author_id)?.role == :child
      and reply.from_id != post.author_id
      and user.id != reply.from_id
      and user.id != post.author_id {
    access.reply_text(db, user, reply_id) is none
  }
}

// Nor does a quote give away such a reply, or a hidden one, or even that there's a quote.
pub proof fn quotes_stay_private(user: User, db: State, reply: Reply, quoted: Reply) {
  require user.role < Role.teacher.rank() and user.id != quoted.from_id
  require reply.quoted_id == quoted.id and db.replies.row(quoted.id) == quoted
  require quoted.is_hidden
    or (quoted.kind is :to_post
      and db.posts.row(quoted.thread_id) is some(post)
      and db.people.row(post.author_id)?.role == :child
      and quoted.from_id != post.author_id
      and user.id != post.author_id)
  claim if replies.show_reply(db, user, reply) returns one
      and replies.show_reply(db, user, Reply { ..reply, quoted_id: none }) returns two {
    identical(one, two)
  }
}

// The board and the list of classmates, and their order, have nothing to do with who wrote to whom.
// Each of these queries claims that it refuses nobody in the class, so no refusal can tell either.
pub proof fn board_hides_ranking(
  user: User,
  db: State,
  other: State,
  author_id: Text?,
  before: Text?,
) {
  require differ_only_in_replies(db, other)
  claim if board.page(user, db, author_id, before) returns one
      and board.page(user, other, author_id, before) returns two {
    identical(one, two)
  }

  claim if board.classmates(user, db) returns one and board.classmates(user, other) returns two {
    identical(one, two)
  }

  claim if account.me(user, db) returns one and account.me(user, other) returns two {
    identical(one, two)
  }
}

// A child's list of their own reports says nothing of the replies that they can't read.
pub proof fn reports_hide_ranking(user: User, db: State, other: State) {
  require differ_only_in_replies(db, other)
  require every id: Text {
    access.may_read_reply(db, user, id) == access.may_read_reply(other, user, id)
  }

  claim if reports.mine(user, db) returns one and reports.mine(user, other) returns two {
    identical(one, two)
  }

  prove reports.visible_to(db, user) == reports.visible_to(other, user)
  proof filter_same(
    reports.visible_to(db, user),
    report => reports.is_listed_for(db, user, report),
    report => reports.is_listed_for(other, user, report),
  )
}

// A child learns which posts they're offered, and nothing else about other people's replies. So
// they can't tell which of the three has heard least.
pub proof fn turn_hides_ranking(user: User, db: State, other: State, now: Now) {
  require is_valid(db) and differ_only_in_replies(db, other)
  require replies_by(db.history(now), user.id) == replies_by(other.history(now), user.id)
  require is_permutation(
    offers_in(db.turn_of(user.id, now)),
    offers_in(other.turn_of(user.id, now)),
  )
  claim if turns.mine(user, db, now) returns one and turns.mine(user, other, now) returns two {
    identical(one, two)
  }

  proof own_replies_decide(db.history(now), other.history(now), user.id)
  proof order_is_forgotten(
    user,
    db,
    other,
    offers_in(db.turn_of(user.id, now)),
    offers_in(other.turn_of(user.id, now)),
  )
}

// Nor does their card tell them anything but who is on it.
pub proof fn card_hides_ranking(user: User, db: State, other: State, now: Now) {
  require differ_only_in_replies(db, other)
  require replies_by(db.history(now), user.id) == replies_by(other.history(now), user.id)
  require db.card_of(user.id, now) == other.card_of(user.id, now)
  claim if turns.card(user, db, now) returns one and turns.card(user, other, now) returns two {
    identical(one, two)
  }

  proof own_replies_decide(db.history(now), other.history(now), user.id)
}

spec fn offers_in(turn: Turn) -> [Post] {
  if turn is :write_back(offered) { offered } else { [] }
}

// ## Lemmas for those two

proof fn own_replies_decide(one: History, two: History, child_id: Str) {
  require one.children == two.children and one.posts == two.posts
  require replies_by(one, child_id) == replies_by(two, child_id)
  claim spare_replies(one, child_id) == spare_replies(two, child_id)
  claim available_posts(one, child_id) == available_posts(two, child_id)
  claim if turns.is_making_up(one, child_id) returns a
      and turns.is_making_up(two, child_id) returns b {
    a == b
  }

  prove every history in [one, two] {
    history.replies.count(it => it.from_id == child_id and it.was_offered and is_real(it))
      == replies_by(history, child_id).count(it => it.was_offered and is_real(it))
  }

  proof filter_same(
    one.posts,
    post => is_available(one, child_id, post),
    post => is_available(two, child_id, post),
  )
}

proof fn order_is_forgotten(user: User, db: State, other: State, one: [Post], two: [Post]) {
  require differ_only_in_replies(db, other)
  require is_permutation(one, two) and have_different_ids(one)
  claim if turns.show_offers(db, user, one) returns a
      and turns.show_offers(other, user, two) returns b {
    identical(a, b)
  }

  proof same_members_sorted(turns.newest_first(one), turns.newest_first(two), (a, b) => a.id > b.id)
  proof offers_need_no_replies(user, db, other, one)
}

proof fn offers_need_no_replies(user: User, db: State, other: State, offered: [Post]) {
  require differ_only_in_replies(db, other)
  claim if turns.show_offers(db, user, offered) returns one
      and turns.show_offers(other, user, offered) returns two {
    identical(one, two)
  }
}
