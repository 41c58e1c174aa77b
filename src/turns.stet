// What a child is told about their turn. None of it says how many replies anyone has had.
import server/backend { Now, Tx, User }
import ./account { Face, face_of }
import ./board { ShownPost, show_post }
import ./history { History }
import ./invariants { is_valid }
import ./promises { replies_after_gday, replies_to_go }
import ./rows { Pick, Post }
import ./state { State }
import ./steering

// `replies_owed` is never more than the posts that are left to answer, since they can post freely
// after that. `has_hidden_reply` says that they'd owe less if the teacher hadn't hidden one.
pub data Offers { posts: List<ShownPost>, replies_owed: Int, has_hidden_reply: Bool }

pub type MyTurn = teacher | first_post | earned | nobody_waiting | write_back(Offers)

export query mine(user: User, db: State, now: Now) -> MyTurn {
  // A child is shown the turn that the mutations hold them to, with none of its offers left out.
  claim succeeds and match db.turn_of(user.id, now) {
    :teacher => result is :teacher
    :first_post => result is :first_post
    :earned => result is :earned
    :nobody_waiting => result is :nobody_waiting
    :write_back(offered) => result is :write_back(offers)
      and offers.replies_owed == replies_to_go(db.history(now), user.id)
      and (if is_valid(db) {
        offers.posts.map(it => it.id) == newest_first(offered).map(it => it.id)
      })
  }

  history = db.history(now)
  match steering.turn(history, user.id, db.picks.get(user.id)?.id) {
    :teacher => :teacher
    :first_post => :first_post
    :earned => :earned
    :nobody_waiting => :nobody_waiting
    :write_back(offered) => :write_back(Offers {
      posts: show_offers(db, user, offered),
      replies_owed: min(history.replies_owed(user.id), history.unanswered_posts(user.id).size),
      has_hidden_reply: is_making_up(history, user.id),
    })
  }
}

pub fn show_offers(db: State, user: User, offered: [Post]) -> List<ShownPost> {
  claim if is_valid(db)
      and (every post in offered { db.posts.row(post.id) == post and not post.is_hidden }) {
    result.map(it => it.id) == newest_first(offered).map(it => it.id)
  }

  newest_first(offered).filter_map(post => show_post(db, user, post))
}

// The offers come in order of need, which only a teacher may see.
pub fn newest_first(posts: [Post]) -> List<Post> {
  claim is_permutation(result, posts)
  claim every i in 1..result.size { result[i - 1].id >= result[i].id }

  posts.sorted_by(post => post.id[..]).reversed()
}

pub fn is_making_up(history: History, child_id: Str) -> Bool {
  latest = history.sent_by(child_id).last_where(reply => reply.was_offered)
  latest?.is_hidden == true or history.replies_owed(child_id) > 1
}

// `replies_left` is how many the child will still have to write once they've sent this g'day.
pub data Card { classmate: Face, is_caught_up: Bool, replies_left: Int }

export query card(user: User, db: State, now: Now) -> Card? {
  // A child is shown the card that `gdays.send` holds them to, and is told what it will do.
  claim succeeds and result?.classmate.id == db.card_of(user.id, now)
  claim if succeeds and result is some(shown) {
    shown.is_caught_up == (db.turn_of(user.id, now) is :nobody_waiting)
      and shown.replies_left == replies_after_gday(db.history(now), user.id)
  }

  history = db.history(now)
  classmate_id = try steering.card(history, user.id, db.picks.get(user.id)?.id)

  // Unlike a reply, a g'day leaves just as many posts to answer.
  waiting = history.unanswered_posts(user.id).size
  Card {
    classmate: face_of(db, classmate_id),
    is_caught_up: waiting == 0,
    replies_left: min(history.replies_owed(user.id) - 1, waiting),
  }
}

// When a screen was opened, and when it made this call, both by its device's clock.
pub data Opening { opened_at: Moment, called_at: Moment }

// The same by the server's clock, which is now if no screen says. A call that seems to come from
// the future shows how fast the device's clock is. A slow clock looks just like a slow link from
// here, so the page mends that itself, from the time that a pick returns.
fn time_opened(opening: Opening?, now: Moment) -> Moment {
  screen = opening else return now
  ahead = max(screen.called_at - now, 0s)
  min(screen.opened_at, screen.called_at) - ahead
}

// Keeps an offered post on offer while the child writes their reply. If it has just stopped being
// offered, this does nothing, and their screen soon says so.
export mutation pick(
  user: User,
  edit db: State,
  edit tx: Tx,
  post_id: Text,
  opening: Opening? = none,
) -> Moment {
  spec picked = Pick { id: post_id, opened_at: time_opened(opening, (old tx).now) }
  claim if (old db).turn_of(user.id, tx.now).is_offering(post_id) {
    is_latest_kept(old db, db, user.id, picked, tx.now)
  }

  if db.turn_of(user.id, tx.now).is_offering(post_id) {
    keep_latest(edit db, user.id, post_id, opening, tx.now)
  }

  tx.now
}

// The same, for the card.
export mutation pick_card(
  user: User,
  edit db: State,
  edit tx: Tx,
  classmate_id: Text,
  opening: Opening? = none,
) -> Moment {
  spec picked = Pick { id: classmate_id, opened_at: time_opened(opening, (old tx).now) }
  claim if (old db).card_of(user.id, tx.now) == classmate_id {
    is_latest_kept(old db, db, user.id, picked, tx.now)
  }

  if db.card_of(user.id, tx.now) == classmate_id {
    keep_latest(edit db, user.id, classmate_id, opening, tx.now)
  }

  tx.now
}

// A screen that was left open picks as soon as it's offered, which may be while the child is
// writing on one that they opened later.
fn keep_latest(edit db: State, child_id: Str, id: Str, opening: Opening?, now: Moment) {
  opened_at = time_opened(opening, now)
  if db.picks.get(child_id) is some(held) and held.opened_at > opened_at {
    if db.turn_of(child_id, now).is_offering(held.id) or db.card_of(child_id, now) == held.id {
      return
    }
  }

  db.picks.put(child_id, Pick { id, opened_at })
}

spec fn is_latest_kept(
  before: State,
  after: State,
  child_id: Str,
  picked: Pick,
  now: Moment,
) -> Bool {
  after.picks.row(child_id) == picked
    or (before.picks.row(child_id) is some(held)
      and held.opened_at > picked.opened_at
      and (before.turn_of(child_id, now).is_offering(held.id)
        or before.card_of(child_id, now) == held.id)
      and after.picks.row(child_id) == held)
}
