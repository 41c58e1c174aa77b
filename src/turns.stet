// What a child is told about their turn. None of it says how many replies anyone has had.
import server/backend { Now, Tx, User }
import ../share/pick { Opening }
import ./account { Face, face_of }
import ./board { ShownPost, show_post }
import ./history { History }
import ./invariants { is_valid }
import ./picks
import ./promises { replies_after_gday, replies_to_go }
import ./rows { Post }
import ./state { State }
import ./steering

// `replies_owed` is never more than the posts that are left to reply to, since they can post freely
// after that. `has_hidden_reply` says that they'd owe less if the teacher hadn't hidden one.
pub data Offers { posts: List<ShownPost>, replies_owed: Int, has_hidden_reply: Bool }

pub type MyTurn = teacher | first_post | earned | nobody_waiting | write_back(Offers)

export query mine(user: User, db: State, now: Now) -> MyTurn {
  // A child is shown the turn that the mutations hold them to, with none of its offers left out.
  claim succeeds and match db.turn_of(user.id, now) {
    :teacher => result is :teacher
    :first_post => result is :first_post
    :earned => result is :earned
    :nobody_waiting => result is :nobody_waiting
    :write_back(offered) => result is :write_back(offers)
      and offers.replies_owed == replies_to_go(db.history(now), user.id)
      and (if is_valid(db) {
        offers.posts.map(it => it.id) == newest_first(offered).map(it => it.id)
      })
  }

  history = db.history(now)
  match steering.turn(history, user.id, db.picks.get(user.id)?.id) {
    :teacher => :teacher
    :first_post => :first_post
    :earned => :earned
    :nobody_waiting => :nobody_waiting
    :write_back(offered) => :write_back(Offers {
      posts: show_offers(db, user, offered),
      replies_owed: min(history.replies_owed(user.id), history.posts_to_reply_to(user.id).size),
      has_hidden_reply: is_making_up(history, user.id),
    })
  }
}

pub fn show_offers(db: State, user: User, offered: [Post]) -> List<ShownPost> {
  claim if is_valid(db)
      and (every post in offered { db.posts.row(post.id) == post and not post.is_hidden }) {
    result.map(it => it.id) == newest_first(offered).map(it => it.id)
  }

  newest_first(offered).filter_map(post => show_post(db, user, post))
}

// The offers come in order of need, which only a teacher may see.
pub fn newest_first(posts: [Post]) -> List<Post> {
  claim is_permutation(result, posts)
  claim every i in 1..result.size { result[i - 1].id >= result[i].id }

  posts.sorted_by(post => post.id[..]).reversed()
}

pub fn is_making_up(history: History, child_id: Str) -> Bool {
  latest = history.sent_by(child_id).last_where(reply => reply.was_offered)
  latest?.is_hidden == true or history.replies_owed(child_id) > 1
}

// `replies_left` is how many the child will still have to write once they've sent this g'day.
pub data Card { classmate: Face, is_caught_up: Bool, replies_left: Int }

export query card(user: User, db: State, now: Now) -> Card? {
  // A child is shown the card that `gdays.send` holds them to, and is told what it will do.
  claim succeeds and result?.classmate.id == db.card_of(user.id, now)
  claim if succeeds and result is some(shown) {
    shown.is_caught_up == (db.turn_of(user.id, now) is :nobody_waiting)
      and shown.replies_left == replies_after_gday(db.history(now), user.id)
  }

  history = db.history(now)
  classmate_id = try steering.card(history, user.id, db.picks.get(user.id)?.id)

  // Unlike a reply, a g'day leaves just as many posts to reply to.
  waiting = history.posts_to_reply_to(user.id).size
  Card {
    classmate: face_of(db, classmate_id),
    is_caught_up: waiting == 0,
    replies_left: min(history.replies_owed(user.id) - 1, waiting),
  }
}

// ## Picking
// An export's address comes from its file, and open pages call these two here. picks.stet does the
// work. Each returns the server's time, by which a page finds that its clock is slow.

export mutation pick(
  user: User,
  edit db: State,
  edit tx: Tx,
  post_id: Text,
  opening: Opening? = none,
) -> Moment {
  claim if (old db).turn_of(user.id, tx.now).is_offering(post_id) {
    picks.is_latest_picked(old db, db, user.id, post_id, opening, tx.now)
  }

  picks.save(edit db, user.id, :post(post_id), opening, tx.now)
  tx.now
}

export mutation pick_card(
  user: User,
  edit db: State,
  edit tx: Tx,
  classmate_id: Text,
  opening: Opening? = none,
) -> Moment {
  claim if (old db).card_of(user.id, tx.now) == classmate_id {
    picks.is_latest_picked(old db, db, user.id, classmate_id, opening, tx.now)
  }

  picks.save(edit db, user.id, :card(classmate_id), opening, tx.now)
  tx.now
}
