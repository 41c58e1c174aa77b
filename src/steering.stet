// Whether a child may post, which posts to offer them if they have to write back first, and who is
// on their card.
import ./history { History }
import ./promises {
  are_fair, available_posts, has_ever_written, has_every_author, has_post, have_different_authors,
  have_different_ids, is_favored, is_quiet, is_right_card, is_right_turn, is_treated_fairly,
  replies_lately,
}
import ./rows { Post }

const offer_count = 3

// Anyone may post unless their turn is `write_back`.
pub type Turn = teacher | first_post | earned | nobody_waiting | write_back(offers: List<Post>)

// `picked_id` is the child's pick (picks.stet), which is a post's id or a classmate's.
pub fn turn(history: History, child_id: Str, picked_id: Text?) -> Turn {
  claim is_right_turn(history, child_id, picked_id, result)

  if not history.children.has(child_id) { return :teacher }
  if not history.has_posted(child_id) { return :first_post }
  if history.replies_owed(child_id) <= 0 { return :earned }

  offered = offers(history, child_id, picked_id)
  if offered.is_empty() { :nobody_waiting } else { :write_back(offered) }
}

pub fn Turn.is_offering(self, post_id: Str) -> Bool {
  // The rules and the mutations both call this, so only this claim would notice a mistake in it.
  claim result == (self is :write_back(posts) and (any post in posts { post.id == post_id }))

  self is :write_back(offered) and offered.any(post => post.id == post_id)
}

// The classmate whom this child is invited to say g'day to, if there is one.
pub fn card(history: History, child_id: Str, picked_id: Text?) -> Text? {
  claim is_right_card(history, child_id, picked_id, turn(history, child_id, picked_id), result)

  offered: List<Post> = match turn(history, child_id, picked_id) {
    :write_back(posts) => posts
    :nobody_waiting => []
    :teacher | :first_post | :earned => return none
  }

  ungreeted =
    history.children.filter(id => id != child_id and not history.has_greeted_lately(child_id, id))

  // The classmate may post or hear from others while the child writes, and the g'day mustn't be
  // wasted.
  if picked_id is some(id) and ungreeted.has(id) { return id }

  available = history.posts_to_reply_to(child_id)
  quiet = ungreeted.filter(id => not history.has_news_up(id) and not has_author(available, id))
  prove every id: Text { quiet.has(id) == is_quiet(history, child_id, id) }
  neediest = try quiet.min_by(id => rank(history, child_id, id))
  prove every id in quiet { not is_favored(history, child_id, id, neediest) }
  heard = history.heard_lately(neediest)
  if offered.is_empty() or offered.any(post => history.heard_lately(post.author_id) >= heard) {
    neediest
  } else {
    none
  }
}

fn offers(history: History, child_id: Str, picked_id: Text?) -> List<Post> {
  claim are_fair(history, child_id, picked_id, result)

  var waiting = by_need(history, child_id), offered = List<Post>()
  spec all_waiting = waiting

  // The ranking may change while a child writes, and their reply mustn't be wasted.
  if waiting.find_where(post => post.id == picked_id) is some(at) {
    offered.push(waiting.remove(at))
  }

  while offered.size < offer_count and not waiting.is_empty() {
    invariant offered.size <= offer_count and offered.size + waiting.size == all_waiting.size
    invariant every post in waiting { all_waiting.has(post) }
    invariant every post in all_waiting { waiting.has(post) or has_author(offered, post.author_id) }
    invariant is_in_order(history, child_id, waiting)
    invariant every other in waiting {
      is_treated_fairly(history, child_id, picked_id, offered, other)
    }

    invariant if have_different_ids(all_waiting) { have_different_ids(offered + waiting) }
    invariant have_different_authors(offered) or has_every_author(offered, all_waiting)
    invariant if has_post(all_waiting, picked_id) { has_post(offered, picked_id) }

    // A classmate gets a second place only once each of the others has had one.
    at = waiting.find_where(post => not has_author(offered, post.author_id)) else 0
    offered.push(waiting.remove(at))
  }

  offered
}

fn has_author(posts: [Post], author_id: Str) -> Bool {
  posts.any(post => post.author_id == author_id)
}

// The posts that a child could reply to, starting with the classmate who most needs to hear from
// them. The sort is stable, so each classmate's newest post is ahead of their others.
fn by_need(history: History, child_id: Str) -> List<Post> {
  spec available = available_posts(history, child_id)
  claim result.size == available.size
  claim every post in result { available.has(post) }
  claim every post in available { result.has(post) }
  claim if have_different_ids(history.posts) { have_different_ids(result) }
  claim is_in_order(history, child_id, result)

  ranks = Map.of(history.children, id => (copy id, rank(history, child_id, id)))
  prove every id in history.children {
    ranks.get(id) is some(it)
      and it.0 == replies_lately(history, id)
      and it.1 == has_ever_written(history, child_id, id)
  }

  newest_first = history.posts_to_reply_to(child_id).reversed()
  newest_first.sorted_by(post => ranks.get(post.author_id) else panic("it's by a classmate"))
}

spec fn is_in_order(history: History, child_id: Str, posts: [Post]) -> Bool {
  every later in 0..posts.size {
    every earlier in 0..later {
      not is_favored(history, child_id, posts[later].author_id, posts[earlier].author_id)
    }
  }
}

// The lowest goes first: the fewest replies lately, then someone that this child has never written
// to, and then the longest silence.
fn rank(history: History, child_id: Str, classmate_id: Str) -> (Int, Bool, Moment) {
  claim result.0 == replies_lately(history, classmate_id)
  claim result.1 == has_ever_written(history, child_id, classmate_id)

  (
    history.heard_lately(classmate_id),
    history.has_written(child_id, classmate_id),
    history.last_heard_at(classmate_id) else Moment.epoch(),
  )
}
