// Whether a child may post, and which posts to offer them if they have to write back first.
import ./history { History }
import ./rows { Post }

const offer_count = 3

// Anyone may post unless their turn is `write_back`.
pub type Turn = teacher | first_post | earned | nobody_waiting | write_back(offers: List<Post>)

// `picked_id` is the offered post that the child opened last, if there is one.
pub fn turn(history: History, child_id: Str, picked_id: Text?) -> Turn {
  if not history.children.has(child_id) { return :teacher }
  if not history.has_posted(child_id) { return :first_post }
  if history.replies_owed(child_id) <= 0 { return :earned }

  offered = offers(history, child_id, picked_id)
  if offered.is_empty() { :nobody_waiting } else { :write_back(offered) }
}

pub fn Turn.is_offering(self, post_id: Str) -> Bool {
  self is :write_back(offered) and offered.any(post => post.id == post_id)
}

fn offers(history: History, child_id: Str, picked_id: Text?) -> List<Post> {
  var waiting = by_need(history, child_id), offered = List<Post>()

  // The ranking may change while a child writes, and their reply mustn't be wasted.
  if waiting.find_where(post => post.id == picked_id) is some(at) {
    offered.push(waiting.remove(at))
  }

  while offered.size < offer_count and not waiting.is_empty() {
    // A classmate gets a second place only once each of the others has had one.
    at = waiting.find_where(post => not has_author(offered, post.author_id)) else 0
    offered.push(waiting.remove(at))
  }

  offered
}

fn has_author(posts: [Post], author_id: Str) -> Bool {
  posts.any(post => post.author_id == author_id)
}

// The posts that a child could answer, starting with the classmate who most needs to hear from
// them. The sort is stable, so each classmate's newest post is ahead of their others.
fn by_need(history: History, child_id: Str) -> List<Post> {
  ranks = Map.of(history.children, id => (copy id, rank(history, child_id, id)))
  newest_first = history.unanswered_posts(child_id).reversed()
  newest_first.sorted_by(post => ranks.get(post.author_id) else panic("it's by a classmate"))
}

// The lowest goes first: the fewest replies lately, then someone that this child has never written
// to, and then the longest silence.
fn rank(history: History, child_id: Str, classmate_id: Str) -> (Int, Bool, Moment) {
  (
    history.heard_lately(classmate_id),
    history.has_written(child_id, classmate_id),
    history.last_heard_at(classmate_id) else Moment.epoch(),
  )
}
