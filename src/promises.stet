// What the brief promises the children, written plainly and apart from the code that does it. The
// claims in steering.stet use these definitions. None of this runs.
import ./history { History }
import ./rows { Post, Reply }
import ./steering { card, turn, Turn }

// `given` is what this person should be told about their turn.
pub spec fn is_right_turn(history: History, person_id: Str, picked_id: Text?, given: Turn) -> Bool {
  is_child = history.children.has(person_id)
  is_posting_again = is_child and (any post in history.posts { post.author_id == person_id })
  has_spare = spare_replies(history, person_id) > 0
  has_one_left = available_posts(history, person_id).size > 0
  match given {
    :teacher => not is_child
    :first_post => is_child and not is_posting_again
    :earned => is_posting_again and has_spare
    :nobody_waiting => is_posting_again and not has_spare and not has_one_left
    :write_back(offered) => is_posting_again
      and not has_spare
      and has_one_left
      and are_fair(history, person_id, picked_id, offered)
  }
}

// A reply that reaches someone else.
pub spec fn is_real(reply: Reply) -> Bool { not reply.is_hidden and reply.to_id != reply.from_id }

pub spec fn replies_by(history: History, child_id: Str) -> [Reply] {
  history.replies.filter(reply => reply.from_id == child_id)
}

// A classmate's post that the child can see and hasn't replied to.
pub spec fn is_available(history: History, child_id: Str, post: Post) -> Bool {
  post.author_id != child_id
    and history.children.has(post.author_id)
    and not post.is_hidden
    and not has_replied_to(history, child_id, post.id)
}

pub spec fn has_replied_to(history: History, child_id: Str, post_id: Str) -> Bool {
  any reply in history.replies {
    reply.from_id == child_id
      and reply.kind is :to_post
      and reply.thread_id == post_id
      and is_real(reply)
  }
}

pub spec fn available_posts(history: History, child_id: Str) -> [Post] {
  history.posts.filter(post => is_available(history, child_id, post))
}

// The child's real replies to offered posts, and g'days that earned, less those that they've used
// up.
pub spec fn spare_replies(history: History, child_id: Str) -> Int {
  history.replies.count(reply => reply.from_id == child_id and reply.was_offered and is_real(reply))
    - history.posts.count(post => post.author_id == child_id and post.was_earned)
}

// A child who has to write back may post once they have a reply to spare, or nothing left to
// reply to.
pub spec fn replies_to_go(history: History, child_id: Str) -> Int {
  min(1 - spare_replies(history, child_id), available_posts(history, child_id).size)
}

// A child's replies to one post, or letters in one conversation, make a string, which is named by
// the child and the thread.
pub spec fn strings_in(replies: [Reply]) -> SpecSet<(Text, Text)> {
  SpecSet.of(replies.map(reply => (reply.from_id, reply.thread_id)))
}

pub spec fn replies_lately(history: History, child_id: Str) -> Int {
  opaque

  strings_in(recent_replies(history, child_id)).size()
}

pub spec fn recent_replies(history: History, child_id: Str) -> [Reply] {
  history.replies.filter(reply => {
    reply.to_id == child_id
      and is_real(reply)
      and history.children.has(reply.from_id)
      and history.now - reply.sent_at < 336h
  })
}

pub spec fn has_ever_written(history: History, from_id: Str, to_id: Str) -> Bool {
  any reply in history.replies {
    reply.from_id == from_id and reply.to_id == to_id and is_real(reply)
  }
}

// Whether one classmate should be offered to the child ahead of another.
pub spec fn is_favored(history: History, child_id: Str, one_id: Str, other_id: Str) -> Bool {
  (one, other) = (replies_lately(history, one_id), replies_lately(history, other_id))
  one < other
    or (one == other
      and not has_ever_written(history, child_id, one_id)
      and has_ever_written(history, child_id, other_id))
}

// The child is offered three available posts, or as many as there are, and nobody is passed over.
// They're different posts, by different classmates if that's possible, and include the one that the
// child picked for as long as it's available.
pub spec fn are_fair(history: History, child_id: Str, picked_id: Text?, offered: [Post]) -> Bool {
  available = available_posts(history, child_id)
  offered.size == min(3, available.size)
    and (every post in offered { available.has(post) })
    and (every other in available {
      is_treated_fairly(history, child_id, picked_id, offered, other)
    })
    and (if have_different_ids(history.posts) { have_different_ids(offered) })
    and (have_different_authors(offered) or has_every_author(offered, available))
    and (if has_post(available, picked_id) { has_post(offered, picked_id) })
}

pub spec fn have_different_ids(posts: [Post]) -> Bool { posts.all_distinct(post => post.id) }

pub spec fn have_different_authors(posts: [Post]) -> Bool {
  posts.all_distinct(post => post.author_id)
}

pub spec fn has_every_author(offered: [Post], others: [Post]) -> Bool {
  every other in others {
    any post in offered { post.author_id == other.author_id }
  }
}

pub spec fn has_post(posts: [Post], id: Text?) -> Bool {
  any post in posts { post.id == id }
}

// The author of `other` has a post on offer, or isn't favored over anyone who does. The post that
// the child has already picked is let off.
pub spec fn is_treated_fairly(
  history: History,
  child_id: Str,
  picked_id: Text?,
  offered: [Post],
  other: Post,
) -> Bool {
  (any post in offered { post.author_id == other.author_id })
    or (every post in offered {
      post.id == picked_id or not is_favored(history, child_id, other.author_id, post.author_id)
    })
}

// ## The card

// `on_card` is who should be on the card of a child whose turn is `given`.
pub spec fn is_right_card(
  history: History,
  child_id: Str,
  picked_id: Text?,
  given: Turn,
  on_card: Text?,
) -> Bool {
  if given is not :write_back(_) | :nobody_waiting { return on_card is none }
  if picked_id is some(id) and may_greet(history, child_id, id) { return on_card == id }
  match on_card {
    some(id) => is_quiet(history, child_id, id)
      and not has_heard_more(history, id, given)
      and (every other in history.children {
        if is_quiet(history, child_id, other) { not is_favored(history, child_id, other, id) }
      })
    none => every id in history.children {
      if is_quiet(history, child_id, id) { has_heard_more(history, id, given) }
    }
  }
}

// A classmate who has had no g'day from the child in 14 days, hidden or not.
pub spec fn may_greet(history: History, child_id: Str, id: Str) -> Bool {
  id != child_id
    and history.children.has(id)
    and (every reply in history.replies {
      if reply.kind is :gday and reply.from_id == child_id and reply.to_id == id {
        history.now - reply.sent_at >= 336h
      }
    })
}

// Such a classmate, with no recent post and no older one that the child could be offered.
pub spec fn is_quiet(history: History, child_id: Str, id: Str) -> Bool {
  may_greet(history, child_id, id)
    and (every post in history.posts {
      if post.author_id == id and not post.is_hidden {
        history.now - post.posted_at >= 336h and not is_available(history, child_id, post)
      }
    })
}

// Posts are offered, and this classmate has had more replies lately than each of their authors.
pub spec fn has_heard_more(history: History, id: Str, given: Turn) -> Bool {
  given is :write_back(offered)
    and (every post in offered {
      replies_lately(history, id) > replies_lately(history, post.author_id)
    })
}

// What a child who has a card will have left to write once they've used it.
pub spec fn replies_after_gday(history: History, child_id: Str) -> Int {
  min(-spare_replies(history, child_id), available_posts(history, child_id).size)
}

// ## Quotes

// These differ only in what authors have added under their own posts.
pub spec fn count_the_same(one: History, two: History) -> Bool {
  one.children == two.children
    and one.posts == two.posts
    and one.now == two.now
    and one.replies.filter(is_letter) == two.replies.filter(is_letter)
}

spec fn is_letter(reply: Reply) -> Bool {
  reply.from_id != reply.to_id or reply.kind is not :to_post
}

// So everyone has the same replies to write and posts to reply to, and has heard from the same
// people at the same times. The offers, the card and the ranking are worked out from those.
pub proof fn quotes_count_for_nothing(one: History, two: History, child_id: Str, picked_id: Text?) {
  require count_the_same(one, two)
  claim one.heard_by(child_id) == two.heard_by(child_id)
  claim replies_lately(one, child_id) == replies_lately(two, child_id)
  claim spare_replies(one, child_id) == spare_replies(two, child_id)
  claim available_posts(one, child_id) == available_posts(two, child_id)
  claim every id: Text {
    has_ever_written(one, child_id, id) == has_ever_written(two, child_id, id)
  }

  claim every id: Text { may_greet(one, child_id, id) == may_greet(two, child_id, id) }
  claim (turn(one, child_id, picked_id) is :write_back(_))
    == (turn(two, child_id, picked_id) is :write_back(_))

  proof same_letters(
    one,
    two,
    it => it.to_id == child_id and is_real(it) and one.children.has(it.from_id),
  )
  proof same_letters(
    one,
    two,
    it => it.to_id == child_id
      and is_real(it)
      and one.children.has(it.from_id)
      and one.now - it.sent_at < 336h,
  )
  proof same_letters(one, two, it => it.from_id == child_id and it.was_offered and is_real(it))
  proof filter_same(
    one.posts,
    post => is_available(one, child_id, post),
    post => is_available(two, child_id, post),
  )
}

// Lemmas for that: a filter that only letters pass finds the same ones, whatever authors have
// added.
proof fn same_letters(one: History, two: History, is_wanted: fn(Reply) -> Bool) {
  require count_the_same(one, two)
  require every reply: Reply { is_letter(reply) or not is_wanted(reply) }
  claim one.replies.filter(is_wanted) == two.replies.filter(is_wanted)

  proof among_letters(one.replies, is_wanted)

  // The prover finds this step by itself, but the argument needs both sides.
  proof among_letters(two.replies, is_wanted)
}

proof fn among_letters(replies: [Reply], is_wanted: fn(Reply) -> Bool) {
  require every reply: Reply { is_letter(reply) or not is_wanted(reply) }
  claim replies.filter(is_wanted) == replies.filter(is_letter).filter(is_wanted)

  if replies.size > 0 { among_letters(replies[..replies.size - 1], is_wanted) }
}

// ## Harms that must never happen

// A reply that's hidden, or to oneself, doesn't change whether anyone may post.
pub proof fn uncounted_replies_change_nothing(
  without: History,
  within: History,
  at: Int,
  child_id: Str,
  picked_id: Text?,
) {
  require 0 <= at < within.replies.size
  require within.replies[at].is_hidden or within.replies[at].from_id == within.replies[at].to_id
  require without.replies == within.replies[..at] + within.replies[at + 1..]
  require without.children == within.children and without.posts == within.posts
  claim (turn(within, child_id, picked_id) is :write_back(_))
    == (turn(without, child_id, picked_id) is :write_back(_))
}

// However often the writer of `reply` writes to its post, that adds at most one to what anyone has
// heard.
pub proof fn a_string_counts_once(without: History, within: History, reply: Reply, child_id: Str) {
  require without.replies
    == within.replies.filter(it => it.from_id != reply.from_id or it.thread_id != reply.thread_id)
  require without.children == within.children and without.now == within.now
  claim within.heard_lately(child_id) <= without.heard_lately(child_id) + 1

  all = strings_in(recent_replies(within, child_id))
  others = strings_in(recent_replies(without, child_id))
  prove every it in recent_replies(within, child_id) {
    (it.from_id == reply.from_id and it.thread_id == reply.thread_id)
      or recent_replies(without, child_id).has(it)
  }

  prove every it in recent_replies(within, child_id) {
    others.with_key((reply.from_id, reply.thread_id)).has((it.from_id, it.thread_id))
  }

  prove others.with_key((reply.from_id, reply.thread_id)).has_all(all)
}

// A child who has to write back is never left with nothing that they can do.
pub proof fn nobody_is_stuck(history: History, child_id: Str, picked_id: Text?) {
  claim if turn(history, child_id, picked_id) is :write_back(offered) {
    any post in offered { not post.is_hidden and post.author_id != child_id }
  }
}

// A child with no post left to reply to may post, whatever card they have or have picked.
pub proof fn a_card_holds_nobody_up(history: History, child_id: Str, picked_id: Text?) {
  require every post in history.posts { not is_available(history, child_id, post) }
  claim turn(history, child_id, picked_id) is not :write_back(_)
}

// Picked or not, a card is never for oneself, a teacher, a leaver or someone who was just greeted.
pub proof fn a_card_pesters_nobody(history: History, child_id: Str, picked_id: Text?) {
  claim if card(history, child_id, picked_id) is some(id) { may_greet(history, child_id, id) }
}

// ## Lemmas for replies.send and gdays.send

// A real reply to an available post leaves its writer just that one fewer to reply to.
pub proof fn replies_to_one_post(before: History, after: History, reply: Reply) {
  require after.children == before.children and after.posts == before.posts
  require have_different_ids(before.posts)
  require after.replies.has(reply)
  require every other in before.replies { after.replies.has(other) }
  require every other in after.replies { other == reply or before.replies.has(other) }
  require reply.kind is :to_post
  require is_real(reply) and has_post(available_posts(before, reply.from_id), reply.thread_id)
  claim available_posts(after, reply.from_id).size
    == available_posts(before, reply.from_id).size - 1

  proof count_differs_at(
    before.posts,
    before.posts.find_where(post => post.id == reply.thread_id) else 0,
    post => is_available(before, reply.from_id, post),
    post => is_available(after, reply.from_id, post),
  )
}

// A g'day leaves its writer the same posts to reply to.
pub proof fn replies_to_no_post(before: History, after: History, child_id: Str) {
  require after.children == before.children and after.posts == before.posts
  require every other in before.replies { after.replies.has(other) }
  require every other in after.replies { other.kind is :gday or before.replies.has(other) }
  claim available_posts(after, child_id) == available_posts(before, child_id)

  proof filter_same(
    before.posts,
    post => is_available(before, child_id, post),
    post => is_available(after, child_id, post),
  )
}
