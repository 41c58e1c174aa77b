// The rules that `State.rules` lists, in the same order. Each compares the data before a change
// with the data after it. Its last two lines have it checked on every save, and proved of every
// mutation.
import server/private_rows { Private }
import server/saved_state { Tx }
import ./roles
import ./rows { Post, Reply, Report }
import ./state { State }

// ## The class list

pub fn only_teachers_change_people(before: State, after: State, edit tx: Tx) {
  holds = after.people.all_changes(before.people, (_, _, _) => roles.is_teacher(tx.role))
  kept = tx.keeps_rule("only a teacher changes who is in the class", holds)
  proved require kept
}

// A letter is shown with its reader's name.
pub fn readers_stay_listed(before: State, after: State, edit tx: Tx) {
  holds = after.people.all_changes(
    before.people,
    (id, _, person) => person is not none or after.replies.count_by(it => it.reader, id) == 0,
  )

  kept = tx.keeps_rule("someone who has had a letter stays on the class list", holds)
  proved require kept
}

// ## Whatever is written

pub fn writing_is_in_own_name(before: State, after: State, edit tx: Tx) {
  State { posts, news, replies, reply_texts, reports, .. } = after
  holds = posts.all_new_values(before.posts, post => post.author_id, id => id == tx.user_id)
    and replies.all_new_values(before.replies, reply => reply.from_id, id => id == tx.user_id)
    and news.all_new_values(before.news, row => row.owner, id => id == tx.user_id)
    and reply_texts.all_new_values(before.reply_texts, row => row.owner, id => id == tx.user_id)
    and reports.all_new_values(before.reports, row => row.owner, id => id == tx.user_id)

  kept = tx.keeps_rule("nobody writes in someone else's name", holds)
  proved require kept
}

// All that can happen to a post or a reply is to be hidden or shown again.
pub fn writing_never_changes(before: State, after: State, edit tx: Tx) {
  keeps_posts = after.posts.all_changes(before.posts, (_, old_post, new_post) => {
    was = old_post else return true
    new_post is some(post) and post == Post { ..was, is_hidden: post.is_hidden }
  })

  keeps_replies = after.replies.all_changes(before.replies, (_, old_reply, new_reply) => {
    was = old_reply else return true
    new_reply is some(reply) and reply == Reply { ..was, is_hidden: reply.is_hidden }
  })

  holds = keeps_posts
    and keeps_replies
    and after.news.all_old_rows(before.news, _ => false)
    and after.reply_texts.all_old_rows(before.reply_texts, _ => false)

  kept = tx.keeps_rule("what's been written is never changed or deleted", holds)
  proved require kept
}

// The ranking goes by these dates.
pub fn writing_is_dated_now(before: State, after: State, edit tx: Tx) {
  holds = after.posts.all_new_values(before.posts, post => post.posted_at, at => at == tx.now)
    and after.replies.all_new_values(before.replies, reply => reply.sent_at, at => at == tx.now)

  kept = tx.keeps_rule("a post or a reply is dated when it's saved", holds)
  proved require kept
}

// The other rules compare a new reply with the data before its change. Two in one change could
// share a turn or a card, or answer the same letter.
pub fn replies_come_one_at_a_time(before: State, after: State, edit tx: Tx) {
  holds = after.replies.size() <= before.replies.size() + 1
  kept = tx.keeps_rule("a change adds at most one reply", holds)
  proved require kept
}

// The page erases a draft that's marked, and would offer it again if the mark went.
pub fn drafts_are_marked_when_posted(before: State, after: State, edit tx: Tx) {
  holds = after.shared_drafts.all_changes(before.shared_drafts, (key, _, marked) => {
    post_id = marked else return false
    key.0 == tx.user_id and after.posts.has(post_id) and not before.posts.has(post_id)
  })

  kept = tx.keeps_rule("a draft is marked as shared only as its writer posts", holds)
  proved require kept
}

// ## Replies to posts

pub fn replies_go_to_authors(before: State, after: State, edit tx: Tx) {
  holds = after.replies.all_new_values(
    before.replies,
    reply => (reply.kind, reply.thread_id, reply.to_id),
    ((kind, post_id, to_id)) => kind is not :to_post
      or after.posts.get(post_id)?.author_id == to_id,
  )

  kept = tx.keeps_rule("a reply goes to the author of its post", holds)
  proved require kept
}

pub fn hidden_posts_take_no_replies(before: State, after: State, edit tx: Tx) {
  holds = after.replies.all_new_values(
    before.replies,
    reply => (reply.kind, reply.thread_id),
    ((kind, post_id)) => kind is not :to_post or after.posts.get(post_id)?.is_hidden == false,
  )

  kept = tx.keeps_rule("a hidden post takes no replies", holds)
  proved require kept
}

pub fn only_authors_quote(before: State, after: State, edit tx: Tx) {
  holds = all_new_replies(before, after, reply => {
    quoted_id = reply.quoted_id else return true
    quoted = before.replies.get(quoted_id) else return false
    reply.kind is :to_post
      and before.posts.get(reply.thread_id)?.author_id == reply.from_id
      and quoted.kind is :to_post
      and quoted.thread_id == reply.thread_id
      and quoted.from_id != reply.from_id
      and (not quoted.is_hidden or roles.is_teacher(tx.role))
  })

  kept = tx.keeps_rule(
    "only a post's author quotes, and only a reply to it from someone else that they can read",
    holds,
  )
  proved require kept
}

// ## G'days and answers

pub fn gdays_follow_the_card(before: State, after: State, edit tx: Tx) {
  holds = all_new_replies(before, after, reply => {
    if reply.kind is not :gday { return true }
    if reply.thread_id != reply.id { return false }
    if before.card_of(tx.user_id, tx.now) == reply.to_id { return true }
    reader = before.people.get(reply.to_id) else return false
    roles.is_teacher(tx.role) and reader.role is :child and not reader.has_left
  })

  kept = tx.keeps_rule("a g'day goes to a child in the class, from a teacher or by a card", holds)
  proved require kept
}

// This doesn't ask who is on the card, so that it holds whatever becomes of that.
pub fn gdays_are_spaced(before: State, after: State, edit tx: Tx) {
  holds = all_new_replies(before, after, reply => {
    if reply.kind is not :gday or roles.is_teacher(tx.role) { return true }
    before.replies.all().values().all(earlier => {
      earlier.kind is not :gday
        or earlier.from_id != reply.from_id
        or earlier.to_id != reply.to_id
        or reply.sent_at - earlier.sent_at >= 336h
    })
  })

  kept = tx.keeps_rule("no child gets two g'days from one classmate within 14 days", holds)
  proved require kept
}

pub fn answers_go_back(before: State, after: State, edit tx: Tx) {
  holds = all_new_replies(before, after, reply => {
    :answer(letter_id) = reply.kind else return true
    letter = before.replies.get(letter_id) else return false
    letter.kind is not :to_post
      and not letter.is_hidden
      and before.people.get(letter.from_id)?.has_left == false
      and reply.thread_id == letter.thread_id
      and reply.from_id == letter.to_id
      and reply.to_id == letter.from_id
  })

  kept = tx.keeps_rule(
    "a letter is answered by the one who got it, unless it's hidden or its writer has left",
    holds,
  )
  proved require kept
}

pub fn letters_are_answered_once(before: State, after: State, edit tx: Tx) {
  holds = after.replies.all_new_values(
    before.replies,
    reply => reply.kind,
    kind => kind is not :answer(id) or before.replies.count_by(it => it.answered, id) == 0,
  )

  kept = tx.keeps_rule("a letter is answered only once", holds)
  proved require kept
}

// ## Turns

// A change adds at most one post, or two could share a turn.
pub fn posts_wait_their_turn(before: State, after: State, edit tx: Tx) {
  had_turn = after.posts.all_changes(before.posts, (_, old_post, new_post) => {
    (none, some(post)) = (old_post, new_post) else return true
    turn = before.turn_of(tx.user_id, tx.now)
    turn is not :write_back(_) and post.was_earned == (turn is :earned)
  })

  holds = had_turn and after.posts.size() <= before.posts.size() + 1
  kept = tx.keeps_rule("a child who has to write back can't post", holds)
  proved require kept
}

pub fn only_offers_earn(before: State, after: State, edit tx: Tx) {
  holds = all_new_replies(before, after, reply => {
    reply.was_offered == match reply.kind {
      :to_post => before.turn_of(tx.user_id, tx.now).is_offering(reply.thread_id)
      :gday => before.turn_of(tx.user_id, tx.now) is :write_back(_)
      :answer(_) => false
    }
  })

  kept = tx.keeps_rule("only a g'day or a reply to an offered post can earn one", holds)
  proved require kept
}

// ## Picks

pub fn picks_are_offered(before: State, after: State, edit tx: Tx) {
  holds = after.picks.all_changes(before.picks, (child_id, _, picked) => {
    child_id == tx.user_id
      and (picked?.id is not some(id)
        or before.turn_of(child_id, tx.now).is_offering(id)
        or before.card_of(child_id, tx.now) == id)
  })

  kept = tx.keeps_rule("a child picks only a post or a card that they're offered", holds)
  proved require kept
}

// A pick may be swapped for another, but only a g'day or a reply to an offered post clears it.
pub fn picks_last_until_a_reply(before: State, after: State, edit tx: Tx) {
  uses_an_offer = any_new_reply(before, after, reply => reply.was_offered or reply.kind is :gday)
  holds = uses_an_offer or after.picks.all_changes(before.picks, (_, _, pick) => pick is not none)
  kept =
    tx.keeps_rule("a pick lasts until the child says g'day or replies to an offered post", holds)
  proved require kept
}

// A pick that was dated ahead would give way to nothing.
pub fn picks_give_way_to_later_ones(before: State, after: State, edit tx: Tx) {
  holds = after.picks.all_changes(before.picks, (child_id, old_row, new_row) => {
    pick = new_row else return true
    if pick.opened_at > tx.now { return false }
    old_pick = old_row else return true
    pick.opened_at >= old_pick.opened_at
      or not (before.turn_of(child_id, tx.now).is_offering(old_pick.id)
        or before.card_of(child_id, tx.now) == old_pick.id)
  })

  kept =
    tx.keeps_rule("a pick that's on offer never gives way to one that was opened before it", holds)
  proved require kept
}

// ## Hiding and reports

pub fn only_teachers_hide(before: State, after: State, edit tx: Tx) {
  is_teacher = roles.is_teacher(tx.role)
  holds = after.posts.all_old_rows(before.posts, _ => is_teacher)
    and after.replies.all_old_rows(before.replies, _ => is_teacher)
    and after.posts.all_new_values(before.posts, post => post.is_hidden, it => is_teacher or not it)
    and after.replies.all_new_values(
      before.replies,
      reply => reply.is_hidden,
      it => is_teacher or not it,
    )
    and after.notes.all_changes(before.notes, (_, _, _) => is_teacher)
    and after.shown_again.all_changes(before.shown_again, (_, _, _) => is_teacher)

  kept = tx.keeps_rule("only a teacher hides something, or shows it again", holds)
  proved require kept
}

pub fn only_teachers_close_reports(before: State, after: State, edit tx: Tx) {
  holds = after.reports.all_old_rows(before.reports, _ => roles.is_teacher(tx.role))
  kept = tx.keeps_rule("only a teacher closes a report", holds)
  proved require kept
}

// Only `State.rules` may look inside a report for this, so it passes `open`.
pub fn writers_leave_reports_open(
  before: State,
  after: State,
  edit tx: Tx,
  open: fn(Private<Report>) -> Report?,
) {
  holds = after.reports.all_old_rows(before.reports, stored => {
    report = open(stored) else return false
    before.replies.get(report.reply_id)?.from_id != tx.user_id
      or before.people.all()
        .values()
        .all(person => person.id == tx.user_id or person.role is :child or person.has_left)
  })

  kept = tx.keeps_rule(
    "while the class has another teacher, no teacher closes a report of their own words",
    holds,
  )
  proved require kept
}

// ## Mailbags

pub fn only_owners_mark_mail(before: State, after: State, edit tx: Tx) {
  holds = after.read_marks.all_changes(
    before.read_marks,
    (person_id, _, _) => person_id == tx.user_id,
  ) and after.read_additions.all_changes(before.read_additions, (key, _, _) => key.0 == tx.user_id)

  kept = tx.keeps_rule("nobody opens someone else's mailbag", holds)
  proved require kept
}

// ## What the rules share

inline fn all_new_replies(before: State, after: State, is_true_of: fn(Reply) -> Bool) -> Bool {
  after.replies.all_changes(before.replies, (_, old_reply, new_reply) => {
    (none, some(reply)) = (old_reply, new_reply) else return true
    is_true_of(reply)
  })
}

inline fn any_new_reply(before: State, after: State, is_true_of: fn(Reply) -> Bool) -> Bool {
  not all_new_replies(before, after, reply => not is_true_of(reply))
}
