// The facts about who has written to whom, with none of the words. steering.stet decides from
// these.
import ../share/lately { lately_days }
import ./promises {
  available_posts, has_replied_to, recent_replies, replies_by, replies_lately, strings_in,
}
import ./rows { Post, Reply }

// `children` are the ids of those who are in the class now, in the order that they were added. The
// rows are oldest first.
pub data History { children: List<Text>, posts: List<Post>, replies: List<Reply>, now: Moment }

// A hidden reply counts for nothing, and nor does a reply to oneself.
pub fn counts(reply: Reply) -> Bool {
  claim result == (not reply.is_hidden and reply.from_id != reply.to_id)

  not (reply.is_hidden or reply.from_id == reply.to_id)
}

// All of one child's replies to one post count as one, and so do their letters in one conversation.
pub fn tally(replies: [Reply]) -> Int {
  claim result == strings_in(replies).size()

  Set.of(replies.map(reply => (copy reply.from_id, copy reply.thread_id))).size
}

fn History.is_lately(self, at: Moment) -> Bool { @now - at < 24h * lately_days }

pub fn History.is_recent(self, reply: Reply) -> Bool { @is_lately(reply.sent_at) }

pub fn History.sent_by(self, child_id: Str) -> List<Reply> {
  claim result == replies_by(self, child_id)

  @replies.filter(reply => reply.from_id == child_id)
}

// The replies that a child has had from their classmates.
pub fn History.heard_by(self, child_id: Str) -> List<Reply> {
  @replies.filter(
    reply => reply.to_id == child_id and counts(reply) and @children.has(reply.from_id)
  )
}

pub fn History.heard_lately(self, child_id: Str) -> Int {
  claim result == replies_lately(self, child_id)

  recent = @heard_by(child_id).filter(reply => @is_recent(reply))
  prove recent == recent_replies(self, child_id)
  tally(recent)
}

pub fn History.last_heard_at(self, child_id: Str) -> Moment? { @heard_by(child_id).last()?.sent_at }

pub fn History.has_written(self, from_id: Str, to_id: Str) -> Bool {
  @replies.any(reply => reply.from_id == from_id and reply.to_id == to_id and counts(reply))
}

// A hidden g'day counts here, so that an unkind one can't be followed by another.
pub fn History.has_greeted_lately(self, from_id: Str, to_id: Str) -> Bool {
  @replies.any(
    reply => reply.kind is :gday
      and reply.from_id == from_id
      and reply.to_id == to_id
      and @is_recent(reply)
  )
}

// The classmates' posts that a child could be offered, oldest first.
pub fn History.posts_to_reply_to(self, child_id: Str) -> List<Post> {
  claim result == available_posts(self, child_id)

  sent =
    @replies.filter(reply => reply.from_id == child_id and reply.kind is :to_post and counts(reply))
  replied_to = Set.of(sent.map(reply => copy reply.thread_id))
  prove every id: Text { replied_to.has(id) == has_replied_to(self, child_id, id) }
  @posts.filter(post => {
    post.author_id != child_id
      and @children.has(post.author_id)
      and not post.is_hidden
      and not replied_to.has(post.id)
  })
}

pub fn History.has_posted(self, child_id: Str) -> Bool {
  @posts.any(post => post.author_id == child_id)
}

pub fn History.has_news_up(self, child_id: Str) -> Bool {
  @posts.any(
    post => post.author_id == child_id and not post.is_hidden and @is_lately(post.posted_at)
  )
}

// How many replies a child has to write to earn one more post. Each earned post needs a reply of
// its own, so this is over 1 if the teacher has hidden one that was already used.
pub fn History.replies_owed(self, child_id: Str) -> Int {
  used = @posts.count(post => post.author_id == child_id and post.was_earned)
  written =
    @replies.count(reply => reply.from_id == child_id and reply.was_offered and counts(reply))
  used + 1 - written
}
