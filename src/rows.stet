// The rows that the server saves. What a post or a reply says is kept apart from the facts about
// it, so that code which only needs the facts can't give the words away.
import server/store
import ../share/drawing { Drawing }
import ../share/text_limits { is_written, may_be_saved }
import ../share/topic { Topic }
import ./roles { Role }

// A form shows the message that follows each `where`.
pub type Name = Text where is_written(it, 40), "Enter a name of up to 40 letters."
pub type Station = Text where it.char_count() <= 60, "Keep the station's name to 60 letters."

pub type PostText = Text
  where is_written(it, 2_000), "Write your news here, in up to 2,000 letters."

pub type ReplyText = Text
  where is_written(it, 1_000), "Write your reply here, in up to 1,000 letters."

pub type Note = Text where it.char_count() <= 500, "Keep the note to 500 letters."

// What's already saved may be blank in ways that are now refused, and stays as it is.
pub type SavedName = Text where may_be_saved(it, 40), "Enter a name of up to 40 letters."
pub type SavedPostText = Text where may_be_saved(it, 2_000)
pub type SavedReplyText = Text where may_be_saved(it, 1_000)

// The page names a draft with a UUID when it's first sent.
pub type DraftId = Text where it.size <= 36

// `id` is their account's. Someone who has left can't sign in, and what they wrote stays.
pub data Person { id: Text, name: SavedName, station: Station, role: Role, has_left: Bool = false }

// `was_earned` says that it used up a reply. A first post doesn't, and nor does a free one.
pub data Post {
  id: Text,
  author_id: Text,
  posted_at: Moment,
  was_earned: Bool = false,
  is_hidden: Bool = false,
}

// What a post says.
pub data News { topic: Topic, text: SavedPostText, drawing: Drawing = [] }

// A g'day has no post, and starts a conversation. An answer is to a g'day or to another answer, and
// never to a post. An author's reply to their own post is called an addition.
pub type ReplyKind = to_post | gday | answer(letter_id: Text)

// `thread_id` is the post's id, and `to_id` its author's. A conversation goes by its g'day's id.
// `was_offered` says that the writer had to write back, and was being offered that post or card.
// A quote is saved as just `quoted_id`, so that its name and words can only be that reply's own.
pub data Reply {
  id: Text,
  thread_id: Text,
  from_id: Text,
  to_id: Text,
  sent_at: Moment,
  was_offered: Bool = false,
  is_hidden: Bool = false,
  kind: ReplyKind = :to_post,
  quoted_id: Text? = none,
}

pub Reply is store.Row { thread_id as "post_id" }

// The offered post or the card that a child opened last. `id` is the post's, or the classmate's.
pub data Pick { id: Text, opened_at: Moment }

// Earlier releases saved just the id. Such a pick gives way to any other, as it did then.
pub Pick is store.Row {
  version = 2
  fn upgrade(take id: Text) -> Pick { Pick { id, opened_at: Moment.epoch() } }
}

// A child has asked the teacher to look at this reply. It's removed once a teacher has.
pub data Report { id: Text, reply_id: Text, child_id: Text }
