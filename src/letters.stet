// A reply as it's shown by itself: in a mailbag, in a conversation or in the teachers' list.
import unicode
import server/backend { User }
import ./access
import ./account { face_of }
import ./replies { ShownReply, show_reply }
import ./rows { Reply }
import ./state { State }

// Open pages rely on these fields, so a letter has them all, and leaves blank those that don't
// apply. The page tells its three kinds apart in one place, `subject_of` in reply_card.stet.
pub data Letter {
  reply: ShownReply,

  // These are for a reply to a post. `excerpt` is the start of that post, and is blank too if the
  // post is hidden from the reader. No post's own words are blank.
  post_id: Text = "",
  post_author: Text = "",
  is_my_post: Bool = false,
  excerpt: Text = "",

  // This is for a g'day or an answer.
  conversation: InConversation? = none,

  // This is for a letter that has come to a mailbag. mailbag.stet says what it is.
  arrival: Text,
}

// `id` is the conversation's.
pub data InConversation { id: Text, is_gday: Bool, to_name: Text, is_to_me: Bool, can_answer: Bool }

// Returns none if the user may not read it.
pub fn show_letter(db: State, user: User, reply: Reply, arrival: Str = "") -> Letter? {
  claim if result is some(letter) {
    letter.reply.id == reply.id
      and access.is_right_quote(db, user, reply.quoted_id, letter.reply.quote)
  }

  shown = try show_reply(db, user, reply)
  (to_name, is_to_me) = (face_of(db, reply.to_id).name, reply.to_id == user.id)
  if reply.kind is not :to_post {
    conversation = InConversation {
      id: reply.thread_id,
      is_gday: reply.kind is :gday,
      to_name,
      is_to_me,
      can_answer: access.can_answer(db, user, reply.id),
    }

    return Letter { reply: shown, conversation, arrival }
  }

  Letter {
    reply: shown,
    post_id: reply.thread_id,
    post_author: to_name,
    is_my_post: is_to_me,
    excerpt: excerpt(access.news(db, user, reply.thread_id)?.text else ""),
    arrival,
  }
}

// The start of a text, which ends at a whole word if it can, and otherwise at a whole letter.
pub fn excerpt(text: Str) -> Text {
  start = text[..unicode.grapheme_start(text, 64)]
  if start.size == text.size { Text(text) } else { "{start.cut_last(' ').0}…" }
}

expect excerpt("It rained.") == "It rained."
expect excerpt("é".repeat(40)) == "{"é".repeat(32)}…"
expect excerpt("{"a".repeat(60)} goanna") == "{"a".repeat(60)}…"
