// The line above an author's words that says which reply they're responding to.
pub data Quote { writer: Text, words: Text, is_hidden: Bool }

const most_letters = 200

// `text` is the whole of the reply.
pub fn Quote.new(writer: Str, text: Str, is_hidden: Bool) -> Quote {
  words = if text.char_count() <= most_letters {
    Text(text)
  } else {
    "{text.first_chars(most_letters)}…"
  }

  Quote { writer, words, is_hidden }
}
