// The line above an author's words that says which reply they're responding to.
import unicode

pub data Quote { writer: Text, words: Text, is_hidden: Bool }

const most_letters = 200

// `text` is the whole of the reply. A flag or a letter with an accent is several characters, and is
// left out if the cut would split it.
pub fn Quote.new(writer: Str, text: Str, is_hidden: Bool) -> Quote {
  words = if text.char_count() <= most_letters {
    Text(text)
  } else {
    "{text[..unicode.grapheme_start(text, text.first_chars(most_letters).size)]}…"
  }

  Quote { writer, words, is_hidden }
}
