import unicode

// Whether the text has something to read, and no more than `most` characters.
pub fn is_written(text: Str, most: Int) -> Bool { may_be_saved(text, most) and has_words(text) }

// Spaces, invisible and control characters and the blank braille cell don't count, or a child could
// earn a post with an empty reply.
pub fn has_words(text: Str) -> Bool {
  text.chars.any(
    char => is_visible(char) and char is not '\u{0}'..='\u{1f}' | '\u{7f}'..='\u{9f}' | '\u{2800}'
  )
}

// What earlier releases let in. Saved rows are read by this, so it can't be made stricter.
pub fn may_be_saved(text: Str, most: Int) -> Bool {
  text.char_count() <= most and text.chars.any(char => is_visible(char))
}

fn is_visible(char: Char) -> Bool {
  not unicode.is_default_ignorable(char) and not unicode.trim("{char}").is_empty()
}

expect is_written("Hi", 2) and is_written("🐪", 1)
expect not is_written("Hi!", 2)
expect not is_written(each("", " \n", "\u{a0}", "\u{200b} \u{3164}"), 10)
