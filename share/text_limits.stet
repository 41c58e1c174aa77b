import unicode

// Whether the text has something to read, and no more than `most` characters. Spaces and invisible
// characters don't count as something, or a child could earn a post with an empty reply.
pub fn is_written(text: Str, most: Int) -> Bool {
  text.char_count() <= most and text.chars.any(char => is_visible(char))
}

fn is_visible(char: Char) -> Bool {
  not unicode.is_default_ignorable(char) and not unicode.trim("{char}").is_empty()
}

expect is_written("Hi", 2) and is_written("🐪", 1)
expect not is_written("Hi!", 2)
expect not is_written(each("", " \n", "\u{a0}", "\u{200b} \u{3164}"), 10)
