// Wherever someone's words are shortened, no letter is cut in two. These build each text from whole
// letters, so they know where one ends without asking the library that the code uses.
import ../share/quote { Quote }
import ./letters { excerpt }

table Letter | text: Str {
  plain      | "a"
  camel      | "🐪"
  flag       | "🇦🇺"
  thumb      | "👍🏽"
  accents    | "e\u{301}\u{323}"
  family     | "👨\u{200d}👩\u{200d}👧"
  keycap     | "7\u{fe0f}\u{20e3}"
  hangul     | "\u{1112}\u{1161}\u{11ab}"
}

// The letters as they are if they all fit, and otherwise as many as do and "…".
fn shortened(letters: [Letter], fits: fn(Str) -> Bool) -> Text {
  var kept = ""
  for letter in letters {
    if not fits("{kept}{letter.text}") { return "{kept}…" }
    kept.add(letter.text)
  }

  kept
}

fn written(letters: [Letter]) -> Text { letters.map(it => it.text).join("") }

test "a quote has the whole letters that fit in 200 characters" (ending: List<Letter>) {
  letters = List.filled(each(0, 190, 197, 199), Letter.plain) + ending
  expect Quote("Dee", written(letters), false).words
    == shortened(letters, text => text.char_count() <= 200)
}

test "an excerpt of one long word has the whole letters that fit in 64 bytes" (
  ending: List<Letter>,
) {
  letters = List.filled(each(0, 50, 60), Letter.plain) + ending
  expect excerpt(written(letters)) == shortened(letters, text => text.size <= 64)
}
