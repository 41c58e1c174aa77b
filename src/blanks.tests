// Text that has nothing to read is treated as spaces are, wherever it's entered.
import json
import test_tabs { css }
import unicode
import server/scenarios { TestClient }
import ../share/text_limits { is_written }
import ./account
import ./board
import ./helpers {
  answered, as_teacher, cannot_post, enrolled, first_post, id_of, poster, reply, teachers_gday,
}
import ./hiding
import ./main { play }
import ./replies
import ./rows { SavedName, SavedPostText, SavedReplyText }
import ./turns

fn is_blank(char: Char) -> Bool {
  char.is_space()
    or unicode.is_default_ignorable(char)
    or unicode.category(char).label == "Cc"
    or char == '\u{2800}'
}

test "a character is something to read unless it's a space, invisible, a control or blank braille" {
  set_time_limit(2m)
  for code in 0..=0x10ffff {
    char = Char.of(u32(code)) else continue
    expect (code, is_written("{char}", 1)) == (code, not is_blank(char))
  }
}

const blanks: List<Text> = [
  "\u{2800}",
  "\u{0}",
  "\u{7}",
  "\u{7f}",
  "\u{9f}",
  "\u{2800} \u{1}\u{200b}",
]

// This doesn't go through the page's types, which would stop a blank first. TEXT marks its place.
fn answer_to(client: TestClient, path: Str, body: Str, text: Text) -> (Int, Text) {
  sent = body.replace("TEXT", json.encode(text))
  answer = client.with_header("idempotency-key", "{Random.below(1_000_000_000)}")
    .post("/_calls/{path}", sent)
  (Int(answer.status()), "{answer.body}")
}

test "the server refuses a blank post, reply, letter or name as it does spaces" with scenarios {
  play(() => {
    (teacher, tom) = (as_teacher(), poster("Tom"))
    letter_id = answered(tom, teachers_gday(tom))
    for (path, body) in [
      ("gdays/send_as_teacher", `{"text":TEXT,"to_id":"` + id_of(tom) + `"}`),
      ("conversations/answer", `{"text":TEXT,"letter_id":"` + letter_id + `"}`),
      ("board/share", `{"topic":"home","text":TEXT}`),
      ("replies/send", `{"text":TEXT,"post_id":"` + first_post(tom) + `"}`),
      ("people/add", `{"name":TEXT,"station":"","username":"mia","role":"child"}`),
    ] {
      refusal = answer_to(teacher, path, body, "  ")
      expect 400 <= refusal.0 < 500
      for blank in blanks { expect answer_to(teacher, path, body, blank) == refusal }
      expect answer_to(teacher, path, body, "\u{2800}.\u{7}").0 == 200
    }
  })
}

test "the server refuses a child's g'day that's blank or too long" with scenarios {
  play(() => {
    (mia, body) = (poster("Mia"), `{"text":TEXT,"to_id":"` + id_of(enrolled("Tom")) + `"}`)
    refusal = answer_to(mia, "gdays/send", body, "  ")
    expect 400 <= refusal.0 < 500
    for text in blanks + ["🐪".repeat(1_001)] {
      expect answer_to(mia, "gdays/send", body, text) == refusal
    }

    expect answer_to(mia, "gdays/send", body, "🐪".repeat(1_000)).0 == 200
  })
}

test "nobody can be renamed to a blank" with scenarios, test_tabs {
  blank = each(" ", "\u{2800}", "\u{7}")
  play(() => {
    (mia, tab) = (enrolled("Mia"), as_teacher().open_tab("/class"))
    tab.click("Options for Mia")
    tab.click("Change name or station")
    tab.type("Name that the class sees", blank)
    tab.click("Save")
    expect tab.texts(css(".field-error")) == ["Enter a name of up to 40 letters."]
    expect mia.send(Server.account.me()).name == "Mia"
  })
}

test "a blank note doesn't replace a teacher's" with scenarios {
  play(() => {
    (teacher, mia, tom) = (as_teacher(), poster("Mia"), enrolled("Tom"))
    unkind = reply(tom, first_post(mia))
    teacher.send(Server.hiding.hide(:reply(unkind), "Be kind."))
    for blank in blanks { teacher.send(Server.hiding.hide(:reply(unkind), blank)) }
    expect tom.send(Server.replies.thread(first_post(mia))).replies[0].note == "Be kind."
  })
}

test "a blank that's already saved can still be read from the store" {
  blank = blanks[each(0..blanks.size)]
  expect SavedName.of(blank) == blank
  expect SavedPostText.of(blank) == blank and SavedReplyText.of(blank) == blank
}

test "a reply or a post that only looks written is refused as an empty one is"
    with scenarios, test_tabs {
  play(() => {
    (eve, tom) = (poster("Eve"), poster("Tom"))
    tab = eve.open_tab("/posts/{first_post(tom)}")
    tab.type("Write back to Tom", "\u{2800} \u{1}")
    tab.click("Send")
    expect tab.is_visible("Write your reply here, in up to 1,000 letters.") and cannot_post(eve)

    tab.type("Write back to Tom", "🐪")
    tab.click("Send")
    expect eve.send(Server.turns.mine()) is :earned
    tab.click("Share some news")
    tab.type("Your news", "\u{7}")
    tab.click("Put it on the board")
    expect tab.is_visible("Write your news here, in up to 2,000 letters.")
    expect eve.send(Server.board.page(none, none)).posts.size == 2
  })
}
