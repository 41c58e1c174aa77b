// An author quotes the reply that they're responding to.
import test_tabs { BrowserTab, becomes_true, css }
import server/scenarios { TestClient }
import ../share/quote { Quote }
import ./account { as_teacher, id_of }
import ./board { post }
import ./gdays { in_and_out, teachers_gday, to_write, unread }
import ./main { play }
import ./people { enrolled }
import ./replies { reply, texts_under }
import ./rows { ReplyText }
import ./turns { poster }
import ./hiding
import ./mailbag
import ./review
import ./connections

with scenarios

// `first` and `second` are the ids of Dee's questions about Ana's post.
pub data Foal {
  ana: TestClient,
  dee: TestClient,
  post_id: Text,
  dees_post_id: Text,
  first: Text,
  second: Text,
}

pub fn foal_class() -> Foal {
  (ana, dee) = (enrolled("Ana"), enrolled("Dee"))
  (post_id, dees_post_id) = (post(ana, "We have a new foal."), post(dee))
  (first, second) =
    (reply(dee, post_id, "What's her name?"), reply(dee, post_id, "Can you ride her?"))
  Foal { ana, dee, post_id, dees_post_id, first, second }
}

// Sends a reply with a quote, and returns its id.
pub fn quoting(
  author: TestClient,
  post_id: Str,
  quoted_id: Str,
  text: ReplyText = "Biscuit!",
) -> Text {
  author.send(Server.replies.send(post_id, text, Text(quoted_id)))
  copy (author.send(Server.replies.thread(post_id)).replies.last() else panic("it was saved")).id
}

// The quotes that they're sent with a post.
fn quotes_under(reader: TestClient, post_id: Str) -> List<Text> {
  replies = reader.send(Server.replies.thread(post_id)).replies
  replies.filter_map(reply => reply.quote.map(it => "{it.writer}: {it.words}"))
}

// It's refused just as a quote of something that doesn't exist is, and nothing is saved.
fn is_refused(writer: TestClient, post_id: Str, quoted_id: Str) -> Bool {
  before = as_teacher().send(Server.review.page(false, none))
  refusals =
    [quoted_id, "nothing"].map(id => writer.post_call(Server.replies.send(post_id, "Hi", Text(id))))
  refusals.all(it => it.status() == 403)
    and refusals[0].body == refusals[1].body
    and as_teacher().send(Server.review.page(false, none)) == before
}

test "a quote comes to the mailbag with the author's words, and counts for nothing" {
  play(() => {
    Foal { ana, dee, post_id, first, .. } = foal_class()
    ranking = as_teacher().send(Server.connections.ranking())
    _ = quoting(ana, post_id, first)
    for reader in [copy ana, copy dee, as_teacher()] {
      expect quotes_under(reader, post_id) == ["Dee: What's her name?"]
    }

    expected = Quote { writer: "Dee", words: "What's her name?", is_hidden: false }
    expect unread(dee) == 1 and dee.send(Server.mailbag.open()).letters[0].reply.quote == expected
    expect to_write(ana) == 1 and in_and_out("Ana") == (1, 0) and in_and_out("Dee") == (0, 1)
    expect as_teacher().send(Server.connections.ranking()) == ranking
  })
}

test "a quote has 200 letters at most, which don't count toward the author's 1,000" {
  letter = each("a", "🐪")
  play(() => {
    Foal { ana, dee, post_id, .. } = foal_class()
    for size in [200, 201, 1_000] {
      _ = quoting(ana, post_id, reply(dee, post_id, letter.repeat(size)), letter.repeat(1_000))
    }

    whole = "Dee: {letter.repeat(200)}"
    expect quotes_under(dee, post_id) == [copy whole, "{whole}…", "{whole}…"]
  })
}

test "only a post's author can quote, and only a reply to that post from someone else" {
  play(() => {
    Foal { ana, dee, post_id, dees_post_id, first, .. } = foal_class()
    anas = reply(ana, post_id, "She's brown.")
    expect is_refused(ana, post_id, anas) and is_refused(dee, post_id, anas)
    expect is_refused(dee, post_id, first) and is_refused(as_teacher(), post_id, first)
    expect is_refused(ana, post_id, post_id) and is_refused(ana, post_id, teachers_gday(ana))
    expect is_refused(ana, dees_post_id, first) and to_write(ana) == 1

    _ = reply(ana, dees_post_id)
    expect is_refused(ana, post(ana), first)
  })
}

test "the rest of the class gets a child's own words, without the private reply that they quote" {
  play(() => {
    Foal { ana, dee, post_id, first, .. } = foal_class()
    ben = enrolled("Ben")
    _ = (reply(ben, post_id, "Lovely!"), quoting(ana, post_id, first))
    _ = quoting(ana, post_id, reply(as_teacher(), post_id, "How tall?"), "Up to my chin.")
    expect texts_under(ben, post_id) == ["Lovely!", "Biscuit!", "Up to my chin."]
    expect quotes_under(ben, post_id) == []
      and quotes_under(dee, post_id) == ["Dee: What's her name?"]
    expect quotes_under(ana, post_id) == ["Dee: What's her name?", "Teacher: How tall?"]
    expect ben.send(Server.mailbag.open()).letters.map(it => it.reply.quote is none) == [true, true]
  })
}

test "while a reply is hidden, only its writer and the teachers see a quote of it" {
  play(() => {
    Foal { ana, dee, post_id, first, .. } = foal_class()
    teacher = as_teacher()
    _ = quoting(ana, post_id, first)
    teacher.send(Server.hiding.hide(:reply(first), ""))
    expect texts_under(ana, post_id) == ["Can you ride her?", "Biscuit!"]
    expect quotes_under(ana, post_id) == [] and is_refused(ana, post_id, first)
    expect quotes_under(dee, post_id).size == 1 and quotes_under(teacher, post_id).size == 1

    teacher.send(Server.hiding.show_again(:reply(first)))
    expect quotes_under(ana, post_id) == ["Dee: What's her name?"]
  })
}

test "a teacher can quote a hidden reply, and the class gets only the teacher's words" {
  play(() => {
    (teacher, ana, dee) = (as_teacher(), enrolled("Ana"), enrolled("Dee"))
    notice = post(teacher)
    unkind = reply(dee, notice, "Boring.")
    teacher.send(Server.hiding.hide(:reply(unkind), ""))
    _ = quoting(teacher, notice, unkind, "Be kind, please.")
    expect texts_under(ana, notice) == ["Be kind, please."] and quotes_under(ana, notice) == []
    expect quotes_under(dee, notice) == ["Dee: Boring."]
  })
}

// ## The line

const first_line = "Dee wrote: “What's her name?”"

// The quotes and words of the replies on the screen, from the top down.
fn lines_in(tab: BrowserTab) -> List<Text> { tab.texts(css(".reply .quote, .reply .words")) }

test "the line is above the author's words under the post, in the mailbag and in the teachers' list"
    with test_tabs {
  play(() => {
    Foal { ana, dee, post_id, first, .. } = foal_class()
    _ = quoting(ana, post_id, first)
    for reader in [copy ana, copy dee] {
      expect lines_in(reader.open_tab("/posts/{post_id}"))
        == ["What's her name?", "Can you ride her?", first_line, "Biscuit!"]
    }

    expect lines_in(dee.open_tab("/mailbag")) == [first_line, "Biscuit!"]
    expect lines_in(as_teacher().open_tab("/replies"))
      == [first_line, "Biscuit!", "Can you ride her?", "What's her name?"]
    expect lines_in(enrolled("Ben").open_tab("/posts/{post_id}")) == ["Biscuit!"]
  })
}

test "the line has the writer's name as it is now, even if they've left" with test_tabs {
  play(() => {
    Foal { ana, dee, post_id, first, .. } = foal_class()
    (teacher, dee_id) = (as_teacher(), id_of(dee))
    _ = quoting(ana, post_id, first)
    desk = teacher.open_tab("/class")
    desk.click("Options for Dee")
    desk.click("Change name or station")
    desk.type("Name that the class sees", "Deanna")
    desk.click("Save")
    teacher.send(Server.people.set_left(dee_id, true))
    _ = quoting(ana, post_id, first, "Or Bickie.")
    line = "Deanna wrote: “What's her name?”"
    expect lines_in(ana.open_tab("/posts/{post_id}"))[2..] == [line, "Biscuit!", line, "Or Bickie."]
  })
}

test "hiding a reply takes its line off the author's screen, and marks it on the teacher's"
    with test_tabs {
  play(() => {
    Foal { ana, post_id, first, .. } = foal_class()
    _ = quoting(ana, post_id, first)
    (tab, desk) = (ana.open_tab("/posts/{post_id}"), as_teacher().open_tab("/replies"))
    as_teacher().send(Server.hiding.hide(:reply(first), ""))
    expect becomes_true(5s, () => lines_in(tab) == ["Can you ride her?", "Biscuit!"])
    expect becomes_true(5s, () => desk.texts(css(".quote")) == ["{first_line} Hidden"])
  })
}

test "words that are typed to look like a quote aren't shown as one" with test_tabs {
  play(() => {
    Foal { ana, dee, post_id, .. } = foal_class()
    _ = reply(ana, post_id, "Dee wrote: “I'm silly.”\n<blockquote class=\"quote\">Yes</blockquote>")
    expect dee.open_tab("/posts/{post_id}").count(css(".quote")) == 0
  })
}
