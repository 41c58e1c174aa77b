// An author quotes the reply that they're responding to. These test the server, and
// quote_line.tests and quote_form.tests the page.
import server/scenarios { TestClient }
import ../share/quote { Quote }
import ./classes { Foal, foal_class }
import ./connections
import ./helpers {
  are_refused_alike, as_teacher, enrolled, in_and_out, post, quotes_under, quoting, reply,
  teachers_gday, texts_under, to_write, unread,
}
import ./hiding
import ./mailbag
import ./main { play }
import ./replies
import ./review

with scenarios

// It's refused just as a quote of something that doesn't exist is, and nothing is saved.
fn cannot_quote(writer: TestClient, post_id: Str, quoted_id: Str) -> Bool {
  before = as_teacher().send(Server.review.page(false, none))
  tries = [quoted_id, "nothing"].map(id => Server.replies.send(post_id, "Hi", Text(id)))
  are_refused_alike(writer, 403, tries)
    and as_teacher().send(Server.review.page(false, none)) == before
}

test "a quote comes to the mailbag with the author's words, and counts for nothing" {
  play(() => {
    Foal { ana, dee, post_id, first, .. } = foal_class()
    ranking = as_teacher().send(Server.connections.ranking())
    _ = quoting(ana, post_id, first)
    for reader in [copy ana, copy dee, as_teacher()] {
      expect quotes_under(reader, post_id) == ["Dee: What's her name?"]
    }

    expected = Quote { writer: "Dee", words: "What's her name?", is_hidden: false }
    expect unread(dee) == 1 and dee.send(Server.mailbag.open()).letters[0].reply.quote == expected
    expect to_write(ana) == 1 and in_and_out("Ana") == (1, 0) and in_and_out("Dee") == (0, 1)
    expect as_teacher().send(Server.connections.ranking()) == ranking
  })
}

test "a quote has 200 letters at most, which don't count toward the author's 1,000" {
  letter = each("a", "🐪")
  play(() => {
    Foal { ana, dee, post_id, .. } = foal_class()
    for size in [200, 201, 1_000] {
      _ = quoting(ana, post_id, reply(dee, post_id, letter.repeat(size)), letter.repeat(1_000))
    }

    whole = "Dee: {letter.repeat(200)}"
    expect quotes_under(dee, post_id) == [copy whole, "{whole}…", "{whole}…"]
  })
}

test "only a post's author can quote, and only a reply to that post from someone else" {
  play(() => {
    Foal { ana, dee, post_id, dees_post_id, first, .. } = foal_class()
    anas = reply(ana, post_id, "She's brown.")
    expect cannot_quote(ana, post_id, anas) and cannot_quote(dee, post_id, anas)
    expect cannot_quote(dee, post_id, first) and cannot_quote(as_teacher(), post_id, first)
    expect cannot_quote(ana, post_id, post_id) and cannot_quote(ana, post_id, teachers_gday(ana))
    expect cannot_quote(ana, dees_post_id, first) and to_write(ana) == 1

    _ = reply(ana, dees_post_id)
    expect cannot_quote(ana, post(ana), first)
  })
}

test "the rest of the class gets a child's own words, without the private reply that they quote" {
  play(() => {
    Foal { ana, dee, post_id, first, .. } = foal_class()
    ben = enrolled("Ben")
    _ = (reply(ben, post_id, "Lovely!"), quoting(ana, post_id, first))
    _ = quoting(ana, post_id, reply(as_teacher(), post_id, "How tall?"), "Up to my chin.")
    expect texts_under(ben, post_id) == ["Lovely!", "Biscuit!", "Up to my chin."]
    expect quotes_under(ben, post_id) == []
      and quotes_under(dee, post_id) == ["Dee: What's her name?"]
    expect quotes_under(ana, post_id) == ["Dee: What's her name?", "Teacher: How tall?"]
    expect ben.send(Server.mailbag.open()).letters.map(it => it.reply.quote is none) == [true, true]
  })
}

test "while a reply is hidden, only its writer and the teachers see a quote of it" {
  play(() => {
    Foal { ana, dee, post_id, first, .. } = foal_class()
    teacher = as_teacher()
    _ = quoting(ana, post_id, first)
    teacher.send(Server.hiding.hide(:reply(first), ""))
    expect texts_under(ana, post_id) == ["Can you ride her?", "Biscuit!"]
    expect quotes_under(ana, post_id) == [] and cannot_quote(ana, post_id, first)
    expect quotes_under(dee, post_id).size == 1 and quotes_under(teacher, post_id).size == 1

    teacher.send(Server.hiding.show_again(:reply(first)))
    expect quotes_under(ana, post_id) == ["Dee: What's her name?"]
  })
}

test "a teacher can quote a hidden reply, and the class gets only the teacher's words" {
  play(() => {
    (teacher, ana, dee) = (as_teacher(), enrolled("Ana"), enrolled("Dee"))
    notice = post(teacher)
    unkind = reply(dee, notice, "Boring.")
    teacher.send(Server.hiding.hide(:reply(unkind), ""))
    _ = quoting(teacher, notice, unkind, "Be kind, please.")
    expect texts_under(ana, notice) == ["Be kind, please."] and quotes_under(ana, notice) == []
    expect quotes_under(dee, notice) == ["Dee: Boring."]
  })
}
