// The line that shows a quote above an author's words.
import test_tabs { becomes_true, css }
import server/scenarios
import ./classes { Foal, foal_class }
import ./helpers { as_teacher, enrolled, id_of, quoting, reply }
import ./hiding
import ./main { play }
import ./people
import ./tab_helpers { first_line, lines_in }

with scenarios, test_tabs

test "the line is above the author's words under the post, in the mailbag and in the teachers' list" {
  play(() => {
    Foal { ana, dee, post_id, first, .. } = foal_class()
    _ = quoting(ana, post_id, first)
    for reader in [copy ana, copy dee] {
      expect lines_in(reader.open_tab("/posts/{post_id}"))
        == ["What's her name?", "Can you ride her?", first_line, "Biscuit!"]
    }

    expect lines_in(dee.open_tab("/mailbag")) == [first_line, "Biscuit!"]
    expect lines_in(as_teacher().open_tab("/replies"))
      == [first_line, "Biscuit!", "Can you ride her?", "What's her name?"]
    expect lines_in(enrolled("Ben").open_tab("/posts/{post_id}")) == ["Biscuit!"]
  })
}

test "the line has the writer's name as it is now, even if they've left" {
  play(() => {
    Foal { ana, dee, post_id, first, .. } = foal_class()
    (teacher, dee_id) = (as_teacher(), id_of(dee))
    _ = quoting(ana, post_id, first)
    desk = teacher.open_tab("/class")
    desk.click("Options for Dee")
    desk.click("Change name or station")
    desk.type("Name that the class sees", "Deanna")
    desk.click("Save")
    teacher.send(Server.people.set_left(dee_id, true))
    _ = quoting(ana, post_id, first, "Or Bickie.")
    line = "Deanna wrote: “What's her name?”"
    expect lines_in(ana.open_tab("/posts/{post_id}"))[2..] == [line, "Biscuit!", line, "Or Bickie."]
  })
}

test "hiding a reply takes its line off the author's screen, and marks it on the teacher's" {
  play(() => {
    Foal { ana, post_id, first, .. } = foal_class()
    _ = quoting(ana, post_id, first)
    (tab, desk) = (ana.open_tab("/posts/{post_id}"), as_teacher().open_tab("/replies"))
    as_teacher().send(Server.hiding.hide(:reply(first), ""))
    expect becomes_true(5s, () => lines_in(tab) == ["Can you ride her?", "Biscuit!"])
    expect becomes_true(5s, () => desk.texts(css(".quote")) == ["{first_line} Hidden"])
  })
}

test "words that are typed to look like a quote aren't shown as one" {
  play(() => {
    Foal { ana, dee, post_id, .. } = foal_class()
    _ = reply(ana, post_id, "Dee wrote: “I'm silly.”\n<blockquote class=\"quote\">Yes</blockquote>")
    expect dee.open_tab("/posts/{post_id}").count(css(".quote")) == 0
  })
}
