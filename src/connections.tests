import test_tabs { BrowserTab, css }
import server/scenarios { anonymous, wait }
import ./helpers {
  as_teacher, enrolled, first_post, id_of, offered_names, post, poster, reply, standing_of,
}
import ./hiding
import ./mailbag
import ./main { play }
import ./people
import ./rows { Name }

with scenarios

// Twenty days ago, Ava wrote to Tom. Lately Tom has written to two of Mia's posts, Ava to Mia, and
// Mia to Ava. Kit has never posted. None of the other replies count.
fn small_class() {
  (teacher, mia) = (as_teacher(), poster("Mia"))
  mias_second = post(mia)
  (tom, ava) = (poster("Tom"), poster("Ava"))
  toms_post = first_post(tom)
  (kit, leaver) = (enrolled("Kit"), poster("Zac"))
  _ = reply(ava, toms_post)
  wait(24h * 20)
  for writer in [copy tom, copy tom, copy ava] { _ = reply(writer, first_post(mia)) }
  _ = reply(tom, mias_second)
  _ = reply(mia, first_post(ava))

  for writer in [copy tom, copy teacher, copy leaver] { _ = reply(writer, toms_post) }

  _ = reply(mia, first_post(leaver))
  teacher.send(Server.hiding.hide(:reply(reply(kit, toms_post)), ""))
  teacher.send(Server.people.set_left(id_of(leaver), true))
  wait(3h)
}

test "only a teacher gets the ranking or the diagram" with test_tabs {
  play(() => {
    mia = enrolled("Mia")
    expect mia.send(Server.connections.ranking()) fails e and e.kind is :forbidden
    expect mia.send(Server.connections.links(each(false, true))) fails e and e.kind is :forbidden
    expect anonymous().send(Server.connections.ranking()) fails e and e.kind is :signed_out
    expect not mia.open_tab("/").is_visible("Connections")
    expect not mia.open_tab("/connections").is_visible("Who has heard least")
  })
}

test "an empty class has nothing to rank" with test_tabs {
  play(() => {
    expect as_teacher().open_tab("/connections").is_visible("Add your class")
  })
}

test "the ranking counts recent, visible replies between classmates" with test_tabs {
  play(() => {
    small_class()
    desk = as_teacher().open_tab("/")
    desk.click("Connections")
    expect desk.is_visible("Who has heard least")
    expect desk.texts(css(".stats dd")) == ["2 of 4", "3 of 4", "4"]
    columns = [2, 3, 4, 5].map(n => desk.texts(css("tbody tr > :nth-child({n})")))
    expect desk.texts(css("tbody a")) == ["Kit", "Tom", "Ava", "Mia"]
    expect desk.texts(css(".rank")) == ["1", "1", "3", "4"]
    expect columns[0] == ["0", "0", "1", "3"]
    expect columns[1] == ["0", "0", "1", "2"]
    expect columns[2] == ["0", "2", "1", "1"]
    expect columns[3] == ["Never", "2 weeks ago", "3 hours ago", "3 hours ago"]
    bars = [1, 3, 4].map(n => desk.attribute(css("tr:nth-child({n}) .bar"), "style") else "")
    expect bars == ["width: 0%;", "width: 33%;", "width: 100%;"]
    expect desk.texts(css("tr:has(.badge) a")) == ["Kit"]
  })
}

test "five replies to one post count as one, until the last of them is hidden" with test_tabs {
  play(() => {
    (ana, ben, cal, dee, eve) =
      (poster("Ana"), poster("Ben"), poster("Cal"), poster("Dee"), poster("Eve"))
    anas_post = first_post(ana)
    (teacher, fay) = (as_teacher(), enrolled("Fay"))
    string = List.filled_by(5, _ => reply(fay, anas_post))
    for classmate in [ben, cal, dee] {
      for writer in [copy fay, copy ana] { _ = reply(writer, first_post(classmate)) }
    }

    expect offered_names(eve) == ["Cal", "Ben", "Ana"]
    expect standing_of("Ana").heard == 1 and standing_of("Fay").sent == 4
    expect ana.send(Server.mailbag.open()).letters.size == 5
    desk = teacher.open_tab("/connections")
    expect desk.has_text(
      css("main > header"),
      "All of one child's replies to one post count as one.",
    )
    expect desk.texts(css("tbody a")) == ["Eve", "Fay", "Ana", "Ben", "Cal", "Dee"]
    for period in ["Last 14 days", "All time"] {
      desk.click(period)
      expect labels(desk, ".arrow").has("Fay to Ana: 1 reply")
    }

    for i, id in string {
      teacher.send(Server.hiding.hide(:reply(id), ""))
      expect standing_of("Ana").heard == if i < 4 { 1 } else { 0 }
    }
  })
}

// The replies are at noon on 1 and 10 March, and the counts are for 11, 20 and 25 March.
test "a string of replies counts as lately until its last is 14 days old" {
  (is_same_post, counts) = each((true, [1, 1, 0]), (false, [2, 1, 0]))
  play(() => {
    (ana, fay) = (poster("Ana"), enrolled("Fay"))
    second = if is_same_post { first_post(ana) } else { post(ana) }
    wait(3h)
    _ = reply(fay, first_post(ana))
    wait(24h * 9)
    _ = reply(fay, second)
    for i, days in [1, 9, 5] {
      wait(24h * days)
      expect standing_of("Ana").heard == counts[i] and standing_of("Fay").sent == counts[i]
    }
  })
}

fn labels(tab: BrowserTab, selector: Str) -> List<Text> {
  List.filled_by(
    tab.count(css(selector)),
    i => tab.name_of(css(":nth-child({i + 1} of {selector})")),
  )
}

test "the diagram has an arrow for each pair, lately or ever" with test_tabs {
  play(() => {
    small_class()
    desk = as_teacher().open_tab("/connections")
    expect labels(desk, ".arrow")
      == ["Tom to Mia: 2 replies", "Ava to Mia: 1 reply", "Mia to Ava: 1 reply"]
    expect desk.texts(css(".seat .name")) == ["Ava", "Kit", "Mia", "Tom"]
    expect desk.texts(css(".seat .tally")) == ["1", "0", "3", "0"]
    expect desk.texts(css(".unheard .name")) == ["Kit", "Tom"]

    widths = [1, 2].map(n => desk.attribute(css(".arrow:nth-child({n}) .curve"), "stroke-width"))
    expect widths == [some("2.5"), some("1.5")]

    desk.click("All time")
    expect desk.texts(css(".seat .tally")) == ["1", "0", "3", "1"]
    desk.click(css("[aria-label='Ava has had 1 reply'] .tally"))
    expect desk.texts(css("aside dd")) == ["Mia (1)", "Mia (1), Tom (1)", "Kit"]
    expect labels(desk, ".is-incoming") == ["Mia to Ava: 1 reply"]
    expect labels(desk, ".is-faded") == ["Tom to Mia: 2 replies"]
  })
}

test "an arrow's head is at the child who got the reply" with test_tabs {
  play(() => {
    (mia, tom, _) = (poster("Mia"), poster("Tom"), poster("Ava"))
    _ = reply(tom, first_post(mia))
    desk = as_teacher().open_tab("/connections")
    (head, seat) =
      (desk.bounding_box(css(".head")), desk.bounding_box(css(".seat:not(.unheard) circle")))
    expect (head.x - seat.x).abs() < seat.width * 1.5 and (head.y - seat.y).abs() < seat.width * 1.5
  })
}

// Returns the names that reach past the diagram's edge, in a class with these children.
fn cut_off_names(names: [Name]) -> List<Text> {
  teacher = as_teacher()
  for i, name in names {
    username = people.Username.of("child{i}") else panic("it's short")
    _ = teacher.send(Server.people.add(name, "", username, :child))
  }

  desk = teacher.open_tab("/connections")
  (frame, shown) = (desk.bounding_box(css(".diagram")), desk.texts(css(".seat .name")))
  expect shown.size == names.size
  var cut_off = List<Text>()
  for i, box in desk.bounding_boxes(css(".seat .name")) {
    if box.x < frame.x or box.x + box.width > frame.x + frame.width { cut_off.push(shown[i]) }
  }

  cut_off
}

test "the diagram has room for a child's whole name" with test_tabs {
  play(() => {
    expect cut_off_names(["Ava", "Christopher Williamson", "Kit", "Maximilian Shaw"]) == []
  })
}

test "names of any length fit at every seat of the diagram" with test_tabs {
  set_time_limit(5m)
  (class_size, length) = (each(1, 3, 4, 30), each(12, 40))
  full_name = "Muhammad Wongawol-Hammond MacNamara-Woodman"
  name = Name.of(full_name.first_bytes(length)) else panic("it has up to 40 letters")
  play(() => { expect cut_off_names(List.filled(class_size, name)) == [] })
}
