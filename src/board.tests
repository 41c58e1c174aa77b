import random
import test_tabs { BrowserTab, css, open_tab }
import server/scenarios { TestClient, anonymous, wait }
import ./helpers { as_teacher, enrolled, id_of, post }
import ./main { play }
import ./people
import ./tab_helpers { draw_line, open_pad, sign_in_by_form }

test "a visitor can't read the board or post on it" with scenarios {
  play(() => {
    expect anonymous().send(Server.board.page(none, none)) fails e and e.kind is :signed_out
    expect post(anonymous()) fails e and e.kind is :signed_out
  })
}

test "someone who has left isn't listed as a classmate, but their posts stay" with scenarios {
  play(() => {
    (teacher, tom, mia, zac) = (as_teacher(), enrolled("Tom"), enrolled("Mia"), enrolled("Zac"))
    _ = post(zac)
    teacher.send(Server.people.set_left(id_of(zac), true))
    expect tom.send(Server.board.classmates()).map(it => copy it.name) == ["Mia", "Tom", "Teacher"]
    expect mia.send(Server.board.page(none, none)).posts[0].author.name == "Zac"
  })
}

test "the board shows everyone's news, or one person's, newest first" with scenarios, test_tabs {
  play(() => {
    tab = enrolled("Tom").open_tab("/")
    expect tab.is_visible("There's no news here yet.")
    _ = post(enrolled("Mia", "Brolga Downs"), "It rained!")
    tab.click("Share some news")
    tab.click("Animals")
    tab.type("Your news", "We have a new foal.")
    tab.click("Put it on the board")
    expect tab.texts(css(".board .words")) == ["We have a new foal.", "It rained!"]
    expect tab.texts(css(".board strong")) == ["Tom", "Mia"]
    expect tab.attribute(css(".board article:first-child .stamp"), "aria-label") == "Animals"

    tab.click("News from Mia")
    expect tab.texts(css(".board .words")) == ["It rained!"]
  })
}

test "an empty post is explained, and an unsent one outlasts a reload" with scenarios, test_tabs {
  play(() => {
    tab = enrolled("Tom").open_tab("/share")
    tab.click("Put it on the board")
    expect tab.is_visible("Write your news here, in up to 2,000 letters.")
    tab.type("Your news", "We have a new foal.")
    tab.reload()
    expect tab.value("Your news") == "We have a new foal."
    tab.click("Put it on the board")
    tab.visit("/share")
    expect tab.value("Your news") == ""
  })
}

// Gets a new code from the teacher and uses it, which leaves the tab at the sign-in form.
fn reset_password(tab: BrowserTab, id: Str) {
  tab.visit("/welcome#{as_teacher().send(Server.people.new_code(id))}")
  tab.type("Choose a password", "a-password")
  tab.click("Save my password")
  tab.click("Sign in with it")
}

test "a child who needs a new password keeps their unsent post" with scenarios, test_tabs {
  play(() => {
    (mia_id, tab) = (id_of(enrolled("Mia")), open_tab("/share"))
    sign_in_by_form(tab, "mia", "a-password")
    tab.type("Your news", "We have a new foal.")
    reset_password(tab, mia_id)
    sign_in_by_form(tab, "mia", "a-password")
    tab.visit("/share")
    expect tab.value("Your news") == "We have a new foal."
  })
}

type Parting = signs_out | session_runs_out | own_new_code | siblings_new_code

test "however a shared device changes hands, each child finds their own unsent post"
    with scenarios, test_tabs {
  (parting, does_sibling_write) = (each(Parting.all), each(false, true))
  play(() => {
    (mia_id, tom_id) = (id_of(enrolled("Mia")), id_of(enrolled("Tom")))
    var tab = open_tab("/share")
    sign_in_by_form(tab, "mia", "a-password")
    tab.click("Animals")
    tab.type("Your news", "We have a new foal.")
    match parting {
      :signs_out => tab.click("Sign out")
      :session_runs_out => {
        tab.close()
        wait(24h * 45)
        tab = open_tab("/share")
      }
      :own_new_code => reset_password(tab, mia_id)
      :siblings_new_code => reset_password(tab, tom_id)
    }

    if does_sibling_write {
      sign_in_by_form(tab, "tom", "a-password")
      tab.visit("/share")
      expect tab.value("Your news") == ""
      tab.type("Your news", "The dam is full.")
      tab.click("Sign out")
    }

    sign_in_by_form(tab, "mia", "a-password")
    tab.visit("/share")
    expect tab.value("Your news") == "We have a new foal."
    expect tab.attribute("Animals", "aria-pressed") == "true"
  })
}

test "an unsent post from an earlier release is still there, until it's sent"
    with scenarios, test_tabs {
  play(() => {
    tab = enrolled("Mia").open_tab("/")
    tab.store(:local, "unsent_post", `{"topic":"animals","text":"A foal!","drawing":[]}`)
    tab.click("Share some news")
    tab.click("Weather")
    expect tab.value("Your news") == "A foal!"
    tab.click("Put it on the board")
    tab.visit("/share")
    expect tab.value("Your news") == ""
  })
}

test "older posts start where the first page ends" with scenarios, test_tabs {
  play(() => {
    teacher = as_teacher()
    for number in 1..=20 { _ = post(teacher, "{number}") }
    tab = teacher.open_tab("/")
    expect tab.count(css(".board article")) == 18
    tab.click("Older posts")
    expect tab.texts(css(".board .words")) == ["2", "1"]
    tab.click("Newest posts")
    expect tab.texts(css(".board .words"))[0] == "20"
  })
}

test "a classmate sees the picture that a child drew, less what they undid"
    with scenarios, test_tabs {
  play(() => {
    tab = open_pad()
    tab.type("Your news", "Our windmill.")
    tab.click("Blue")
    draw_line(tab, [(0.1, 0.1), (0.5, 0.2), (0.9, 0.5)])
    draw_line(tab, [(0.3, 0.3)])
    tab.reload()
    tab.click("Undo")
    tab.click("Put it on the board")

    toms = enrolled("Tom").open_tab("/")
    expect toms.attribute(css(".picture path"), "d") == "M60,60 L60,60 300,120 540,300"
    expect toms.attribute(css(".picture path"), "stroke") == "#3b8fd1"
  })
}

test "a hand that touches the paper doesn't erase the line that's being drawn"
    with scenarios, test_tabs {
  play(() => {
    (tab, paper) = (open_pad(), css(".paper"))
    width = tab.bounding_box(paper).width
    tab.finger_down(paper, 0.1 * width, 0.1 * width)
    tab.finger_move(paper, 0.5 * width, 0.1 * width)
    tab.finger_down(paper, 0.9 * width, 0.5 * width, finger: 2)
    tab.finger_up(finger: 2)
    tab.finger_up()
    expect tab.count(css(".paper path[d^='M60,60 '][d$=' 300,60']")) == 1
  })
}

// Each finger moves along a row of its own, 30 points of the paper at a time.
test "a picture has just the lines that were drawn, however many fingers overlap"
    with scenarios, test_tabs {
  set_time_limit(5m)
  seed = each(1..=5)
  play(() => {
    (tab, paper) = (open_pad(), css(".paper"))
    scale = tab.bounding_box(paper).width / 600.0
    var rng = random.new(u64(seed)), lines = List<(Int, Int, Int)>()
    var reached = [30, 30, 30], started: List<Int?> = [none, none, none]
    for step in 0..27 {
      is_ending = step >= 24
      finger = if is_ending { step - 24 } else { rng.below(3) }
      row = 90 * (finger + 1)
      if started[finger] is some(start) and (is_ending or rng.below(3) == 0) {
        tab.finger_up(finger: finger + 1)
        lines.push((start, reached[finger], row))
        started[finger] = none
      } else if not is_ending {
        reached[finger] += 30
        (x, y) = (F64(reached[finger]) * scale, F64(row) * scale)
        if started[finger] is none {
          tab.finger_down(paper, x, y, finger: finger + 1)
          started[finger] = reached[finger]
        } else {
          tab.finger_move(paper, x, y, finger: finger + 1)
        }
      }
    }

    tab.right_click(paper)
    tab.type("Your news", "Look!")
    tab.click("Put it on the board")
    drawing = copy as_teacher().send(Server.board.page(none, none)).posts[0].drawing
    expect drawing.size == lines.size
    for i, (start, end, row) in lines {
      points = drawing[i].points
      expect points.all(point => point.1 == row) and points[0].0 == start
      expect (points[points.size - 1].0 - end).abs() < 6  // The pad leaves out shorter steps.
    }
  })
}

test "the server takes the fullest picture, but none that's larger or off the paper"
    with scenarios {
  play(() => {
    teacher = as_teacher()
    for (point, count, is_taken) in [
      ("[600,360]", 4_000, true), ("[1,1]", 4_001, false), ("[601,1]", 1, false), ("", 0, false),
    ] {
      points = List.filled(count, point).join(",")
      stroke = `{"crayon":"red","is_thick":false,"points":[` + points + "]}"
      body = `{"topic":"home","text":"Look!","drawing":[` + stroke + "]}"
      answer = teacher.with_header("idempotency-key", "{count}").post("/_calls/board/share", body)
      expect (answer.status() == 200) == is_taken
    }

    expect teacher.send(Server.board.page(none, none)).posts.size == 1
  })
}

test "the Board link leads back to the board" with scenarios, test_tabs {
  play(() => {
    tab = enrolled("Mia").open_tab("/mailbag")
    tab.click("Board")
    expect tab.is_visible("The class board")
  })
}
