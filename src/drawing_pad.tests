// A child draws a picture for their post.
import random
import test_tabs { css }
import server/scenarios
import ./board
import ./helpers { as_teacher, enrolled }
import ./main { play }
import ./tab_helpers { draw_line, open_pad }

with scenarios

test "a classmate sees the picture that a child drew, less what they undid" with test_tabs {
  play(() => {
    tab = open_pad()
    tab.type("Your news", "Our windmill.")
    tab.click("Blue")
    draw_line(tab, [(0.1, 0.1), (0.5, 0.2), (0.9, 0.5)])
    draw_line(tab, [(0.3, 0.3)])
    tab.reload()
    tab.click("Undo")
    tab.click("Put it on the board")

    toms = enrolled("Tom").open_tab("/")
    expect toms.attribute(css(".picture path"), "d") == "M60,60 L60,60 300,120 540,300"
    expect toms.attribute(css(".picture path"), "stroke") == "#3b8fd1"
  })
}

test "a hand that touches the paper doesn't erase the line that's being drawn" with test_tabs {
  play(() => {
    (tab, paper) = (open_pad(), css(".paper"))
    width = tab.bounding_box(paper).width
    tab.finger_down(paper, 0.1 * width, 0.1 * width)
    tab.finger_move(paper, 0.5 * width, 0.1 * width)
    tab.finger_down(paper, 0.9 * width, 0.5 * width, finger: 2)
    tab.finger_up(finger: 2)
    tab.finger_up()
    expect tab.count(css(".paper path[d^='M60,60 '][d$=' 300,60']")) == 1
  })
}

// Each finger moves along a row of its own, 30 points of the paper at a time.
test "a picture has just the lines that were drawn, however many fingers overlap" with test_tabs {
  set_time_limit(5m)
  seed = each(1..=5)
  play(() => {
    (tab, paper) = (open_pad(), css(".paper"))
    scale = tab.bounding_box(paper).width / 600.0
    var rng = random.new(u64(seed)), lines = List<(Int, Int, Int)>()
    var reached = [30, 30, 30], started: List<Int?> = [none, none, none]
    for step in 0..27 {
      is_ending = step >= 24
      finger = if is_ending { step - 24 } else { rng.below(3) }
      row = 90 * (finger + 1)
      if started[finger] is some(start) and (is_ending or rng.below(3) == 0) {
        tab.finger_up(finger: finger + 1)
        lines.push((start, reached[finger], row))
        started[finger] = none
      } else if not is_ending {
        reached[finger] += 30
        (x, y) = (F64(reached[finger]) * scale, F64(row) * scale)
        if started[finger] is none {
          tab.finger_down(paper, x, y, finger: finger + 1)
          started[finger] = reached[finger]
        } else {
          tab.finger_move(paper, x, y, finger: finger + 1)
        }
      }
    }

    tab.right_click(paper)
    tab.type("Your news", "Look!")
    tab.click("Put it on the board")
    drawing = copy as_teacher().send(Server.board.page(none, none)).posts[0].drawing
    expect drawing.size == lines.size
    for i, (start, end, row) in lines {
      points = drawing[i].points
      expect points.all(point => point.1 == row) and points[0].0 == start
      expect (points[points.size - 1].0 - end).abs() < 6  // The pad leaves out shorter steps.
    }
  })
}

test "the server takes the fullest picture, but none that's larger or off the paper" {
  play(() => {
    teacher = as_teacher()
    for (point, count, is_taken) in [
      ("[600,360]", 4_000, true), ("[1,1]", 4_001, false), ("[601,1]", 1, false), ("", 0, false),
    ] {
      points = List.filled(count, point).join(",")
      stroke = `{"crayon":"red","is_thick":false,"points":[` + points + "]}"
      body = `{"topic":"home","text":"Look!","drawing":[` + stroke + "]}"
      answer = teacher.with_header("idempotency-key", "{count}").post("/_calls/board/share", body)
      expect (answer.status() == 200) == is_taken
    }

    expect teacher.send(Server.board.page(none, none)).posts.size == 1
  })
}
