// What becomes of the news in the form when its answer doesn't come.
import test_server { every_time }
import test_tabs { BrowserTab, css }
import server/scenarios { wait }
import ./account { as_teacher }
import ./board { draw_line }
import ./main { play }
import ./people { enrolled }
import ./turns { poster }

with scenarios, test_tabs

const foal = "We have a new foal."

// The words of every post, oldest first.
fn on_the_board() -> List<Text> {
  as_teacher().send(Server.board.page(none, none)).posts.reversed().map(it => copy it.text)
}

// Mia sends her first post, with a picture, and reloads once the link is back.
fn send_and_reload(fault: test_server.NetworkMode) -> BrowserTab {
  _ = poster("Tom")
  tab = enrolled("Mia").open_tab("/share")
  tab.resize(1280, 1200)
  tab.type("Your news", foal)
  tab.click("Draw a picture too")
  draw_line(tab, [(0.1, 0.1), (0.5, 0.2)])
  tab.set_network(fault)
  tab.click("Put it on the board")
  tab.set_network(:ok)
  tab.reload()
  tab
}

test "news that was saved with no answer is gone from the form, and costs no second turn" {
  play(() => {
    tab = send_and_reload(:lost_reply(every_time))
    tab.click("Write back to Tom")
    tab.type("Write back to Tom", "Hello!")
    tab.click("Send")
    tab.click("Share some news")
    expect tab.value("Your news") == "" and tab.count(css(".paper path")) == 0
    expect on_the_board() == ["News from Tom", foal] and tab.is_enabled("Put it on the board")
  })
}

test "news that never reached the server is still in the form, and can be sent" {
  play(() => {
    tab = send_and_reload(:lost_request(every_time))
    expect tab.value("Your news") == foal and tab.count(css(".paper path")) == 1
    tab.click("Put it on the board")
    expect on_the_board() == ["News from Tom", foal]
    expect tab.count(css(".board .picture path")) == 1
  })
}
