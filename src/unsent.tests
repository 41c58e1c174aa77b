// What becomes of the news in the form when its answer doesn't come.
import test_server { every_time }
import test_tabs { BrowserTab, css }
import server/scenarios { TestClient, wait }
import ./account { as_teacher, sign_in_by_form }
import ./board { draw_line }
import ./main { play }
import ./people { enrolled }
import ./turns { poster }

with scenarios, test_tabs

const foal = "We have a new foal."

// The words of every post, oldest first.
fn on_the_board() -> List<Text> {
  as_teacher().send(Server.board.page(none, none)).posts.reversed().map(it => copy it.text)
}

// Mia sends her first post, with a picture, and reloads once the link is back.
fn send_and_reload(fault: test_server.NetworkMode) -> BrowserTab {
  _ = poster("Tom")
  tab = enrolled("Mia").open_tab("/share")
  tab.resize(1280, 1200)
  tab.type("Your news", foal)
  tab.click("Draw a picture too")
  draw_line(tab, [(0.1, 0.1), (0.5, 0.2)])
  tab.set_network(fault)
  tab.click("Put it on the board")
  tab.set_network(:ok)
  tab.reload()
  tab
}

test "news that was saved with no answer is gone from the form, and costs no second turn" {
  play(() => {
    tab = send_and_reload(:lost_reply(every_time))
    tab.click("Write back to Tom")
    tab.type("Write back to Tom", "Hello!")
    tab.click("Send")
    tab.click("Share some news")
    expect tab.value("Your news") == "" and tab.count(css(".paper path")) == 0
    expect on_the_board() == ["News from Tom", foal] and tab.is_enabled("Put it on the board")
  })
}

test "news that never reached the server is still in the form, and can be sent" {
  play(() => {
    tab = send_and_reload(:lost_request(every_time))
    expect tab.value("Your news") == foal and tab.count(css(".paper path")) == 1
    tab.click("Put it on the board")
    expect on_the_board() == ["News from Tom", foal]
    expect tab.count(css(".board .picture path")) == 1
  })
}

type Comeback = waits | reloads | returns_days_later | signs_in_again
type Change = nothing | same_topic | topic

fn come_back(take tab: BrowserTab, mia: TestClient, comeback: Comeback) -> BrowserTab {
  tab.set_network(:ok)
  match comeback {
    :waits => {}
    :reloads => tab.reload()
    :returns_days_later => {
      tab.close()
      wait(72h)
      return mia.open_tab("/share")
    }
    :signs_in_again => {
      tab.reload()
      tab.click("Sign out")
      sign_in_by_form(tab, "mia", "a-password")
    }
  }

  wait(1m)
  if tab.address() != "/share" { tab.click("Share some news") }
  tab
}

// Mia has no classmates, so she may always post, and no turn stands in the way of a second copy.
test "after any fault, the form has just the news that isn't on the board" {
  set_time_limit(5m)

  // A form that's being sent takes no typing, and no presses for its first 30 seconds.
  (fault, outage) = each<(test_server.NetworkMode, Duration)>(
    (:lost_reply(every_time), 1s),
    (:lost_reply(every_time), 35s),
    (:lost_request(every_time), 1s),
    (:lost_request(every_time), 35s),
    (:late_reply(50s), 1s),
    (:late_request(50s), 1s),
  )
  (comeback, change) = (each(Comeback.all), each(Change.all))
  play(() => {
    mia = enrolled("Mia")
    chosen_topic = css(".topics [aria-pressed=true]")
    var tab = mia.open_tab("/share")
    tab.type("Your news", foal)
    tab.set_network(fault)
    tab.click("Put it on the board")
    wait(outage)
    match change {
      :nothing => {}
      :same_topic => tab.click("At home")
      :topic => tab.click("Animals")
    }

    topic = tab.texts(chosen_topic)
    tab = come_back(tab, mia, comeback)
    var expected = on_the_board()
    expect expected == [foal] or (expected == [] and fault is :lost_request(_) | :late_request(_))
    if expected == [foal] and topic == ["At home"] {
      expect tab.value("Your news") == ""
    } else {
      expect tab.value("Your news") == foal and tab.texts(chosen_topic) == topic
      tab.click("Put it on the board")
      expected.push(foal)
      tab.click("Share some news")
    }

    // The same words are new news when they're typed afresh.
    tab.type("Your news", foal)
    tab.click("Put it on the board")
    expect on_the_board() == expected + [foal]
  })
}

test "words that are changed in another tab, while the news is being sent, stay in the form" {
  set_time_limit(2m)
  fault = each<test_server.NetworkMode>(:lost_reply(every_time), :lost_request(every_time))
  (outage, comeback) = (each(1s, 35s), each(Comeback.waits, Comeback.reloads))
  play(() => {
    mia = enrolled("Mia")
    (tab, other) = (mia.open_tab("/share"), mia.open_tab("/share"))
    tab.type("Your news", foal)
    tab.set_network(fault)
    tab.click("Put it on the board")
    wait(outage)
    other.type("Your news", "We have two new foals.")
    other.close()
    expect come_back(tab, mia, comeback).value("Your news") == "We have two new foals."
  })
}

test "news that's sent from two tabs goes up once" {
  fault = each<test_server.NetworkMode>(:lost_reply(every_time), :lost_request(every_time))
  play(() => {
    mia = enrolled("Mia")
    tabs = [mia.open_tab("/share"), mia.open_tab("/share")]
    tabs[0].type("Your news", foal)
    tabs[0].set_network(fault, only: "/_calls/")
    for tab in tabs { tab.click("Put it on the board") }
    tabs[0].set_network(:ok)
    wait(2m)
    expect on_the_board() == [foal]
  })
}
