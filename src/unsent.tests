// What becomes of news that's in the form, and isn't known to be on the board.
import tasks
import test_server { every_time }
import test_tabs { BrowserTab, becomes_true, css, open_tab }
import server/scenarios { TestClient, wait }
import ./board
import ./helpers { as_teacher, enrolled, first_post, id_of, poster, reply }
import ./main { play }
import ./people
import ./tab_helpers { draw_line, open_pad, sign_in_by_form }
import ./turns

with scenarios, test_tabs

const foal = "We have a new foal."

// ## Before it's sent

test "an empty post is explained, and an unsent one outlasts a reload" {
  play(() => {
    tab = enrolled("Tom").open_tab("/share")
    tab.click("Put it on the board")
    expect tab.is_visible("Write your news here, in up to 2,000 letters.")
    tab.type("Your news", "We have a new foal.")
    tab.reload()
    expect tab.value("Your news") == "We have a new foal."
    tab.click("Put it on the board")
    tab.visit("/share")
    expect tab.value("Your news") == ""
  })
}

// Gets a new code from the teacher and uses it, which leaves the tab at the sign-in form.
fn reset_password(tab: BrowserTab, id: Str) {
  tab.visit("/welcome#{as_teacher().send(Server.people.new_code(id))}")
  tab.type("Choose a password", "a-password")
  tab.click("Save my password")
  tab.click("Sign in with it")
}

test "a child who needs a new password keeps their unsent post" {
  play(() => {
    (mia_id, tab) = (id_of(enrolled("Mia")), open_tab("/share"))
    sign_in_by_form(tab, "mia", "a-password")
    tab.type("Your news", "We have a new foal.")
    reset_password(tab, mia_id)
    sign_in_by_form(tab, "mia", "a-password")
    tab.visit("/share")
    expect tab.value("Your news") == "We have a new foal."
  })
}

type Parting = signs_out | session_runs_out | own_new_code | siblings_new_code

test "however a shared device changes hands, each child finds their own unsent post" {
  (parting, does_sibling_write) = (each(Parting.all), each(false, true))
  play(() => {
    (mia_id, tom_id) = (id_of(enrolled("Mia")), id_of(enrolled("Tom")))
    var tab = open_tab("/share")
    sign_in_by_form(tab, "mia", "a-password")
    tab.click("Animals")
    tab.type("Your news", "We have a new foal.")
    match parting {
      :signs_out => tab.click("Sign out")
      :session_runs_out => {
        tab.close()
        wait(24h * 45)
        tab = open_tab("/share")
      }
      :own_new_code => reset_password(tab, mia_id)
      :siblings_new_code => reset_password(tab, tom_id)
    }

    if does_sibling_write {
      sign_in_by_form(tab, "tom", "a-password")
      tab.visit("/share")
      expect tab.value("Your news") == ""
      tab.type("Your news", "The dam is full.")
      tab.click("Sign out")
    }

    sign_in_by_form(tab, "mia", "a-password")
    tab.visit("/share")
    expect tab.value("Your news") == "We have a new foal."
    expect tab.attribute("Animals", "aria-pressed") == "true"
  })
}

test "an unsent post from an earlier release is still there, until it's sent" {
  play(() => {
    tab = enrolled("Mia").open_tab("/")
    tab.store(:local, "unsent_post", `{"topic":"animals","text":"A foal!","drawing":[]}`)
    tab.click("Share some news")
    tab.click("Weather")
    expect tab.value("Your news") == "A foal!"
    tab.click("Put it on the board")
    tab.visit("/share")
    expect tab.value("Your news") == ""
  })
}

test "a child whose free turn ends while they write keeps what they wrote" {
  play(() => {
    tab = poster("Mia").open_tab("/")
    expect tab.is_visible("You're all caught up, Mia!")
    tab.click("Share some news")
    tab.type("Your news", "The dam is full.")
    _ = poster("Tom")
    expect becomes_true(5s, () => tab.is_disabled("Put it on the board"))
    wait(1s)
    tab.click("write back first")
    tab.click("Write back to Tom")
    tab.type("Write back to Tom", "Hello!")
    tab.click("Send")
    tab.click("Share some news")
    expect tab.value("Your news") == "The dam is full."
  })
}

test "a form that appears when a turn comes is cleared once it's sent" {
  play(() => {
    (mia, tom, _) = (poster("Mia"), poster("Tom"), poster("Ava"))
    tab = mia.open_tab("/share")
    _ = reply(mia, first_post(tom))
    expect becomes_true(5s, () => tab.is_visible("Put it on the board"))
    wait(1s)
    tab.type("Your news", "The dam is full.")
    tab.set_network(each(:ok, :lost_reply(1)))
    tab.click("Put it on the board")
    expect becomes_true(45s, () => tab.address() == "/")
    expect tab.texts(css(".board .words"))[..2] == ["The dam is full.", "News from Ava"]
    expect tab.stored(:unsent, "unsent_post") is some(kept) and not kept.contains("dam")
  })
}

// ## When its answer doesn't come

// The words of every post, oldest first.
fn on_the_board() -> List<Text> {
  as_teacher().send(Server.board.page(none, none)).posts.reversed().map(it => copy it.text)
}

// Mia sends her first post, with a picture, and reloads once the link is back.
fn send_and_reload(fault: test_server.NetworkMode) -> BrowserTab {
  _ = poster("Tom")
  tab = enrolled("Mia").open_tab("/share")
  tab.resize(1280, 1200)
  tab.type("Your news", foal)
  tab.click("Draw a picture too")
  draw_line(tab, [(0.1, 0.1), (0.5, 0.2)])
  tab.set_network(fault)
  tab.click("Put it on the board")
  tab.set_network(:ok)
  tab.reload()
  tab
}

test "news that was saved with no answer is gone from the form, and costs no second turn" {
  play(() => {
    tab = send_and_reload(:lost_reply(every_time))
    tab.click("Write back to Tom")
    tab.type("Write back to Tom", "Hello!")
    tab.click("Send")
    tab.click("Share some news")
    expect tab.value("Your news") == "" and tab.count(css(".paper path")) == 0
    expect on_the_board() == ["News from Tom", foal] and tab.is_enabled("Put it on the board")
  })
}

test "news that never reached the server is still in the form, and can be sent" {
  play(() => {
    tab = send_and_reload(:lost_request(every_time))
    expect tab.value("Your news") == foal and tab.count(css(".paper path")) == 1
    tab.click("Put it on the board")
    expect on_the_board() == ["News from Tom", foal]
    expect tab.count(css(".board .picture path")) == 1
  })
}

type Comeback = waits | reloads | returns_days_later | signs_in_again
type Change = nothing | same_topic | topic

fn come_back(take tab: BrowserTab, mia: TestClient, comeback: Comeback) -> BrowserTab {
  tab.set_network(:ok)
  match comeback {
    :waits => {}
    :reloads => tab.reload()
    :returns_days_later => {
      tab.close()
      wait(72h)
      return mia.open_tab("/share")
    }
    :signs_in_again => {
      tab.reload()
      tab.click("Sign out")
      sign_in_by_form(tab, "mia", "a-password")
    }
  }

  wait(1m)
  if tab.address() != "/share" { tab.click("Share some news") }
  tab
}

// Mia has no classmates, so she may always post, and no turn stands in the way of a second copy.
test "after any fault, the form has just the news that isn't on the board" {
  set_time_limit(5m)

  // A form that's being sent takes no typing, and no presses for its first 30 seconds.
  (fault, outage) = each<(test_server.NetworkMode, Duration)>(
    (:lost_reply(every_time), 1s),
    (:lost_reply(every_time), 35s),
    (:lost_request(every_time), 1s),
    (:lost_request(every_time), 35s),
    (:late_reply(50s), 1s),
    (:late_request(50s), 1s),
  )
  (comeback, change) = (each(Comeback.all), each(Change.all))
  play(() => {
    mia = enrolled("Mia")
    chosen_topic = css(".topics [aria-pressed=true]")
    var tab = mia.open_tab("/share")
    tab.type("Your news", foal)
    tab.set_network(fault)
    tab.click("Put it on the board")
    wait(outage)
    match change {
      :nothing => {}
      :same_topic => tab.click("At home")
      :topic => tab.click("Animals")
    }

    topic = tab.texts(chosen_topic)
    tab = come_back(tab, mia, comeback)
    var expected = on_the_board()
    expect expected == [foal] or (expected == [] and fault is :lost_request(_) | :late_request(_))
    if expected == [foal] and topic == ["At home"] {
      expect tab.value("Your news") == ""
    } else {
      expect tab.value("Your news") == foal and tab.texts(chosen_topic) == topic
      tab.click("Put it on the board")
      expected.push(foal)
      tab.click("Share some news")
    }

    // The same words are new news when they're typed afresh.
    tab.type("Your news", foal)
    tab.click("Put it on the board")
    expect on_the_board() == expected + [foal]
  })
}

test "words that are changed in another tab, while the news is being sent, stay in the form" {
  set_time_limit(2m)
  fault = each<test_server.NetworkMode>(:lost_reply(every_time), :lost_request(every_time))
  (outage, comeback) = (each(1s, 35s), each(Comeback.waits, Comeback.reloads))
  play(() => {
    mia = enrolled("Mia")
    (tab, other) = (mia.open_tab("/share"), mia.open_tab("/share"))
    tab.type("Your news", foal)
    tab.set_network(fault)
    tab.click("Put it on the board")
    wait(outage)
    other.type("Your news", "We have two new foals.")
    other.close()
    expect come_back(tab, mia, comeback).value("Your news") == "We have two new foals."
  })
}

test "news that's sent from two tabs goes up once" {
  fault = each<test_server.NetworkMode>(:lost_reply(every_time), :lost_request(every_time))
  play(() => {
    mia = enrolled("Mia")
    tabs = [mia.open_tab("/share"), mia.open_tab("/share")]
    tabs[0].type("Your news", foal)
    tabs[0].set_network(fault, only: "/_calls/")
    for tab in tabs { tab.click("Put it on the board") }
    tabs[0].set_network(:ok)
    wait(2m)
    expect on_the_board() == [foal]
  })
}

test "a picture that's changed after it was sent stays in the form" {
  undoes = each(false, true)
  play(() => {
    tab = open_pad()
    tab.type("Your news", foal)
    for y in [0.1, 0.2] { draw_line(tab, [(0.1, y), (0.5, y)]) }
    tab.set_network(:lost_reply(every_time))
    tab.click("Put it on the board")
    wait(35s)
    if undoes { tab.click("Undo") } else { draw_line(tab, [(0.3, 0.3)]) }
    tab.set_network(:ok)
    tab.reload()
    expect on_the_board() == [foal] and tab.value("Your news") == foal
    expect tab.count(css(".paper path")) == if undoes { 1 } else { 3 }
  })
}

test "a child is told why their news has left the form, whether or not they reload" {
  reloads = each(false, true)
  play(() => {
    tab = enrolled("Mia").open_tab("/share")
    tab.type("Your news", foal)
    tab.set_network(:lost_reply(every_time))
    tab.click("Put it on the board")
    if reloads { tab.reload() }
    expect becomes_true(1m, () => tab.is_visible("The news that you sent is on the board!"))
    expect tab.value("Your news") == "" and on_the_board() == [foal]
  })
}

test "a draft that's sent many times, at once or days apart, takes one turn" {
  play(() => {
    (mia, tom) = (enrolled("Mia"), poster("Tom"))
    toms_post = first_post(tom)
    call = Server.board.share(:home, foal, [], "draft")
    simulate(only: [], () => {
      answers = tasks.map_index(3, _ => mia.post_call(call))
      expect answers.all(it => it.status() == 200 and it.body == answers[0].body)
    })

    _ = reply(mia, toms_post)
    wait(72h)
    _ = mia.send(call)
    expect on_the_board() == ["News from Tom", foal] and mia.send(Server.turns.mine()) is :earned
  })
}

test "other words or another child's news go up, even under a draft's id that has been used" {
  play(() => {
    (mia, tom) = (enrolled("Mia"), enrolled("Tom"))
    _ = mia.send(Server.board.share(:home, foal, [], "draft"))
    _ = mia.send(Server.board.share(:home, "And a calf.", [], "draft"))
    expect tom.send(Server.board.shared_drafts()) == []
    _ = tom.send(Server.board.share(:home, foal, [], "draft"))
    expect on_the_board() == [foal, "And a calf.", foal]
  })
}
