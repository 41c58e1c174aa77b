import test_tabs { css, open_tab }
import server/scenarios { anonymous }
import ./helpers { as_teacher, enrolled, id_of, post }
import ./main { play }
import ./people

test "a visitor can't read the board or post on it" with scenarios {
  play(() => {
    expect anonymous().send(Server.board.page(none, none)) fails e and e.kind is :signed_out
    expect post(anonymous()) fails e and e.kind is :signed_out
  })
}

test "someone who has left isn't listed as a classmate, but their posts stay" with scenarios {
  play(() => {
    (teacher, tom, mia, zac) = (as_teacher(), enrolled("Tom"), enrolled("Mia"), enrolled("Zac"))
    _ = post(zac)
    teacher.send(Server.people.set_left(id_of(zac), true))
    expect tom.send(Server.board.classmates()).map(it => copy it.name) == ["Mia", "Tom", "Teacher"]
    expect mia.send(Server.board.page(none, none)).posts[0].author.name == "Zac"
  })
}

test "the board shows everyone's news, or one person's, newest first" with scenarios, test_tabs {
  play(() => {
    tab = enrolled("Tom").open_tab("/")
    expect tab.is_visible("There's no news here yet.")
    _ = post(enrolled("Mia", "Brolga Downs"), "It rained!")
    tab.click("Share some news")
    tab.click("Animals")
    tab.type("Your news", "We have a new foal.")
    tab.click("Put it on the board")
    expect tab.texts(css(".board .words")) == ["We have a new foal.", "It rained!"]
    expect tab.texts(css(".board strong")) == ["Tom", "Mia"]
    expect tab.attribute(css(".board article:first-child .stamp"), "aria-label") == "Animals"

    tab.click("News from Mia")
    expect tab.texts(css(".board .words")) == ["It rained!"]
  })
}

test "older posts start where the first page ends" with scenarios, test_tabs {
  play(() => {
    teacher = as_teacher()
    for number in 1..=20 { _ = post(teacher, "{number}") }
    tab = teacher.open_tab("/")
    expect tab.count(css(".board article")) == 18
    tab.click("Older posts")
    expect tab.texts(css(".board .words")) == ["2", "1"]
    tab.click("Newest posts")
    expect tab.texts(css(".board .words"))[0] == "20"
  })
}

test "the Board link leads back to the board" with scenarios, test_tabs {
  play(() => {
    tab = enrolled("Mia").open_tab("/mailbag")
    tab.click("Board")
    expect tab.is_visible("The class board")
  })
}
