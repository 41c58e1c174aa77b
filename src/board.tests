import test_tabs { css }
import server/scenarios { TestClient, anonymous }
import ./account { as_teacher }
import ./main { play }
import ./people { enrolled }

// Puts a post on the board, and returns its id.
pub fn post(author: TestClient, text: PostText = "Some news.") -> Text {
  author.send(Server.board.share(:home, text))
}

test "a visitor can't read the board or post on it" with scenarios {
  play(() => {
    expect anonymous().send(Server.board.page(none, none)) fails e and e.kind is :signed_out
    expect post(anonymous()) fails e and e.kind is :signed_out
  })
}

test "the board shows everyone's news, or one person's, newest first" with scenarios, test_tabs {
  play(() => {
    tab = enrolled("Tom").open_tab("/")
    expect tab.is_visible("There's no news here yet.")
    _ = post(enrolled("Mia", "Brolga Downs"), "It rained!")
    tab.click("Share some news")
    tab.click("Animals")
    tab.type("Your news", "We have a new foal.")
    tab.click("Put it on the board")
    expect tab.texts(css(".board .words")) == ["We have a new foal.", "It rained!"]
    expect tab.texts(css(".board strong")) == ["Tom", "Mia"]
    expect tab.attribute(css(".board article:first-child .stamp"), "aria-label") == "Animals"

    tab.click("News from Mia")
    expect tab.texts(css(".board .words")) == ["It rained!"]
  })
}

test "an empty post is explained, and an unsent one outlasts a reload" with scenarios, test_tabs {
  play(() => {
    tab = enrolled("Tom").open_tab("/share")
    tab.click("Put it on the board")
    expect tab.is_visible("Write your news first, in up to 2,000 letters.")
    tab.type("Your news", "We have a new foal.")
    tab.reload()
    expect tab.value("Your news") == "We have a new foal."
    tab.click("Put it on the board")
    tab.visit("/share")
    expect tab.value("Your news") == ""
  })
}

test "older posts start where the first page ends" with scenarios, test_tabs {
  play(() => {
    teacher = as_teacher()
    for number in 1..=20 { _ = post(teacher, "{number}") }
    tab = teacher.open_tab("/")
    expect tab.count(css(".board article")) == 18
    tab.click("Older posts")
    expect tab.texts(css(".board .words")) == ["2", "1"]
    tab.click("Newest posts")
    expect tab.texts(css(".board .words"))[0] == "20"
  })
}
