import test_tabs { css }
import server/scenarios { anonymous }
import ./people { enrolled }
import ./main { play }

test "the board shows everyone's news, newest first" with scenarios, test_tabs {
  play(() => {
    enrolled("Mia").send(Server.board.share(:weather, "It rained!"))
    tab = enrolled("Tom").open_tab("/")
    tab.type("Your news", "We have a new foal.")
    tab.click("Put it on the board")
    expect tab.texts(css("li p")) == ["Tom: We have a new foal.", "Mia: It rained!"]
    expect anonymous().send(Server.board.page(none)) fails e and e.kind is :signed_out
  })
}
