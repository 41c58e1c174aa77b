import test_tabs { becomes_true, css }
import server/scenarios { TestClient }
import ./board { post }
import ./main { play }
import ./people { enrolled }

// Sends a reply, and returns its id.
pub fn reply(writer: TestClient, post_id: Str, text: ReplyText = "Good on you!") -> Text {
  writer.send(Server.replies.send(post_id, text))
  copy (writer.send(Server.replies.thread(post_id)).replies.last() else panic("it was saved")).id
}

test "a reply to a post that doesn't exist is refused" with scenarios {
  play(() => {
    expect reply(enrolled("Tom"), "nothing") fails e
      and e.message == "That post isn't on the board."
  })
}

test "replies show under their own post, in order, as they arrive" with scenarios, test_tabs {
  play(() => {
    (mia, tom) = (enrolled("Mia"), enrolled("Tom"))
    rain = post(mia, "It rained!")
    _ = reply(mia, post(tom), "This belongs elsewhere.")
    tab = tom.open_tab("/")
    tab.click("Open Mia's post")
    tab.click("Send")
    expect tab.is_visible("Write your reply here, in up to 1,000 letters.")
    tab.type("Write back to Mia", "Lucky you!")
    tab.click("At our place…")
    tab.click("Send")
    expect tab.value("Write back to Mia") == ""

    _ = reply(mia, rain, "Thanks!")
    expect becomes_true(5s, () => tab.count(css(".reply")) == 2)
    expect tab.texts(css(".reply .words")) == ["Lucky you! At our place", "Thanks!"]
    expect tab.texts(css(".reply strong")) == ["Tom", "Mia"]
  })
}
