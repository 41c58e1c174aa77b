// The example in README.md, step by step. Change the two together.
import test_tabs { BrowserTab, css, open_tab }
import server/scenarios
import ./helpers { as_teacher }
import ./main { play }
import ./tab_helpers { sign_in_by_form }

with scenarios, test_tabs

// Returns their welcome code.
fn add_child(tab: BrowserTab, name: Str) -> Text {
  tab.click("Add someone")
  tab.type("Name that the class sees", name)
  tab.type("Username", name.lower_ascii())
  tab.click("Add")
  code = copy tab.texts(css(".slip dd"))[1]
  tab.click("Done")
  code
}

fn join(tab: BrowserTab, username: Str, code: Str) {
  tab.click("I have a welcome code")
  tab.type("Welcome code", code)
  tab.type("Choose a password", "red dirt emu")
  tab.click("Save my password")
  tab.click("Sign in with it")
  sign_in_by_form(tab, username, "red dirt emu")
}

fn share(tab: BrowserTab, news: Str) {
  tab.click("Share some news")
  tab.type("Your news", news)
  tab.click("Put it on the board")
}

test "a new class goes from its first sign-in to a child who writes back and posts again" {
  play(() => {
    tab = open_tab("/")
    sign_in_by_form(tab, "teacher", "a-password")
    tab.click("Class")
    (anas_code, bens_code) = (add_child(tab, "Ana"), add_child(tab, "Ben"))
    tab.click("Sign out")
    join(tab, "ana", anas_code)
    share(tab, "We have a new foal.")
    tab.click("Sign out")
    join(tab, "ben", bens_code)
    share(tab, "The dam is full.")
    expect tab.is_visible("Who will you write back to?") and not tab.is_visible("Share some news")

    tab.click("Write back to Ana")
    tab.type("Write back to Ana", "What's her name?")
    tab.click("Send")
    expect tab.is_visible("You wrote back, so it's your turn!")
    share(tab, "It rained again.")
    expect tab.texts(css(".board .words"))
      == ["It rained again.", "The dam is full.", "We have a new foal."]

    tab.click("Sign out")
    sign_in_by_form(tab, "ana", "red dirt emu")
    tab.visit("/mailbag")
    expect tab.texts(css(".letters .words")) == ["What's her name?"]
    desk = as_teacher().open_tab("/connections")
    expect desk.name_of(css(".arrow")) == "Ben to Ana: 1 reply"
  })
}
