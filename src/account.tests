import test_tabs { open_tab }
import server/scenarios { anonymous }
import ./helpers { as_teacher, enrolled }
import ./main { play }
import ./people
import ./tab_helpers { sign_in_by_form }

test "signing in takes the right password, which its owner can change" with scenarios, test_tabs {
  play(() => {
    (_, tab) = (enrolled("Mia"), open_tab("/"))
    sign_in_by_form(tab, "mia", "a-wrong-one")
    expect tab.is_visible("Those details don't match an account.")
    sign_in_by_form(tab, "MIA ", "a-password")
    tab.visit("/account")
    tab.type("Current password", "a-password")
    tab.type("New password", "another-password")
    tab.click("Change password")
    expect tab.is_visible("Your password has been changed.")
  })
}

test "a welcome code lets a child choose a password, once" with scenarios, test_tabs {
  play(() => {
    code = as_teacher().send(Server.people.add("Mia", "Brolga Downs", "mia", :child))
    tab = open_tab("/")
    tab.click("I have a welcome code")
    tab.type("Welcome code", "not-the-code")
    tab.type("Choose a password", "red dirt emu")
    tab.click("Save my password")
    expect tab.is_visible("That code doesn't work. Check it, or ask your teacher for a new one.")

    tab.type("Welcome code", code)
    tab.click("Save my password")
    tab.click("Sign in with it")
    sign_in_by_form(tab, "mia", "red dirt emu")
    expect tab.is_visible("The class board")
    expect anonymous().send(Server.account.choose_password(code, "another-password")) fails _
  })
}

test "a welcome link fills in its code" with scenarios, test_tabs {
  play(() => {
    code = as_teacher().send(Server.people.add("Mia", "", "mia", :child))
    expect open_tab("/welcome#{code}").value("Welcome code") == code
  })
}
