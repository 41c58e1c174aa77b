import test_tabs { css }
import server/scenarios { anonymous }
import ./account
import ./classes { foal_class }
import ./helpers { as_teacher, enrolled, id_of, signed_in }
import ./main { play }

test "a username can't be given twice, even before its code is used" with scenarios {
  play(() => {
    teacher = as_teacher()
    _ = teacher.send(Server.people.add("Mia", "", "mia", :child))
    expect teacher.send(Server.people.add("Mia B", "", "Mia", :teacher)) fails e
      and e.message == "Someone already has that username."
  })
}

test "someone who has left is shut out until they're brought back" with scenarios {
  play(() => {
    (teacher, leaver) = (as_teacher(), enrolled("Sam", role: each(:child, :teacher)))
    id = id_of(leaver)
    teacher.send(Server.people.set_left(id, true))
    expect leaver.send(Server.account.me()) fails e and e.kind is :signed_out
    expect anonymous().send(Server.account.sign_in("sam", "a-password")) fails _
    teacher.send(Server.people.set_left(id, false))
    expect id_of(signed_in("sam")) == id
    expect teacher.send(Server.people.set_left(id_of(teacher), true)) fails e
      and e.kind is :forbidden
  })
}

test "only someone who has never had a password can be removed" with scenarios {
  play(() => {
    (teacher, mia_id) = (as_teacher(), id_of(enrolled("Mia")))
    _ = teacher.send(Server.people.new_code(mia_id))
    expect teacher.send(Server.people.remove(mia_id)) fails e
      and e.message == "Mia has used their account, so mark them as having left instead."

    _ = teacher.send(Server.people.add("Typo", "", "typo", :child))
    teacher.send(Server.people.remove(teacher.send(Server.people.list())[2].id))
    expect teacher.send(Server.people.list()).map(it => it.username) == ["teacher", "mia"]
  })
}

// ## Through the page

test "a teacher adds a child, whose code works, and then renames them" with scenarios, test_tabs {
  play(() => {
    tab = as_teacher().open_tab("/class")
    tab.click("Add someone")
    tab.type("Name that the class sees", "Mai")
    tab.type("Username", "mia b")
    tab.click("Add")
    expect tab.is_visible("Use a short username, with no spaces or slashes.")
    tab.type("Username", "mia")
    tab.click("Add")
    code = copy tab.texts(css(".slip dd"))[1]
    tab.click("Copy with a link")
    expect (tab.copied() else "").ends_with("/welcome#{code}")
    tab.click("Done")
    expect tab.texts(css("li .badge")) == ["Teacher", "Needs a password"]

    anonymous().send(Server.account.choose_password(code, "a-password"))
    tab.click("Options for Mai")
    tab.click("Change name or station")
    tab.type("Name that the class sees", "Mia")
    tab.type("Station or town", "Brolga Downs")
    tab.click("Save")
    expect tab.texts(css("li strong")) == ["Teacher", "Mia"]
    expect tab.texts(css("li small")) == ["teacher", "mia · Brolga Downs"]
    expect tab.texts(css("li .badge")) == ["Teacher"]
  })
}

test "a teacher gives a child a new code, and marks them as having left" with scenarios, test_tabs {
  play(() => {
    (_, tab) = (enrolled("Mia"), as_teacher().open_tab("/class"))
    tab.click("Options for Mia")
    tab.click("New welcome code")
    tab.click("Make a code")
    anonymous().send(Server.account.choose_password(tab.texts(css(".slip dd"))[1], "a-password"))
    tab.click("Done")
    mia = signed_in("mia")
    tab.click("Options for Mia")
    tab.click("Mark as having left")
    expect tab.is_visible("Has left")
    expect mia.send(Server.account.me()) fails e and e.kind is :signed_out
  })
}

test "a teacher is told when the unused codes have stopped working" with scenarios, test_tabs {
  role = each(Role.all)
  play(() => {
    (_, tab) = (enrolled("Sam", role: role), as_teacher().open_tab("/class"))
    tab.click("Options for Sam")
    tab.click("Mark as having left")
    expect tab.screen().contains("Sam can't sign in now. Their posts stay.")
    expect tab.screen().contains("All unused welcome codes have stopped working.")
      == (role is :teacher)
  })
}

test "a teacher brings back a child who left, and removes one who was added by mistake"
    with scenarios, test_tabs {
  play(() => {
    (teacher, ana_id) = (as_teacher(), id_of(enrolled("Ana")))
    _ = teacher.send(Server.people.add("Typo", "", "typo", :child))
    tab = teacher.open_tab("/class")
    tab.click("Options for Ana")
    tab.click("Mark as having left")
    expect tab.texts(css("li strong")) == ["Teacher", "Typo", "Ana"]
    tab.click("Options for Ana")
    expect tab.texts(css("[role=menuitem]")) == ["Change name or station", "Bring back"]
    tab.click("Bring back")
    expect tab.screen().contains("Ana is back.") and id_of(signed_in("ana")) == ana_id

    tab.click("Options for Typo")
    tab.click("Added by mistake")
    tab.click("Remove")
    expect tab.texts(css("li strong")) == ["Teacher", "Ana"]
    expect teacher.send(Server.people.add("Tyler", "", "typo", :child)) succeeds
  })
}

test "a station's name has 60 letters at most" with scenarios, test_tabs {
  play(() => {
    (dee, tab) = (foal_class().dee, as_teacher().open_tab("/class"))
    tab.click("Options for Dee")
    tab.click("Change name or station")
    tab.type("Station or town", "a".repeat(61))
    tab.click("Save")
    expect tab.is_visible("Keep the station's name to 60 letters.")
    expect dee.send(Server.account.me()).station == ""

    tab.type("Station or town", "a".repeat(60))
    tab.click("Save")
    expect dee.send(Server.account.me()).station == "a".repeat(60)
  })
}
