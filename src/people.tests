import random
import test_tabs { css }
import server/scenarios { TestClient, anonymous, kill, start, wait }
import ./account
import ./classes { foal_class }
import ./connections
import ./helpers { are_refused_alike, as_teacher, enrolled, id_of, signed_in }
import ./main { play }

test "a username can't be given twice, even before its code is used" with scenarios {
  play(() => {
    teacher = as_teacher()
    _ = teacher.send(Server.people.add("Mia", "", "mia", :child))
    expect teacher.send(Server.people.add("Mia B", "", "Mia", :teacher)) fails e
      and e.message == "Someone already has that username."
  })
}

test "a new code replaces a child's forgotten password, but never a teacher's" with scenarios {
  play(() => {
    (teacher, mia, relief) = (as_teacher(), enrolled("Mia"), enrolled("Relief", role: :teacher))
    mia_id = id_of(mia)
    lost_code = teacher.send(Server.people.new_code(mia_id))
    expect mia.send(Server.account.me()) fails e and e.kind is :signed_out

    code = teacher.send(Server.people.new_code(mia_id))
    expect anonymous().send(Server.account.choose_password(lost_code, "a-password")) fails _
    anonymous().send(Server.account.choose_password(code, "a-password"))
    expect id_of(signed_in("mia")) == mia_id
    expect teacher.send(Server.people.new_code(id_of(relief))) fails e and e.kind is :forbidden
  })
}

test "a teacher who has lost their welcome code can be given another" with scenarios {
  play(() => {
    teacher = as_teacher()
    lost_code = teacher.send(Server.people.add("Relief", "", "relief", :teacher))
    code = teacher.send(Server.people.new_code(teacher.send(Server.people.list())[1].id))
    expect anonymous().send(Server.account.choose_password(lost_code, "a-password")) fails _
    anonymous().send(Server.account.choose_password(code, "a-password"))
    expect signed_in("relief").send(Server.connections.ranking()) succeeds
  })
}

test "someone who has left is shut out until they're brought back" with scenarios {
  play(() => {
    (teacher, leaver) = (as_teacher(), enrolled("Sam", role: each(:child, :teacher)))
    id = id_of(leaver)
    teacher.send(Server.people.set_left(id, true))
    expect leaver.send(Server.account.me()) fails e and e.kind is :signed_out
    expect anonymous().send(Server.account.sign_in("sam", "a-password")) fails _
    teacher.send(Server.people.set_left(id, false))
    expect id_of(signed_in("sam")) == id
    expect teacher.send(Server.people.set_left(id_of(teacher), true)) fails e
      and e.kind is :forbidden
  })
}

test "only someone who has never had a password can be removed" with scenarios {
  play(() => {
    (teacher, mia_id) = (as_teacher(), id_of(enrolled("Mia")))
    _ = teacher.send(Server.people.new_code(mia_id))
    expect teacher.send(Server.people.remove(mia_id)) fails e
      and e.message == "Mia has used their account, so mark them as having left instead."

    _ = teacher.send(Server.people.add("Typo", "", "typo", :child))
    teacher.send(Server.people.remove(teacher.send(Server.people.list())[2].id))
    expect teacher.send(Server.people.list()).map(it => it.username) == ["teacher", "mia"]
  })
}

test "a code works for a week, and a new one can be given after that" with scenarios {
  play(() => {
    cals = as_teacher().send(Server.people.add("Cal", "", "cal", :child))
    eves = as_teacher().send(Server.people.add("Eve", "", "eve", :child))
    wait(167h)
    anonymous().send(Server.account.choose_password(cals, "a-password"))
    wait(2h)
    expect anonymous().send(Server.account.choose_password(eves, "a-password")) fails e
      and e.message == "That code doesn't work. Check it, or ask your teacher for a new one."

    teacher = as_teacher()
    expect teacher.send(Server.people.list()).map(it => it.status)
      == [:active, :active, :needs_password]
    code = teacher.send(Server.people.new_code(listed_id(teacher, "eve")))
    anonymous().send(Server.account.choose_password(code, "a-password"))
    expect ["cal", "eve"].map(it => signed_in(it).send(Server.account.me()).name) == ["Cal", "Eve"]
  })
}

fn listed_id(teacher: TestClient, username: Str) -> Text {
  found = teacher.send(Server.people.list()).first_where(it => it.username == username)
  copy (found else panic("they were added")).id
}

// Mr Hall's codes for Ms Lee and Ana, and Ms Ray's for Cal and Dee.
fn four_unused_codes(ray: TestClient, hall: TestClient) -> List<Text> {
  [
    hall.send(Server.people.add("Ms Lee", "", "lee", :teacher)),
    hall.send(Server.people.new_code(id_of(enrolled("Ana")))),
    ray.send(Server.people.add("Cal", "", "cal", :child)),
    ray.send(Server.people.add("Dee", "", "dee", :child)),
  ]
}

fn is_refused_as_wrong(code: Str) -> Bool {
  tries = [code, "k7qm-2x9d-ht4b-c8wn"].map(it => Server.account.choose_password(it, "a-password"))
  are_refused_alike(anonymous(), 400, tries)
}

test "marking a teacher as having left stops every unused code for good" with scenarios {
  play(() => {
    (ray, hall, ben) = (as_teacher(), enrolled("Hall", role: :teacher), enrolled("Ben"))
    (codes, hall_id) = (four_unused_codes(ray, hall), id_of(hall))
    ray.send(Server.people.set_left(hall_id, true))
    expect codes.all(code => is_refused_as_wrong(code))
    kill()
    start([])
    expect codes.all(code => is_refused_as_wrong(code))
    ray.send(Server.people.set_left(hall_id, false))
    expect codes.all(code => is_refused_as_wrong(code))

    expect id_of(ben) == id_of(signed_in("ben"))
    for username in ["lee", "ana", "cal"] {
      code = ray.send(Server.people.new_code(listed_id(ray, username)))
      anonymous().send(Server.account.choose_password(code, "a-password"))
      expect (signed_in(username).send(Server.connections.ranking()) succeeds)
        == (username == "lee")
    }

    expect ray.send(Server.people.remove(listed_id(ray, "dee"))) succeeds
  })
}

test "marking a child as having left stops nobody else's code" with scenarios {
  play(() => {
    (ray, hall, ben) = (as_teacher(), enrolled("Hall", role: :teacher), enrolled("Ben"))
    codes = four_unused_codes(ray, hall)
    ray.send(Server.people.set_left(id_of(ben), true))
    for code in codes {
      expect anonymous().send(Server.account.choose_password(code, "a-password")) succeeds
    }
  })
}

// What should be true of Sam. `code` is the one that works, if any does.
data Sam { code: Text?, has_password: Bool = false, has_left: Bool = false }

test "whatever is done to an account, it gets a code when it should, and keeps its role"
    with scenarios {
  set_time_limit(2m)
  (role, seed) = (each(Role.all), each(1..=10))
  play(() => {
    teacher = as_teacher()
    var codes = List.filled(1, teacher.send(Server.people.add("Sam", "", "sam", role)))
    var sam = Sam { code: codes[0] }, rng = random.new(u64(seed))
    id = copy teacher.send(Server.people.list())[1].id
    for _ in 0..12 {
      match rng.below(4) {
        0 | 1 => if sam.has_left or (sam.has_password and role is :teacher) {
          expect teacher.send(Server.people.new_code(id)) fails _
        } else {
          codes.push(teacher.send(Server.people.new_code(id)))
          sam = Sam { code: codes.last() }
        }
        2 => {
          sam = Sam { ..sam, has_left: not sam.has_left }
          if sam.has_left { sam.code = none }
          teacher.send(Server.people.set_left(id, sam.has_left))
        }
        else => {
          code = codes[max(0, codes.size - 1 - rng.below(2))]
          call = Server.account.choose_password(code, "a-password")
          expect (anonymous().send(call) succeeds) == (sam.code == code)
          if sam.code == code { sam = Sam { code: none, has_password: true } }
        }
      }

      if sam.has_password and not sam.has_left {
        client = signed_in("sam")
        expect client.send(Server.account.me()).is_teacher == (role is :teacher)
        expect (client.send(Server.connections.ranking()) succeeds) == (role is :teacher)
      } else {
        expect anonymous().send(Server.account.sign_in("sam", "a-password")) fails _
      }
    }
  })
}

// What should be true of one of several accounts. `code` is the one that works, if any does.
data Account { username: Text, role: Role, code: Text?, has_password: Bool, has_left: Bool = false }

test "whoever makes codes and whoever leaves, a code works just if no teacher has left since"
    with scenarios {
  set_time_limit(2m)
  seed = each(1..=10)
  play(() => {
    _ = enrolled("Hall", role: :teacher)
    var accounts: List<Account> = ["teacher", "hall"].map(username => Account {
      username,
      role: :teacher,
      code: none,
      has_password: true,
    })

    var codes = List<Text>(), rng = random.new(u64(seed))
    for step in 0..40 {
      teachers = accounts.filter(it => it.role is :teacher and it.has_password and not it.has_left)
      (actor, at) = (copy teachers[rng.below(teachers.size)].username, rng.below(accounts.size))
      (teacher, chosen) = (signed_in(actor), copy accounts[at])
      id = listed_id(teacher, chosen.username)
      match rng.below(7) {
        0 | 1 => {
          (username, role) =
            (Username.of("new{step}") else panic("it's short"), Role.all[rng.below(2)])
          codes.push(teacher.send(Server.people.add("New", "", username, role)))
          accounts.push(Account { username, role, code: codes.last(), has_password: false })
        }
        2 => if not chosen.has_left and not (chosen.role is :teacher and chosen.has_password) {
          codes.push(teacher.send(Server.people.new_code(id)))
          accounts[at] = Account { ..chosen, code: codes.last(), has_password: false }
        }
        3 | 4 => if chosen.username != actor {
          teacher.send(Server.people.set_left(id, not chosen.has_left))
          accounts[at] = Account { ..chosen, code: none, has_left: not chosen.has_left }
          if chosen.role is :teacher and not chosen.has_left {
            for edit account in accounts { account.code = none }
          }
        }
        else => if not codes.is_empty() {
          try_code(edit accounts, codes[max(0, codes.size - 1 - rng.below(3))])
        }
      }
    }

    for code in codes { try_code(edit accounts, code) }
    for account in accounts {
      expect (anonymous().send(Server.account.sign_in(account.username, "a-password")) succeeds)
        == (account.has_password and not account.has_left)
      if account.has_password and not account.has_left {
        expect (signed_in(account.username).send(Server.connections.ranking()) succeeds)
          == (account.role is :teacher)
      }
    }
  })
}

fn try_code(edit accounts: List<Account>, code: Str) {
  owner = accounts.find_where(it => it.code == code)
  expect (anonymous().send(Server.account.choose_password(code, "a-password")) succeeds)
    == (owner is not none)
  if owner is some(at) {
    accounts[at] = Account { ..accounts[at], code: none, has_password: true }
  }
}

// ## Through the page

test "a teacher adds a child, whose code works, and then renames them" with scenarios, test_tabs {
  play(() => {
    tab = as_teacher().open_tab("/class")
    tab.click("Add someone")
    tab.type("Name that the class sees", "Mai")
    tab.type("Username", "mia b")
    tab.click("Add")
    expect tab.is_visible("Use a short username, with no spaces or slashes.")
    tab.type("Username", "mia")
    tab.click("Add")
    code = copy tab.texts(css(".slip dd"))[1]
    tab.click("Copy with a link")
    expect (tab.copied() else "").ends_with("/welcome#{code}")
    tab.click("Done")
    expect tab.texts(css("li .badge")) == ["Teacher", "Needs a password"]

    anonymous().send(Server.account.choose_password(code, "a-password"))
    tab.click("Options for Mai")
    tab.click("Change name or station")
    tab.type("Name that the class sees", "Mia")
    tab.type("Station or town", "Brolga Downs")
    tab.click("Save")
    expect tab.texts(css("li strong")) == ["Teacher", "Mia"]
    expect tab.texts(css("li small")) == ["teacher", "mia · Brolga Downs"]
    expect tab.texts(css("li .badge")) == ["Teacher"]
  })
}

test "a teacher gives a child a new code, and marks them as having left" with scenarios, test_tabs {
  play(() => {
    (_, tab) = (enrolled("Mia"), as_teacher().open_tab("/class"))
    tab.click("Options for Mia")
    tab.click("New welcome code")
    tab.click("Make a code")
    anonymous().send(Server.account.choose_password(tab.texts(css(".slip dd"))[1], "a-password"))
    tab.click("Done")
    mia = signed_in("mia")
    tab.click("Options for Mia")
    tab.click("Mark as having left")
    expect tab.is_visible("Has left")
    expect mia.send(Server.account.me()) fails e and e.kind is :signed_out
  })
}

test "a teacher is told when the unused codes have stopped working" with scenarios, test_tabs {
  role = each(Role.all)
  play(() => {
    (_, tab) = (enrolled("Sam", role: role), as_teacher().open_tab("/class"))
    tab.click("Options for Sam")
    tab.click("Mark as having left")
    expect tab.screen().contains("Sam can't sign in now. Their posts stay.")
    expect tab.screen().contains("All unused welcome codes have stopped working.")
      == (role is :teacher)
  })
}

test "a teacher brings back a child who left, and removes one who was added by mistake"
    with scenarios, test_tabs {
  play(() => {
    (teacher, ana_id) = (as_teacher(), id_of(enrolled("Ana")))
    _ = teacher.send(Server.people.add("Typo", "", "typo", :child))
    tab = teacher.open_tab("/class")
    tab.click("Options for Ana")
    tab.click("Mark as having left")
    expect tab.texts(css("li strong")) == ["Teacher", "Typo", "Ana"]
    tab.click("Options for Ana")
    expect tab.texts(css("[role=menuitem]")) == ["Change name or station", "Bring back"]
    tab.click("Bring back")
    expect tab.screen().contains("Ana is back.") and id_of(signed_in("ana")) == ana_id

    tab.click("Options for Typo")
    tab.click("Added by mistake")
    tab.click("Remove")
    expect tab.texts(css("li strong")) == ["Teacher", "Ana"]
    expect teacher.send(Server.people.add("Tyler", "", "typo", :child)) succeeds
  })
}

test "a station's name has 60 letters at most" with scenarios, test_tabs {
  play(() => {
    (dee, tab) = (foal_class().dee, as_teacher().open_tab("/class"))
    tab.click("Options for Dee")
    tab.click("Change name or station")
    tab.type("Station or town", "a".repeat(61))
    tab.click("Save")
    expect tab.is_visible("Keep the station's name to 60 letters.")
    expect dee.send(Server.account.me()).station == ""

    tab.type("Station or town", "a".repeat(60))
    tab.click("Save")
    expect dee.send(Server.account.me()).station == "a".repeat(60)
  })
}
