// Which welcome codes work. people.tests has the class screen, and account.tests the welcome
// screen.
import random
import server/scenarios { TestClient, anonymous, kill, start, wait }
import ./account
import ./connections
import ./helpers { are_refused_alike, as_teacher, enrolled, id_of, signed_in }
import ./main { play }
import ./people { Username }

with scenarios

test "a new code replaces a child's forgotten password, but never a teacher's" {
  play(() => {
    (teacher, mia, relief) = (as_teacher(), enrolled("Mia"), enrolled("Relief", role: :teacher))
    mia_id = id_of(mia)
    lost_code = teacher.send(Server.people.new_code(mia_id))
    expect mia.send(Server.account.me()) fails e and e.kind is :signed_out

    code = teacher.send(Server.people.new_code(mia_id))
    expect anonymous().send(Server.account.choose_password(lost_code, "a-password")) fails _
    anonymous().send(Server.account.choose_password(code, "a-password"))
    expect id_of(signed_in("mia")) == mia_id
    expect teacher.send(Server.people.new_code(id_of(relief))) fails e and e.kind is :forbidden
  })
}

test "a teacher who has lost their welcome code can be given another" {
  play(() => {
    teacher = as_teacher()
    lost_code = teacher.send(Server.people.add("Relief", "", "relief", :teacher))
    code = teacher.send(Server.people.new_code(teacher.send(Server.people.list())[1].id))
    expect anonymous().send(Server.account.choose_password(lost_code, "a-password")) fails _
    anonymous().send(Server.account.choose_password(code, "a-password"))
    expect signed_in("relief").send(Server.connections.ranking()) succeeds
  })
}

test "a code works for a week, and a new one can be given after that" {
  play(() => {
    cals = as_teacher().send(Server.people.add("Cal", "", "cal", :child))
    eves = as_teacher().send(Server.people.add("Eve", "", "eve", :child))
    wait(167h)
    anonymous().send(Server.account.choose_password(cals, "a-password"))
    wait(2h)
    expect anonymous().send(Server.account.choose_password(eves, "a-password")) fails e
      and e.message == "That code doesn't work. Check it, or ask your teacher for a new one."

    teacher = as_teacher()
    expect teacher.send(Server.people.list()).map(it => it.status)
      == [:active, :active, :needs_password]
    code = teacher.send(Server.people.new_code(listed_id(teacher, "eve")))
    anonymous().send(Server.account.choose_password(code, "a-password"))
    expect ["cal", "eve"].map(it => signed_in(it).send(Server.account.me()).name) == ["Cal", "Eve"]
  })
}

fn listed_id(teacher: TestClient, username: Str) -> Text {
  found = teacher.send(Server.people.list()).first_where(it => it.username == username)
  copy (found else panic("they were added")).id
}

// Mr Hall's codes for Ms Lee and Ana, and Ms Ray's for Cal and Dee.
fn four_unused_codes(ray: TestClient, hall: TestClient) -> List<Text> {
  [
    hall.send(Server.people.add("Ms Lee", "", "lee", :teacher)),
    hall.send(Server.people.new_code(id_of(enrolled("Ana")))),
    ray.send(Server.people.add("Cal", "", "cal", :child)),
    ray.send(Server.people.add("Dee", "", "dee", :child)),
  ]
}

fn is_refused_as_wrong(code: Str) -> Bool {
  tries = [code, "k7qm-2x9d-ht4b-c8wn"].map(it => Server.account.choose_password(it, "a-password"))
  are_refused_alike(anonymous(), 400, tries)
}

test "marking a teacher as having left stops every unused code for good" {
  play(() => {
    (ray, hall, ben) = (as_teacher(), enrolled("Hall", role: :teacher), enrolled("Ben"))
    (codes, hall_id) = (four_unused_codes(ray, hall), id_of(hall))
    ray.send(Server.people.set_left(hall_id, true))
    expect codes.all(code => is_refused_as_wrong(code))
    kill()
    start([])
    expect codes.all(code => is_refused_as_wrong(code))
    ray.send(Server.people.set_left(hall_id, false))
    expect codes.all(code => is_refused_as_wrong(code))

    expect id_of(ben) == id_of(signed_in("ben"))
    for username in ["lee", "ana", "cal"] {
      code = ray.send(Server.people.new_code(listed_id(ray, username)))
      anonymous().send(Server.account.choose_password(code, "a-password"))
      expect (signed_in(username).send(Server.connections.ranking()) succeeds)
        == (username == "lee")
    }

    expect ray.send(Server.people.remove(listed_id(ray, "dee"))) succeeds
  })
}

test "marking a child as having left stops nobody else's code" {
  play(() => {
    (ray, hall, ben) = (as_teacher(), enrolled("Hall", role: :teacher), enrolled("Ben"))
    codes = four_unused_codes(ray, hall)
    ray.send(Server.people.set_left(id_of(ben), true))
    for code in codes {
      expect anonymous().send(Server.account.choose_password(code, "a-password")) succeeds
    }
  })
}

// ## Random histories, beside a plain record

// What should be true of an account. `code` is the one that works, if any does.
data Account { username: Text, role: Role, code: Text?, has_password: Bool, has_left: Bool = false }

// `codes` are all that were ever given, oldest first.
data Record { accounts: List<Account>, codes: List<Text> = [] }

fn with_teachers(usernames: [Str]) -> Record {
  Record {
    accounts: usernames.map(username => Account {
      username,
      role: :teacher,
      code: none,
      has_password: true,
    }),
  }
}

fn Record.add(edit self, teacher: TestClient, username: Username, role: Role) {
  @codes.push(teacher.send(Server.people.add("New", "", username, role)))
  @accounts.push(Account { username, role, code: @codes.last(), has_password: false })
}

fn Record.ask_for_code(edit self, teacher: TestClient, at: Int) {
  chosen = copy @accounts[at]
  call = Server.people.new_code(listed_id(teacher, chosen.username))
  if chosen.has_left or (chosen.role is :teacher and chosen.has_password) {
    expect teacher.send(call) fails _
    return
  }

  @codes.push(teacher.send(call))
  @accounts[at] = Account { ..chosen, code: @codes.last(), has_password: false }
}

fn Record.leave_or_come_back(edit self, teacher: TestClient, at: Int) {
  chosen = copy @accounts[at]
  teacher.send(Server.people.set_left(listed_id(teacher, chosen.username), not chosen.has_left))
  @accounts[at] = Account { ..chosen, code: none, has_left: not chosen.has_left }
  if chosen.role is :teacher and not chosen.has_left {
    for edit account in @accounts { account.code = none }
  }
}

// `back` counts from the latest code, and stops at the first.
fn Record.try_code(edit self, back: Int) {
  code = copy @codes[max(0, @codes.size - 1 - back)]
  owner = @accounts.find_where(it => it.code == code)
  expect (anonymous().send(Server.account.choose_password(code, "a-password")) succeeds)
    == (owner is not none)
  if owner is some(at) {
    @accounts[at] = Account { ..@accounts[at], code: none, has_password: true }
  }
}

// They can sign in just when they should, and then have their own role.
fn check_sign_in(expected: Account) {
  if not expected.has_password or expected.has_left {
    expect anonymous().send(Server.account.sign_in(expected.username, "a-password")) fails _
    return
  }

  (client, is_teacher) = (signed_in(expected.username), expected.role is :teacher)
  expect client.send(Server.account.me()).is_teacher == is_teacher
  expect (client.send(Server.connections.ranking()) succeeds) == is_teacher
}

// Every step falls on Sam, who so has a longer history than anyone in the test below.
test "whatever is done to an account, it gets a code when it should, and keeps its role" {
  set_time_limit(2m)
  (role, seed, sam) = (each(Role.all), each(1..=10), 1)
  play(() => {
    teacher = as_teacher()
    var record = with_teachers(["teacher"]), rng = random.new(u64(seed))
    record.add(teacher, "sam", role)
    for _ in 0..12 {
      match rng.below(4) {
        0 | 1 => record.ask_for_code(teacher, sam)
        2 => record.leave_or_come_back(teacher, sam)
        else => record.try_code(rng.below(2))
      }

      check_sign_in(record.accounts[sam])
    }
  })
}

test "whoever makes codes and whoever leaves, a code works just if no teacher has left since" {
  set_time_limit(2m)
  seed = each(1..=10)
  play(() => {
    _ = enrolled("Hall", role: :teacher)
    var record = with_teachers(["teacher", "hall"]), rng = random.new(u64(seed))
    for step in 0..40 {
      teachers =
        record.accounts.filter(it => it.role is :teacher and it.has_password and not it.has_left)
      (actor, at) =
        (copy teachers[rng.below(teachers.size)].username, rng.below(record.accounts.size))
      (teacher, username) = (signed_in(actor), Username.of("new{step}") else panic("it's short"))
      match rng.below(7) {
        0 | 1 => record.add(teacher, username, Role.all[rng.below(2)])
        2 => record.ask_for_code(teacher, at)
        3 | 4 => if record.accounts[at].username != actor { record.leave_or_come_back(teacher, at) }
        else => if not record.codes.is_empty() { record.try_code(rng.below(3)) }
      }
    }

    for back in reverse 0..record.codes.size { record.try_code(back) }
    for expected in record.accounts { check_sign_in(expected) }
  })
}
