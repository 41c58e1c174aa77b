// The class list, which only teachers see and change. The app sends no mail, so a teacher hands
// each person a welcome code, with which they choose their own password.
import calls { Edit }
import server/backend { ShownOnce, Staff, Tx }
import server/members
import ./codes
import ./roles
import ./roles { Role }
import ./rows { Name, Person, SavedName, Station }
import ./state { database, State }

pub type Username = Text
  where 1 <= it.size <= 64 and not it.has(' ') and not it.has('/'),
    "Use a short username, with no spaces or slashes."

pub data Details { name: SavedName, station: Station }

pub type Status = needs_password | active | left

pub data Listed {
  key id: Text,
  details: Details,
  username: Text,
  role: Role,
  status: Status,
  is_me: Bool,
}

// If the role went to whoever came first, a stranger could take over a new server.
pub fn add_first_teacher() {
  members.add_admin_from_env_with(
    "ADMIN_EMAIL",
    "ADMIN_PASSWORD",
    database,
    Role.teacher.rank(),
    (draft, added) => {
      if not roles.is_teacher(draft.tx.role) { panic("this change is made as the new teacher") }
      teacher = Person { id: added.id, name: "Teacher", station: "", role: :teacher }
      draft.state.people.insert(added.id, teacher)
    },
  )
}

fn find_person(db: State, id: Str) -> Person {
  db.people.get(id) else fail calls.not_found("That person isn't on the class list any more.")
}

export query list(teacher: Staff) -> List<Listed> {
  db = database.state()
  database.members().list().items.filter_map(member => {
    person = try db.people.get(member.id)
    Listed {
      id: person.id,
      details: Details { name: person.name, station: person.station },
      username: member.name,
      role: person.role,
      status: if person.has_left {
        :left
      } else if member.invited {
        :needs_password
      } else {
        :active
      },
      is_me: person.id == teacher.id,
    }
  })
}

// Returns their welcome code.
export mutation add(
  teacher: Staff,
  edit db: State,
  edit tx: Tx,
  name: Name,
  station: Station,
  username: Username,
  role: Role,
) -> ShownOnce {
  // Inviting a username twice would give one person's account to another.
  if tx.members.by_name(username) is not none {
    fail calls.invalid("Someone already has that username.", field: "username")
  }

  (id, code) = codes.give(teacher, edit tx, username, role)
  db.people.insert(id, Person { id, name, station, role })
  code
}

// For a lost code or a child's forgotten password. The old one stops working.
export mutation new_code(teacher: Staff, edit db: State, edit tx: Tx, id: Text) -> ShownOnce {
  person = find_person(db, id)
  member = tx.members.get(id) else fail calls.not_found()
  if person.has_left {
    fail calls.invalid("{person.name} has left. Bring them back first.")
  }

  if not member.invited {
    if person.role is :teacher {
      fail calls.forbidden("A teacher's password can't be reset here.")
    }

    members.set_password(edit tx, id, members.no_password(), members.as_staff(teacher), database)
  }

  (_, code) = codes.give(teacher, edit tx, member.name, person.role)
  code
}

export mutation rename(_: Staff, edit db: State, id: Text, change: Edit<Details>) -> Details {
  person = find_person(db, id)
  details = change.over(Details { name: person.name, station: person.station })
  if details.name != person.name and Name.of(details.name) is none {
    fail calls.invalid("Enter a name of up to 40 letters.", field: "name")
  }

  db.people.put(id, Person { ..person, name: details.name, station: details.station })
  details
}

// Someone who has left is signed out and can't sign in. Nobody can do this to themselves, so a
// teacher is always left.
export mutation set_left(teacher: Staff, edit db: State, edit tx: Tx, id: Text, has_left: Bool) {
  person = find_person(db, id)
  if id == teacher.id {
    fail calls.forbidden("Ask another teacher to do that for you.")
  }

  if has_left {
    members.disable(edit tx, id, members.as_staff(teacher), database)
    if person.role is :teacher { codes.stop_unused(teacher, edit tx) }
  } else {
    members.enable(edit tx, id, members.as_staff(teacher), database)
  }

  db.people.put(id, Person { ..person, has_left })
}

// For someone who was added by mistake. It's refused once they've had a password or a g'day, so
// nobody who has written or been written to is ever removed.
export mutation remove(teacher: Staff, edit db: State, edit tx: Tx, id: Text) {
  person = find_person(db, id)
  members.withdraw_invitation(edit tx, id, members.as_staff(teacher), database) catch e {
    if e.code != "in_use" { fail e }
    fail calls.invalid("{person.name} has used their account, so mark them as having left instead.")
  }

  if db.replies.count_by(it => it.reader, id) > 0 {
    fail calls.invalid("{person.name} has been sent a g'day, so mark them as having left instead.")
  }

  db.people.remove(id)
}
