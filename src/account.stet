// Signing in, and a person's own account. Nobody can join by themselves: a teacher adds them, in
// people.stet, and hands them a welcome code.
import calls
import server/backend { Password, Session, User }
import server/backend_password_reset
import ./state { database, State }

// How someone is shown to the rest of the class, who never see their username.
pub data Face { key id: Text, name: Text, station: Text, is_teacher: Bool }

pub fn face_of(db: State, id: Str) -> Face {
  person = db.people.get(id) else panic("everyone who has an account is in the class list")
  Face { id, name: person.name, station: person.station, is_teacher: person.role is :teacher }
}

export query me(user: User, db: State) -> Face {
  claim succeeds

  face_of(db, user.id)
}

export mutation sign_in(edit session: Session, username: Text, password: Password) by anyone {
  safe to repeat

  backend.sign_in(edit session, username.trim(), password, database)
}

// A code works once. This doesn't sign them in.
export mutation choose_password(edit session: Session, code: Text, password: Password) by anyone {
  backend_password_reset.finish(
    session,
    code,
    password,
    database,
    (_, _) => {},
  ) catch calls.CallError(e) {
    if e.code != "bad-link" { fail e }
    fail calls.invalid(
      "That code doesn't work. Check it, or ask your teacher for a new one.",
      field: "code",
    )
  }
}

export mutation change_password(
  edit session: Session,
  user: User,
  old_password: Password,
  new_password: Password,
) {
  backend.change_password(edit session, user, old_password, new_password, database, (_, _) => {})
}
