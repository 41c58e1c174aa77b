// A child asks the teacher to look at a reply. Only teachers learn who asked.
import calls
import server/backend { Tx, User }
import server/private_rows { Private }
import ./access
import ./rows { Report }
import ./state { State }

// The open reports that the user may see, oldest first. For a child, those are their own.
pub fn visible_to(db: State, user: User) -> List<Report> {
  db.reports.all().values().filter_map(stored => access.report(user, stored))
}

// The ids of the replies that the user has reported, and that a teacher has yet to look at.
export query mine(user: User, db: State) -> List<Text> {
  claim succeeds and every id in result { access.may_read_reply(db, user, id) }

  own = visible_to(db, user).filter(report => is_listed_for(db, user, report))
  own.map(report => copy report.reply_id)
}

// A report of a reply that they can no longer read would tell them that the reply exists.
pub fn is_listed_for(db: State, user: User, report: Report) -> Bool {
  report.child_id == user.id and access.reply_text(db, user, report.reply_id) is not none
}

// This doesn't hide the reply, or any child could take away another's turn.
export mutation send(user: User, edit db: State, edit tx: Tx, reply_id: Text) {
  claim if succeeds { access.may_read_reply(old db, user, reply_id) }

  if access.reply_text(db, user, reply_id) is none {
    fail calls.not_found("That reply has gone. Your teacher may have hidden it already.")
  }

  if mine(user, db).has(reply_id) { return }
  id = tx.new_id()
  db.reports.insert(id, Private(user.id, Report { id, reply_id, child_id: user.id }))
}

// For a teacher who has looked at the reply, and may close its reports.
pub fn close(edit db: State, teacher: User, reply_id: Str) {
  for id in db.reports.all().keys() {
    // Only this reply's reports have been touched.
    invariant every other: Text {
      identical(db.reports.row(other), (old db).reports.row(other))
        or (db.reports.row(other) is none
          and (old db).reports.row(other) is some(closed)
          and access.report(teacher, closed)?.reply_id == reply_id)
    }

    stored = db.reports.get(id) else continue
    if access.report(teacher, stored)?.reply_id == reply_id { db.reports.remove(id) }
  }
}
