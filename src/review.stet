// Where a teacher reads every reply, starting with those that a child has reported.
import calls
import server/backend { Staff, Tx, User }
import ./access
import ./account { face_of }
import ./letters { Letter, show_letter }
import ./reports
import ./state { State }

pub data Reported { letter: Letter, reported_by: List<Text>, can_close: Bool }

// `next` is what to pass as `before` for the following page, if there is one.
pub data LetterPage { letters: List<Letter>, next: Text? }

const page_size = 30

// Gives the one that has waited longest first.
export query reported(staff: Staff, db: State) -> List<Reported> {
  teacher = User.of_staff(staff)
  var names = Map<Text, List<Text>>()
  for report in reports.visible_to(db, teacher) {
    names.get_or_insert(report.reply_id, []).push(face_of(db, report.child_id).name)
  }

  names.keys().filter_map(reply_id => Reported {
    letter: try show_letter(db, teacher, try db.replies.get(reply_id)),
    reported_by: try names.get(reply_id),
    can_close: access.may_close_reports(db, teacher.id, reply_id),
  })
}

// Gives the newest replies first.
export query page(staff: Staff, db: State, only_hidden: Bool, before: Text?) -> LetterPage {
  teacher = User.of_staff(staff)
  found = db.replies.all().reversed().page(before else "", page_size, (_, reply) => {
    if only_hidden and not reply.is_hidden { none } else { show_letter(db, teacher, reply) }
  })

  LetterPage { letters: found.items, next: found.next }
}

// Leaves a reported reply where it is.
export mutation dismiss(staff: Staff, edit db: State, edit tx: Tx, reply_id: Text) {
  if not access.may_close_reports(db, tx.user_id, reply_id) {
    fail calls.forbidden("You wrote this, so another teacher has to close the report.")
  }

  reports.close(edit db, User.of_staff(staff), reply_id)
}
