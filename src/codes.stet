// Welcome codes, with which people choose their own password. people.stet decides who gets one.
import server/backend { ShownOnce, Staff, Tx }
import server/members { Member, Permission }
import server/password_reset
import ./roles { Role }
import ./state { database }

// Returns the id of this username's account, which is made if there's none, and a new code for it.
// Any earlier code stops working.
pub fn give(teacher: Staff, edit tx: Tx, username: Str, role: Role) -> (Text, ShownOnce) {
  (member, code) = at_childs_rank(
    teacher,
    edit tx,
    username,
    role.rank(),
    (edit lowered, permission) => {
      password_reset.invite_by_hand(edit lowered, username, permission, database)
    },
  )

  (member.id, backend.show_once(code))
}

// A teacher who has left may have kept any code, even one that another teacher made.
pub fn stop_unused(teacher: Staff, edit tx: Tx) {
  for member in tx.members.list().items.filter(it => it.invited) {
    // Signing someone out ends their code, and unlike clearing their password, still lets them be
    // removed.
    _ = at_childs_rank(teacher, edit tx, member.name, member.role, (edit lowered, permission) => {
      members.end_sessions(edit lowered, member.id, permission, database)
      (member, ())
    })
  }
}

// Stet lets a teacher invite or sign out only someone of a lower rank, but teachers need codes too.
// So the account has a child's rank while `work` runs, as a new one does from the start, and is
// given `rank` last. It's all one change, so nobody sees the lower rank. `work` returns the
// account, which it may have made, beside its own result.
inline fn at_childs_rank<R: Owned, E>(
  teacher: Staff,
  edit tx: Tx,
  username: Str,
  rank: Int,
  work: fn(edit Tx, Permission) -> (Member, R) fails E,
) -> (Member, R) {
  permission = members.as_staff(teacher)
  if tx.members.by_name(username) is some(existing) {
    members.set_role(edit tx, existing.id, Role.child.rank(), permission, database)
  }

  done = work(edit tx, permission)
  members.set_role(edit tx, done.0.id, rank, permission, database)
  done
}
