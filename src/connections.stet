// Who has been hearing from whom. Only teachers may ask.
import fields
import server/backend { Now, Staff }
import ./access
import ./account { face_of }
import ./history { counts, History, tally }
import ./roles { Role }
import ./rows { Reply }
import ./state { State }

// `heard` and `sent` count replies lately, and `heard_from` the classmates that they came from.
// Children who have heard equally often share a `rank`.
pub data Standing {
  key id: Text,
  rank: Int,
  name: Text,
  heard: Int,
  heard_from: Int,
  sent: Int,
  last_heard_at: Moment?,
  has_post: Bool,
}

pub Standing is fields.Fields

// The child who has heard least comes first.
export query ranking(staff: Staff, db: State, now: Now) -> List<Standing> {
  claim succeeds == (staff.role >= Role.teacher.rank())

  access.check_teacher(staff)
  history = db.history(now)
  var standings = history.children.map(id => standing(history, id, face_of(db, id).name))
  standings.sort_by(it => (it.heard, it.last_heard_at else Moment.epoch(), it.name.lower_ascii()))
  tallies = standings.map(it => it.heard)
  for edit child in standings { child.rank = 1 + tallies.count(heard => heard < child.heard) }
  standings
}

fn standing(history: History, id: Str, name: Str) -> Standing {
  recent = history.heard_by(id).filter(reply => history.is_recent(reply))
  sent = history.replies.filter(reply => {
    reply.from_id == id
      and counts(reply)
      and history.is_recent(reply)
      and history.children.has(reply.to_id)
  })

  Standing {
    id,
    rank: 1,
    name,
    heard: history.heard_lately(id),
    heard_from: Set.of(recent.map(reply => copy reply.from_id)).size,
    sent: tally(sent),
    last_heard_at: history.last_heard_at(id),
    has_post: history.posts.any(post => post.author_id == id and not post.is_hidden),
  }
}

// One arrow of the diagram.
pub data Link { from_id: Text, from_name: Text, to_id: Text, to_name: Text, replies: Int }

// Gives the pairs with the most replies first.
export query links(staff: Staff, db: State, now: Now, is_all_time: Bool) -> List<Link> {
  claim succeeds == (staff.role >= Role.teacher.rank())

  access.check_teacher(staff)
  history = db.history(now)
  var by_pair = Map<(Text, Text), List<Reply>>()
  for reply in history.children.flat_map(id => history.heard_by(id)) {
    if is_all_time or history.is_recent(reply) {
      by_pair.get_or_insert((copy reply.from_id, copy reply.to_id), []).push(reply)
    }
  }

  found = by_pair.map(((from_id, to_id), replies) => Link {
    from_id,
    from_name: face_of(db, from_id).name,
    to_id,
    to_name: face_of(db, to_id).name,
    replies: tally(replies),
  })

  found.sorted_by(link => (-link.replies, link.from_name[..], link.to_name[..]))
}
