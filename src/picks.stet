// A child's pick is the offered post or the card that they opened last. steering.stet keeps it on
// offer, so that their words aren't wasted if the ranking changes while they write. Sending a g'day
// or a reply to an offered post clears it. The page's side is site/src/picking.stet.
import ../share/pick { Offer, Opening, server_opened_at }
import ./rows { Pick }
import ./state { State }

// If it has just stopped being offered, this does nothing, and the child's screen soon says so.
pub fn save(edit db: State, child_id: Str, offer: Offer, opening: Opening?, now: Moment) {
  (id, is_offered) = match offer {
    :post(id) => (id, db.turn_of(child_id, now).is_offering(id))
    :card(id) => (id, db.card_of(child_id, now) == id)
  }

  if not is_offered { return }
  pick = Pick { id, opened_at: server_opened_at(opening, now) }

  // A screen that was left open picks as soon as it's offered, which may be while the child is
  // writing on one that they opened later.
  if db.picks.get(child_id) is some(old_pick) and old_pick.opened_at > pick.opened_at {
    if db.turn_of(child_id, now).is_offering(old_pick.id)
        or db.card_of(child_id, now) == old_pick.id {
      return
    }
  }

  db.picks.put(child_id, pick)
}

// The child's pick is now `id`, unless theirs was opened later and is still on offer.
pub spec fn is_latest_picked(
  before: State,
  after: State,
  child_id: Str,
  id: Str,
  opening: Opening?,
  now: Moment,
) -> Bool {
  pick = Pick { id, opened_at: server_opened_at(opening, now) }
  after.picks.row(child_id) == pick
    or (before.picks.row(child_id) is some(old_pick)
      and old_pick.opened_at > pick.opened_at
      and (before.turn_of(child_id, now).is_offering(old_pick.id)
        or before.card_of(child_id, now) == old_pick.id)
      and after.picks.row(child_id) == old_pick)
}
