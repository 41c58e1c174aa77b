// Tells the server what a child has opened, so that it stays on offer while they write.
import calls
import ../../share/pick { Offer, Opening, slowness }
import ../../src/turns

// For the screen of a post or a card. It may come to be offered long after the screen was opened.
pub helper pick_while_offered(offer: Offer, is_offered: Bool) {
  var opened_at = Clock.now()

  task pick {
    run while is_offered

    server_now = await send_until_answered(offer, @opened_at, 0s)
    if slowness(server_now, Clock.now()) is some(slow_by) {
      _ = await send_until_answered(offer, @opened_at, slow_by)
    }
  }
}

// A call gives up in a long outage, and the child may still be writing when that's over. It's safe
// to pick the same thing twice.
fn send_until_answered(offer: Offer, opened_at: Moment, slow_by: Duration) -> Moment {
  loop {
    return await send(offer, Opening(opened_at, Clock.now(), slow_by)) catch calls.CallError(e) {
      if e.kind is not :unreachable | :uncertain { fail e }
      await sleep(5s)
      continue
    }
  }
}

fn send(offer: Offer, opening: Opening) -> Moment {
  match offer {
    :post(id) => await Server.turns.pick(id, opening)
    :card(id) => await Server.turns.pick_card(id, opening)
  }
}
