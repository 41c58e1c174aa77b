// Tells the server what a child has opened, so that it stays on offer while they write.
import calls
import ../../src/turns { Opening }

// A card goes by its classmate's id.
pub type Opened = post(Text) | card(Text)

// `opened_at` is when its screen was opened, by this device's clock. That may be long before it
// came to be offered.
pub fn keep_picked(opened: Opened, opened_at: Moment) {
  server_time = await pick_until_answered(opened, opened_at, 0s)

  // If this clock is slow, the server has taken the screen for older than it is.
  behind = server_time - Clock.now()
  if behind > 0s { _ = await pick_until_answered(opened, opened_at, behind) }
}

// A call gives up in a long outage, and the child may still be writing when that's over. It's safe
// to pick the same thing twice.
fn pick_until_answered(opened: Opened, opened_at: Moment, behind: Duration) -> Moment {
  loop {
    opening = Opening { opened_at: opened_at + behind, called_at: Clock.now() + behind }
    return await pick(opened, opening) catch calls.CallError(e) {
      if e.kind is not :unreachable | :uncertain { fail e }
      await sleep(5s)
      continue
    }
  }
}

fn pick(opened: Opened, opening: Opening) -> Moment {
  match opened {
    :post(id) => await Server.turns.pick(id, opening)
    :card(id) => await Server.turns.pick_card(id, opening)
  }
}
