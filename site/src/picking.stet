// Tells the server what a child has opened, so that it stays on offer while they write.
import calls
import ../../src/turns

// A card goes by its classmate's id.
pub type Opened = post(Text) | card(Text)

// A call gives up in a long outage, and the child may still be writing when that's over. It's safe
// to pick the same thing twice.
pub fn keep_picked(opened: Opened) {
  loop {
    await pick(opened) catch calls.CallError(e) {
      if e.kind is not :unreachable | :uncertain { fail e }
      await sleep(5s)
      continue
    }

    return
  }
}

fn pick(opened: Opened) {
  match opened {
    :post(id) => await Server.turns.pick(id)
    :card(id) => await Server.turns.pick_card(id)
  }
}
