// What a page tells the server when a child opens a post or a card that they're offered.
// src/picks.stet says what the server does with it.

// A card goes by its classmate's id.
pub type Offer = post(Text) | card(Text)

// ## When the screen was opened
// A child's screens may be on different devices, so they're compared by the server's clock. A
// device's own may be wrong either way, and each side mends the way that it can see:
//
// - If it's fast, the call seems to come from the future. The server takes that much off, in
//   `server_opened_at`.
// - If it's slow, the server can't tell that from a slow link. But it answers with its own time,
//   which then seems to come from the future. The page finds that in `slowness`, and picks again
//   with that much added.

// When a screen was opened, and when it made this call, both by its device's clock.
pub data Opening { opened_at: Moment, called_at: Moment }

// `slow_by` is how slow the device's clock is known to be.
pub fn Opening.new(opened_at: Moment, now: Moment, slow_by: Duration) -> Opening {
  Opening { opened_at: opened_at + slow_by, called_at: now + slow_by }
}

// It's now if no screen says, as a page from an earlier release doesn't.
pub fn server_opened_at(opening: Opening?, server_now: Moment) -> Moment {
  screen = opening else return server_now
  fast_by = max(screen.called_at - server_now, 0s)
  min(screen.opened_at, screen.called_at) - fast_by
}

// How slow the device's clock is, if the server's answer shows that it's slow at all.
pub fn slowness(server_now: Moment, device_now: Moment) -> Duration? {
  if server_now > device_now { server_now - device_now } else { none }
}

test "between them, the two sides find when a screen was opened, however wrong its clock is" {
  (now, error) = (Moment.epoch() + 24h, each(-1h, -1ms, 0s, 1ms, 1h))
  device_now = now + error
  opening = Opening(device_now - 5m, device_now, slowness(now, device_now) else 0s)
  expect server_opened_at(opening, now) == now - 5m
}
