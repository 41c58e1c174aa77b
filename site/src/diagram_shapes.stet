// The diagram's geometry. The children sit in a ring round (0, 0), so no place is better than
// another, and each keeps their seat from one visit to the next.

pub data Point { x: F64, y: F64 }

pub const seat_radius = 22.0

const arrowhead_length = 13.0
const letter_width = 13.0  // a generous average for a bold name, at the size in diagram.css

// The ring grows with the class, so that seats and names don't overlap.
pub fn ring_radius(seats: Int) -> F64 { max(190.0, F64(seats) * 11.0) }

// The first seat is at the top, and the rest go clockwise.
pub fn seat(index: Int, seats: Int) -> Point {
  angle = 6.283185307179586 * F64(index) / F64(max(1, seats))
  Point { x: ring_radius(seats) * angle.sin(), y: -ring_radius(seats) * angle.cos() }
}

// Where a name goes, just outside the ring.
pub fn label_point(at: Point) -> Point { step(at, Point { x: 0.0, y: 0.0 }, -seat_radius - 16.0) }

// How wide the diagram has to be for these names, one at each seat, to run outward from the ring.
pub fn width_with_names(names: [Text]) -> F64 {
  var reach = 0.0
  for i, name in names {
    start = label_point(seat(i, names.size)).x.abs()
    reach = max(reach, start + letter_width * F64(name.char_count()))
  }

  reach * 2.0
}

// Both are SVG paths.
pub data ArrowShape { curve: Text, head: Text }

// An arrow bends to its left, so the one that answers it doesn't lie on top of it.
pub fn arrow(from: Point, to: Point) -> ArrowShape {
  bend = Point {
    x: (from.x + to.x) * 0.35 + (to.y - from.y) * 0.1,
    y: (from.y + to.y) * 0.35 - (to.x - from.x) * 0.1,
  }

  (start, tip) = (step(from, bend, seat_radius), step(to, bend, seat_radius + 4.0))
  base = step(tip, bend, arrowhead_length)
  (across_x, across_y) = ((tip.y - base.y) / 2.0, (base.x - tip.x) / 2.0)
  left = Point { x: base.x + across_x, y: base.y + across_y }
  right = Point { x: base.x - across_x, y: base.y - across_y }
  ArrowShape {
    curve: "M{pair(start)} Q{pair(bend)} {pair(base)}",
    head: "M{pair(tip)} L{pair(left)} L{pair(right)} Z",
  }
}

fn distance(a: Point, b: Point) -> F64 {
  ((a.x - b.x) * (a.x - b.x) + (a.y - b.y) * (a.y - b.y)).sqrt()
}

fn step(from: Point, toward: Point, length: F64) -> Point {
  share = length / distance(from, toward)
  Point { x: from.x + (toward.x - from.x) * share, y: from.y + (toward.y - from.y) * share }
}

fn pair(point: Point) -> Text { "{point.x.to_fixed(1)},{point.y.to_fixed(1)}" }

test "neighbors never touch, whatever the size of the class" {
  seats = each(2..80)
  expect distance(seat(0, seats), seat(1, seats)) > seat_radius * 2.0 + arrowhead_length
}
