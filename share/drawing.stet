// A picture that a child draws for their post. It's saved as lines, which are quick to send over a
// satellite link and, unlike a photo, can't say where the child lives.
import json { Json }

pub const paper_width = 600
pub const paper_height = 360
pub const most_points = 4_000

pub table Crayon | label: Str | color: Literal {
  charcoal       | "Black"    | "#33281f"
  red            | "Red"      | "#d23c2a"
  ochre          | "Orange"   | "#e5862f"
  yellow         | "Yellow"   | "#f5c93b"
  green          | "Green"    | "#5c9140"
  blue           | "Blue"     | "#3b8fd1"
  purple         | "Purple"   | "#93549f"
  brown          | "Brown"    | "#8a5530"
  white          | "White"    | "#ffffff"
}

pub type X = Int where 0 <= it <= paper_width
pub type Y = Int where 0 <= it <= paper_height

pub data Stroke { crayon: Crayon, is_thick: Bool, points: List<(X, Y)> } where not points.is_empty()

pub Stroke is Json

pub type Drawing = List<Stroke>
  where point_count(it) <= most_points, "That picture is too big to send."

pub fn point_count(strokes: [Stroke]) -> Int { strokes.sum(stroke => stroke.points.size) }
