// Shows a child's drawing.
import ../../share/drawing { paper_height, paper_width, Stroke }

pub view Picture(strokes: [Stroke], label: Str, ...svg) {
  <svg class="picture" viewBox="0 0 {paper_width} {paper_height}" role="img" aria-label={label} ...>
    for i, stroke in strokes key i { <Line stroke={stroke}/> }
  </svg>
}

view Line(stroke: Stroke) {
  <path
    d={path(stroke)}
    stroke={stroke.crayon.color}
    stroke-width={if stroke.is_thick { 28 } else { 7 }}
  />
}

// The first point comes twice, so that a single tap leaves a dot.
fn path(stroke: Stroke) -> Text {
  points = stroke.points.map(((x, y)) => "{x},{y}")
  "M{points[0]} L{points.join(" ")}"
}
