// Paper and crayons, for a finger or a mouse.
import icons { Icon }
import ../../share/drawing {
  Crayon, most_points, paper_height, paper_width, point_count, Stroke, X, Y,
}
import ./picture { Picture }

// A pointer reports more often than a line needs, so smaller steps are left out.
const shortest_step = 6

// `on.draw` is sent each line as it's finished.
pub view DrawingPad(strokes: List<Stroke>, on.draw: Stroke, on.undo) {
  var crayon = Crayon.charcoal
  var is_thick = false
  var unfinished = Map<Int, Stroke>()  // by pointer, since several fingers may be down
  live shown = strokes + @unfinished.values()
  live is_full = point_count(@shown) >= most_points

  fn begin(pointer: Int, point: (X, Y)) {
    if @is_full { return }
    @unfinished[pointer] = Stroke { crayon: @crayon, is_thick: @is_thick, points: [point] }
  }

  fn extend(pointer: Int, point: (X, Y)) {
    line = @unfinished.get(pointer) else return
    if @is_full or is_near(line.points.last() else point, point) { return }
    @unfinished[pointer] = Stroke { ..line, points: line.points + [point] }
  }

  fn finish(pointer: Int) {
    line = @unfinished.swap_remove(pointer) else return
    on.draw(line)
  }

  <div class="pad stack">
    <p>"Your picture " <span class="muted">"(draw with a finger or the mouse)"</span></p>
    <div
      class="paper"
      on.pointerdown={
        if event.button == 0 { begin(event.id, on_paper(event.x, event.y, event.width)) }
      }
      on.pointermove={extend(event.id, on_paper(event.x, event.y, event.width))}
      on.pointerup={finish(event.id)}
      on.pointercancel={finish(event.id)}
    >
      <Picture strokes={@shown} label="Your picture"/>
    </div>
    <div class="row">
      <CrayonBox crayon={edit @crayon}/>
      <div class="segmented end" role="group" aria-label="Line">
        <button type="button" aria-pressed={not @is_thick} on.click={@is_thick = false}>
          "Thin"
        </button>
        <button type="button" aria-pressed={@is_thick} on.click={@is_thick = true}>"Thick"</button>
      </div>
      <button type="button" disabled={strokes.is_empty()} on.click={on.undo()}>
        <Icon name={icons.undo_2}/>
        "Undo"
      </button>
    </div>
    if @is_full {
      <p class="alert warning" role="status">"Your picture is full. Undo some to draw more."</p>
    }
  </div>
}

view CrayonBox(edit crayon: Crayon) {
  <div class="crayons" role="group" aria-label="Crayon">
    for choice in Crayon.all {
      <button
        type="button"
        aria-label={choice.label}
        aria-pressed={choice == @crayon}
        style.background-color={choice.color}
        on.click={@crayon = choice}
      ></button>
    }
  </div>
}

// A line that's dragged off the paper runs along its edge.
fn on_paper(x: F64, y: F64, shown_width: F64) -> (X, Y) {
  scale = F64(paper_width) / shown_width
  (
    (x * scale).round().to_int_clamped(0, paper_width),
    (y * scale).round().to_int_clamped(0, paper_height),
  )
}

fn is_near(a: (X, Y), b: (X, Y)) -> Bool { (a.0 - b.0).abs() + (a.1 - b.1).abs() < shortest_step }

expect on_paper(150.0, 30.0, 300.0) == (300, 60)
expect on_paper(-5.0, 900.0, 300.0) == (0, 360)
