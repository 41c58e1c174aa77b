// The diagram of who writes to whom. Choosing a child picks out their arrows.
import extra/zoomable { Zoomable }
import ../../src/connections { Link, Standing }
import ./diagram_shapes as shapes
import ./diagram_shapes { Point }

// A chosen child's arrows have a color for each direction, and the rest fade.
type Emphasis = plain | incoming | outgoing | faded

pub view Diagram(children: List<Standing>, links: List<Link>, chosen_id: Text?, on.choose: Text) {
  live seats = seats_by_id(children)
  live height = (shapes.ring_radius(children.size) + 60.0) * 2.0
  live width = max(@height + 150.0, shapes.width_with_names(children.map(it => copy it.name)))

  <Zoomable label="Who writes to whom">
    <svg class="diagram" viewBox="{-@width / 2.0} {-@height / 2.0} {@width} {@height}">
      for link in links key (link.from_id, link.to_id) {
        from = @seats.get(link.from_id) else continue
        to = @seats.get(link.to_id) else continue
        <Arrow link={link} from={from} to={to} emphasis={emphasis(link, chosen_id)}/>
      }
      for i, child in children {
        <Seat
          name={child.name}
          at={shapes.seat(i, children.size)}
          heard={links.filter(link => link.to_id == child.id).sum(link => link.replies)}
          is_chosen={chosen_id == child.id}
          on.choose={on.choose(child.id)}
        />
      }
    </svg>
  </Zoomable>
}

fn seats_by_id(children: [Standing]) -> Map<Text, Point> {
  var seats = Map<Text, Point>()
  for i, child in children { seats[child.id] = shapes.seat(i, children.size) }
  seats
}

fn emphasis(link: Link, chosen_id: Text?) -> Emphasis {
  id = chosen_id else return :plain
  if link.to_id == id { :incoming } else if link.from_id == id { :outgoing } else { :faded }
}

view Arrow(link: Link, from: Point, to: Point, emphasis: Emphasis) {
  live shape = shapes.arrow(from, to)

  <g
    class="arrow is-{emphasis.name}"
    role="img"
    aria-label="{link.from_name} to {link.to_name}: {link.replies.with_noun("reply", "replies")}"
  >
    <path class="curve" d={@shape.curve} stroke-width={min(7.0, 0.5 + F64(link.replies))}/>
    <path class="head" d={@shape.head}/>
  </g>
}

view Seat(name: Str, at: Point, heard: Int, is_chosen: Bool, on.choose) {
  live label = shapes.label_point(at)
  live anchor: Literal = if at.x > 30.0 { "start" } else if at.x < -30.0 { "end" } else { "middle" }

  <g
    class="seat"
    class.unheard={heard == 0}
    role="button"
    tabindex="0"
    aria-label="{name} has had {heard.with_noun("reply", "replies")}"
    aria-pressed={is_chosen}
    on.click={on.choose()}
    on.keydown.enter={on.choose()}
  >
    <circle cx={at.x} cy={at.y} r={shapes.seat_radius}/>
    <text class="tally" x={at.x} y={at.y}>"{heard}"</text>
    <text class="name" x={@label.x} y={@label.y} text-anchor={@anchor}>{name}</text>
  </g>
}
