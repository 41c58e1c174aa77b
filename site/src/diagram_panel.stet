// The diagram, with its controls and the same facts in words.
import ../../share/lately { lately_days }
import ../../src/connections { Link, Standing }
import ./diagram { Diagram }

pub view DiagramPanel(ranking: List<Standing>, links: List<Link>, edit is_all_time: Bool) {
  live children = ranking.sorted_by(child => (child.name.lower_ascii(), copy child.id))
  var chosen_id: Text? = none

  <section class="card stack">
    <header>
      <h2>"Who writes to whom"</h2>
      <div class="segmented" role="group" aria-label="Period">
        <button aria-pressed={not @is_all_time} on.click={@is_all_time = false}>
          "Last {lately_days} days"
        </button>
        <button aria-pressed={@is_all_time} on.click={@is_all_time = true}>"All time"</button>
      </div>
    </header>
    <div class="beside">
      <Diagram
        children={@children}
        links={links}
        chosen_id={@chosen_id}
        on.choose={@chosen_id = if @chosen_id == value { none } else { value }}
      />
      <aside class="stack" aria-live="polite">
        if @children.first_where(child => child.id == @chosen_id) is some(chosen) {
          <ChildLinks child={chosen} children={@children} links={links}/>
          <button on.click={@chosen_id = none}>"Show everyone"</button>
        } else {
          <h3>"Choose a child"</h3>
          <p>
            "An arrow points at the child who got the replies, and is thicker if there were more."
          </p>
          <p>"Each circle shows how many replies that child has had. A dashed one means none."</p>
        }
      </aside>
    </div>
  </section>
}

view ChildLinks(child: Standing, children: [Standing], links: [Link]) {
  live incoming = links.filter(link => link.to_id == child.id)
  live outgoing = links.filter(link => link.from_id == child.id)
  live strangers = children.filter(other => {
    other.id != child.id
      and not @incoming.any(link => link.from_id == other.id)
      and not @outgoing.any(link => link.to_id == other.id)
  })

  <h3>{child.name}</h3>
  <dl>
    <dt class="incoming">"Heard from"</dt>
    <dd>{listed(@incoming.map(link => "{link.from_name} ({link.replies})"))}</dd>
    <dt class="outgoing">"Wrote to"</dt>
    <dd>{listed(@outgoing.map(link => "{link.to_name} ({link.replies})"))}</dd>
    <dt>"No replies either way"</dt>
    <dd>{listed(@strangers.map(other => copy other.name))}</dd>
  </dl>
}

fn listed(names: [Text]) -> Text {
  if names.is_empty() { "Nobody" } else { names.join(", ") }
}
