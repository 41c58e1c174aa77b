// The children, starting with the one who has had the fewest replies lately.
import icons { Icon }
import router
import extra/data_table
import widgets/relative_time { RelativeTime }
import ../../src/connections { Standing }

pub view RankingTable(ranking: List<Standing>) {
  live most = max(1, ranking.map(child => child.heard).max() else 0)
  live columns = [
    data_table.column("name", "Child"),
    data_table.column("heard", "Replies in"),
    data_table.column("heard_from", "Writers"),
    data_table.column("sent", "Replies out"),
    data_table.column("last_heard_at", "Last heard"),
    data_table.actions_column("Say g'day", 104),
  ]
  live table = data_table.table(ranking, child => child.id, @columns)

  <data_table.Table table={@table} label="Who has heard least" class="ranking">
    view cell(child, field) {
      match field {
        "name" => <ChildName child={child}/>
        "heard" => <span class="heard">
          <span class="number">"{child.heard}"</span>
          <span class="track">
            <span class="bar" style.width="{child.heard * 100 / @most}%"></span>
          </span>
        </span>
        "last_heard_at" => if child.last_heard_at is some(at) {
          <RelativeTime at={at} is_past={true}/>
        } else {
          "Never"
        }
        "actions" => <button
          class="ghost small"
          aria-label="Say g'day to {child.name}"
          on.click={router.push("/gday/{child.id}")}
        >
          <Icon name={icons.hand}/>
          "G'day"
        </button>
        else => "{@table.cell_text(child, field)}"
      }
    }
  </data_table.Table>
  if @table.page_count > 1 { <data_table.Footer table={@table}/> }
}

view ChildName(child: Standing) {
  <span class="row">
    <span class="rank muted number">"{child.rank}"</span>
    <a href="/?from={child.id}#board">{child.name}</a>
    if not child.has_post { <span class="badge warning">"No post to offer"</span> }
  </span>
}
