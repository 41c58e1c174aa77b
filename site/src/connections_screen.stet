// The teacher's private view of who is hearing from whom.
import icons { Icon }
import ../../share/lately { lately_days }
import ../../src/connections { Standing }
import ./diagram_panel { DiagramPanel }
import ./layout { Shell }
import ./ranking_table { RankingTable }

view ConnectionsScreen(edit all_time: Bool = false) at "/connections" in Shell {
  live ranking = await Server.connections.ranking()
  live links = await Server.connections.links(@all_time)

  <title>"Connections"</title>
  <header>
    <hgroup>
      <h1>"Connections"</h1>
      <p>
        "Replies between classmates in the last {lately_days} days. Hidden ones and your own aren't counted."
        " All of one child's replies to one post count as one. So do their letters in a conversation that began with a g'day."
      </p>
    </hgroup>
    <span class="badge"><Icon name={icons.lock}/>"Only teachers see this"</span>
  </header>
  if @ranking.is_empty() {
    <p class="empty">
      <span><a href="/class">"Add your class"</a> " to see who writes to whom."</span>
    </p>
  } else {
    <Summary ranking={@ranking}/>
    <DiagramPanel ranking={@ranking} links={@links} is_all_time={edit @all_time}/>
    <section class="card stack">
      <hgroup>
        <h2>"Who has heard least"</h2>
        <p>
          "The app steers replies toward the top of this list. “Writers” is how many different classmates a child has heard from."
        </p>
      </hgroup>
      <RankingTable ranking={@ranking}/>
    </section>
  }
}

view Summary(ranking: [Standing]) {
  <dl class="stats">
    <div>
      <dt>"Heard from a classmate"</dt>
      <dd>"{ranking.count(child => child.heard > 0)} of {ranking.size}"</dd>
    </div>
    <div>
      <dt>"Wrote to a classmate"</dt>
      <dd>"{ranking.count(child => child.sent > 0)} of {ranking.size}"</dd>
    </div>
    <div>
      <dt>"Replies"</dt>
      <dd>"{ranking.sum(child => child.heard)}"</dd>
    </div>
  </dl>
}
