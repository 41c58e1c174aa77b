// The class board. It shows no counts of replies, so that nobody's post looks lonely.
import avatar { Avatar }
import icons { Icon }
import ../../src/account { Face }
import ../../src/board
import ../../src/turns
import ./layout { Shell }
import ./postcard { Postcard }
import ./turn_panel { TurnPanel }

view BoardScreen(from: Text? = none, before: Text? = none) at "/" in Shell {
  live page = await Server.board.page(from, before)
  live classmates = await Server.board.classmates()
  live turn = await Server.turns.mine()
  live card = await Server.turns.card()
  live me = await Server.account.me()

  <TurnPanel turn={@turn} card={@card} name={@me.name}/>
  if @classmates.all(face => face.is_teacher) {
    <p class="alert">
      <span>
        "There are no children here yet. " <a href="/class">"Add your class"</a> " to get started."
      </span>
    </p>
  }
  <h1 id="board">"The class board"</h1>
  <AuthorPicker classmates={@classmates} chosen={from}/>
  if @page.posts.is_empty() { <p class="empty">"There's no news here yet."</p> }
  <div class="postcards board">
    for post in @page.posts {
      <Postcard post={post} is_brief={true}>
        <a class="opens-card" href="/posts/{post.id}" aria-label="Open {post.author.name}'s post">
          "Open"
          <Icon name={icons.arrow_right}/>
        </a>
      </Postcard>
    }
  </div>
  <nav class="row" aria-label="Pages">
    if before is not none { <a href="/?from={from else ""}#board">"Newest posts"</a> }
    if @page.next is some(next) {
      <a href="/?from={from else ""}&before={next}#board" class="button end">"Older posts"</a>
    }
  </nav>
}

view AuthorPicker(classmates: [Face], chosen: Text?) {
  <nav class="authors" aria-label="Whose news">
    <a href="/#board" class="everyone" aria-current={if chosen is none { "true" }}>
      "Everyone"
    </a>
    for face in classmates {
      <a
        href="/?from={face.id}#board"
        aria-label="News from {face.name}"
        aria-current={if chosen == face.id { "true" }}
      >
        <Avatar name={face.name}/>
        {face.name}
      </a>
    }
  </nav>
}
