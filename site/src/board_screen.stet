// The class board.
import ../../src/board
import ./layout { Shell }

view BoardScreen(before: Text? = none) at "/" in Shell {
  live page = await Server.board.page(before)

  <header>
    <h1>"The class board"</h1>
  </header>
  <form
    on.submit={
      await Server.board.share(:home, form)
      form.reset()
    }
  >
    <label>"Your news" <textarea name="text"></textarea></label>
    <button class="primary">"Put it on the board"</button>
  </form>
  <ul class="list">
    for post in @page.posts { <li><p>"{post.author}: {post.text}"</p></li> }
  </ul>
}
