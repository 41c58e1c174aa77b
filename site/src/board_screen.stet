// The class board.
import ../../src/board
import ./layout { Layout }

view BoardScreen(before: Text? = none) at "/" in Layout {
  live page = await Server.board.page(before)

  <header>
    <h1>"The class board"</h1>
    <button on.click={Server.sign_out("/")}>"Sign out"</button>
  </header>
  <form
    on.submit={
      await Server.board.share(:home, form)
      form.reset()
    }
  >
    <label>"Your news" <textarea name="text"></textarea></label>
    <button class="primary">"Put it on the board"</button>
  </form>
  <ul class="list">
    for post in @page.posts { <li><p>"{post.author}: {post.text}"</p></li> }
  </ul>
}
