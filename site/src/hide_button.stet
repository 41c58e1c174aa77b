// Hiding a post or a reply, and how one looks to those who can still read it.
import icons { Icon }
import widgets/dialog
import ../../src/hiding { Writing }

pub view HideButton(writing: Writing, writer: Str, is_hidden: Bool) {
  live kind = if writing is :post(_) { "post" } else { "reply" }
  var is_asking = false

  if is_hidden {
    <button
      class="ghost small"
      aria-label="Show {writer}'s {@kind} again"
      on.click={await Server.hiding.show_again(writing)}
    >
      <Icon name={icons.eye}/>
      "Show again"
    </button>
  } else {
    <button class="ghost small" aria-label="Hide {writer}'s {@kind}" on.click={@is_asking = true}>
      <Icon name={icons.eye_off}/>
      "Hide"
    </button>
  }
  if @is_asking {
    <dialog.Dialog aria-label="Hide this {@kind}?" on.close={@is_asking = false}>
      <form
        on.submit={
          await Server.hiding.hide(writing, form)
          @is_asking = false
        }
      >
        <h2>"Hide this {@kind}?"</h2>
        <p>
          "Only teachers and {writer} will be able to read it."
          if writing is :reply(_) { " It won't earn {writer} a post." }
        </p>
        <label>
          "A note for {writer}, if you like" <textarea name="note" autofocus></textarea>
        </label>
        <footer>
          <button type="button" on.click={@is_asking = false}>"Cancel"</button>
          <button class="primary">"Hide it"</button>
        </footer>
      </form>
    </dialog.Dialog>
  }
}

pub view HiddenNotice(note: Text?) {
  <div class="alert warning">
    <Icon name={icons.eye_off}/>
    <div>
      <strong>"The teacher has hidden this from the class."</strong>
      if note is some(said) { <p class="note">"“{said}”"</p> }
    </div>
  </div>
}
