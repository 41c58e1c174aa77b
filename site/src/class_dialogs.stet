// The dialogs of the class list.
import browser
import editing { Draft }
import widgets/dialog
import widgets/toasts
import ../../src/people { Listed, Username }
import ../../src/roles { Role }
import ../../src/rows { Name, Station }
import ./layout { Field }

// What someone needs to get in for the first time.
pub data Slip { name: Text, username: Text, code: Text }

pub view AddDialog(on.slip: Slip, on.close) {
  action add(name: Name, station: Station, username: Username, role: Role) {
    skip if running

    code = await Server.people.add(name, station, username, role)
    await on.slip(Slip { name, username, code })
    await on.close()
  }

  <dialog.Dialog aria-label="Add someone" on.close={on.close()}>
    <form on.submit={add(form)}>
      <h2>"Add someone"</h2>
      <Field label="Name that the class sees" name="name" required autocomplete="off" autofocus/>
      <Field label="Station or town" name="station" autocomplete="off"/>
      <Field label="Username" name="username" required autocomplete="off" autocapitalize="none"/>
      <label>
        "Role"
        <select name="role">
          <option value={Role.child}>"Child"</option>
          <option value={Role.teacher}>"Teacher, who can do all that you can"</option>
        </select>
      </label>
      <footer>
        <button type="button" on.click={on.close()}>"Cancel"</button>
        <button class="primary">"Add"</button>
      </footer>
    </form>
  </dialog.Dialog>
}

// The code is shown only once, so a stray click outside mustn't close this.
pub view SlipDialog(slip: Slip, on.close) {
  action copy_message() {
    skip if running

    link = "{window.location.origin}/welcome#{slip.code}"
    message = "{slip.name}'s username is {slip.username}. Choose a password at {link}"
    if await Clipboard.write(message) {
      toasts.show("Copied. Paste it into a message to the family.", kind: :success)
    } else {
      toasts.show("This browser wouldn't copy it.", kind: :error)
    }
  }

  <dialog.AlertDialog aria-label="Welcome code" on.close={on.close()}>
    <div class="stack">
      <h2>"A welcome code for {slip.name}"</h2>
      <p>"Read it out in a lesson, or send it home. It works once, within a week."</p>
      <dl class="slip">
        <dt>"Username"</dt>
        <dd>{slip.username}</dd>
        <dt>"Welcome code"</dt>
        <dd>{slip.code}</dd>
      </dl>
      <div class="row">
        <button on.click={copy_message()}>"Copy with a link"</button>
        <button class="primary end" on.click={on.close()}>"Done"</button>
      </div>
    </div>
  </dialog.AlertDialog>
}

pub view RenameDialog(person: Listed, on.close) {
  var draft = Draft.of(person.details)

  <dialog.Dialog aria-label="Change name or station" on.close={on.close()}>
    <form
      edits={edit @draft}
      key={person.id}
      on.submit={
        await Server.people.rename(person.id, form)
        on.close()
      }
    >
      <h2>"Change name or station"</h2>
      <Field label="Name that the class sees" value={edit @draft.name} required autofocus/>
      <Field label="Station or town" value={edit @draft.station}/>
      <footer>
        <button type="button" on.click={on.close()}>"Cancel"</button>
        <button class="primary">"Save"</button>
      </footer>
    </form>
  </dialog.Dialog>
}
