// The teacher's class list. For anyone else the query is refused, and they get the error page.
import avatar { Avatar }
import icons { Icon }
import widgets/dialog
import widgets/menus
import widgets/toasts
import ../../src/people { Listed }
import ./class_dialogs { AddDialog, RenameDialog, Slip, SlipDialog }
import ./layout { Shell }

view ClassScreen() at "/class" in Shell {
  live everyone = await Server.people.list()
  live in_order = @everyone.sorted_by(
    it => (it.status is :left, it.role is :child, it.details.name.lower_ascii())
  )
  var is_adding = false
  var slip: Slip? = none

  <title>"Your class"</title>
  <header class="reading">
    <hgroup>
      <h1>"Your class"</h1>
      <p>"You add each person, and hand them a welcome code."</p>
    </hgroup>
    <button class="primary" on.click={@is_adding = true}>
      <Icon name={icons.user_plus}/>"Add someone"
    </button>
  </header>
  <ul class="list card">
    for person in @in_order { <PersonRow person={person} on.slip={@slip = value}/> }
  </ul>
  if not @everyone.any(it => it.role is :child) {
    <p class="empty">"There are no children yet. Add the first one to get the board started."</p>
  }
  if @is_adding {
    <AddDialog on.slip={@slip = value} on.close={@is_adding = false}/>
  }
  if @slip is some(slip) { <SlipDialog slip={slip} on.close={@slip = none}/> }
}

view PersonRow(person: Listed, on.slip: Slip) {
  live name = person.details.name
  var is_renaming = false

  <li tabindex="-1">
    <Avatar name={@name}/>
    <div>
      <strong>{@name}</strong>
      <small>
        {[copy person.username, copy person.details.station]
          .filter(it => not it.is_blank())
          .join(" · ")}
      </small>
    </div>
    if person.role is :teacher { <span class="badge">"Teacher"</span> }
    if person.status is :needs_password { <span class="badge warning">"Needs a password"</span> }
    if person.status is :left { <span class="badge">"Has left"</span> }
    <PersonMenu person={person} on.rename={@is_renaming = true} on.slip={on.slip(value)}/>
    if @is_renaming {
      <RenameDialog person={person} on.close={@is_renaming = false}/>
    }
  </li>
}

view PersonMenu(person: Listed, on.rename, on.slip: Slip) {
  live name = person.details.name

  action give_code() {
    skip if running

    detail = "Their old password or code will stop working."
    if not await dialog.confirm("Give {@name} a new code?", detail, accept: "Make a code") {
      return
    }

    code = await Server.people.new_code(person.id)
    await on.slip(Slip { name: @name, username: person.username, code })
  }

  action set_left(has_left: Bool) {
    skip if running

    await Server.people.set_left(person.id, has_left)
    toasts.show(
      if has_left { "{@name} can't sign in now. Their posts stay." } else { "{@name} is back." }
    )

    if has_left and person.role is :teacher {
      toasts.show(
        "All unused welcome codes have stopped working. Give a new one to anyone who needs a password.",
        kind: :warning,
        duration: 15s,
      )
    }
  }

  action remove() {
    skip if running

    if await dialog.confirm("Remove {@name}?", accept: "Remove", is_destructive: true) {
      await Server.people.remove(person.id)
    }
  }

  <menus.Menu class="ghost icon" aria-label="Options for {@name}">
    view label() { <Icon name={icons.ellipsis}/> }
    <menus.MenuItem on.click={on.rename()}>"Change name or station"</menus.MenuItem>
    if person.status is :needs_password or (person.status is :active and person.role is :child) {
      <menus.MenuItem on.click={give_code()}>"New welcome code"</menus.MenuItem>
    }
    match person.status {
      :left => <menus.MenuItem on.click={set_left(false)}>"Bring back"</menus.MenuItem>
      else => if not person.is_me {
        <menus.MenuItem on.click={set_left(true)}>"Mark as having left"</menus.MenuItem>
      }
    }
    if person.status is :needs_password {
      <menus.MenuItem on.click={remove()}>"Added by mistake"</menus.MenuItem>
    }
  </menus.Menu>
}
