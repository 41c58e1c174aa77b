// What the screens share.
import avatar { Avatar }
import icons { Icon }
import router
import widgets/dialog
import widgets/toasts
import ../../src/account
import ../../src/mailbag
import ../../src/review
import ./sign_in { SignInAgain }

// Goes around every screen.
pub view Layout(children: view()) {
  <title>"Somebody Writes Back"</title>
  if Server.session_ended { <SignInAgain/> }

  // An invisible screen keeps its typing and its scroll position.
  <div class.signed-out={Server.session_ended}>children()</div>
  <dialog.ConfirmDialog/>
  <toasts.ToastList/>

  // The last title wins, and the screen's may be private.
  if Server.session_ended { <title>"Sign in again"</title> }
}

// Goes around the screens that need an account.
pub view Shell(children: view()) in Layout {
  live me = await Server.account.me()
  live unread = await Server.mailbag.unread_count()

  task live { await Server.follow_changes() }

  <div class="shell" class.teaching={@me.is_teacher}>
    <header>
      <a class="brand" href="/" aria-label="Somebody Writes Back">
        <Icon name={icons.mail_open}/><span class="app-name">"Somebody Writes Back"</span>
      </a>
      <nav>
        <NavLink section="" label="Board"><Icon name={icons.newspaper}/></NavLink>
        <NavLink section="mailbag" label="Mailbag" count={@unread}>
          <Icon name={icons.mailbox}/>
        </NavLink>
        if @me.is_teacher { <TeacherLinks/> }
      </nav>
      <div class="row">
        <a class="me" href="/account" aria-label="Your account">
          <Avatar name={@me.name}/>
          <span class="my-name wide-only">{@me.name}</span>
        </a>
        <button
          class="ghost icon"
          aria-label="Sign out"
          title="Sign out"
          on.click={Server.sign_out("/")}
        >
          <Icon name={icons.log_out}/>
        </button>
      </div>
    </header>
    <main class="flow">children()</main>
  </div>
}

view TeacherLinks() {
  live reported = Server.review.reported()

  <NavLink section="connections" label="Connections"><Icon name={icons.waypoints}/></NavLink>
  <NavLink section="replies" label="Replies" count={@reported?.size else 0}>
    <Icon name={icons.messages_square}/>
  </NavLink>
  <NavLink section="class" label="Class"><Icon name={icons.users}/></NavLink>
}

// `children` is its icon, and `count` is how many things are waiting there. The board has no
// section, and a hole in an address can't be empty.
view NavLink(section: Str, label: Str, count: Int = 0, children: view()) {
  live is_current = (router.segments().first() else "") == section

  <a
    class="nav-link"
    href={if section.is_empty() { "/" } else { "/{section}" }}
    aria-current={if @is_current { "page" }}
  >
    children()
    {label}
    if count > 0 { <span class="count">"{count}"</span> }
  </a>
}

// The backdrop for someone who isn't on the board yet.
pub view FrontGate(children: view()) {
  <main class="front-gate">
    <hgroup>
      <h1>"Somebody Writes Back"</h1>
      <p>"Share your news from home. However far away you live, a classmate is listening."</p>
    </hgroup>
    children()
  </main>
}

// An input and its label. If what's typed is refused, Stet puts the reason after the label, inside
// the div.
pub view Field(label: Str, ...input) {<div><label>{label} <input .../></label></div>}
