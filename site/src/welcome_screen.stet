// Choosing a password with a welcome code. A welcome link is /welcome#CODE, and a browser doesn't
// send what follows the # to any server.
import router
import ../../src/account
import ./layout { Field, FrontGate, Layout }

view WelcomeScreen() at "/welcome" in Layout {
  <title>"Welcome"</title>
  <FrontGate><PasswordChooser/></FrontGate>
}

view PasswordChooser() {
  var is_saved = false

  if @is_saved and router.fragment().is_empty() {
    <div class="card stack">
      <h2 role="status">"Your password is saved."</h2>
      // A brother or sister may be signed in on this browser.
      <button class="primary" autofocus on.click={Server.sign_out("/")}>"Sign in with it"</button>
    </div>
  } else {
    <form
      class="card"
      on.submit={
        // allow(unchecked-edit): the code starts from the link, and not from a saved value.
        await Server.account.choose_password(form)
        @is_saved = true
        router.replace("/welcome")
      }
    >
      <h2>"Welcome to the class!"</h2>
      <Field
        label="Welcome code"
        name="code"
        value={router.fragment()}
        required
        autocomplete="one-time-code"
      />
      <Field
        label="Choose a password"
        name="password"
        type="password"
        required
        autocomplete="new-password"
      />
      <small class="muted">"Use 8 letters or more. Three silly words make a good one."</small>
      <button class="primary">"Save my password"</button>
      <a href="/">"I already have a password"</a>
    </form>
  }
}
