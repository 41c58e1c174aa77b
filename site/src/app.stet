// The page. Each screen is a view with an address, in one of the files that's imported here.
import calls { CallError }
import site
import ./layout { FrontGate, Layout }
import ./account_screen
import ./board_screen
import ./class_screen
import ./connections_screen
import ./conversation_screen
import ./gday_screen
import ./mailbag_screen
import ./post_screen
import ./review_screen
import ./share_screen
import ./sign_in { SignInForm }
import ./welcome_screen

const config = site.Config {}

// This takes a screen's place if there's no such address, or if a query that the screen awaits is
// refused.
view ErrorPage(error: CallError) at else in Layout {
  <FrontGate>
    // If a session has just ended, the layout is already offering a sign-in.
    if error.kind is :signed_out and not Server.session_ended {
      <SignInForm/>
    } else {
      <div class="card stack">
        <h2>{error.message}</h2>
        <a class="button primary" href="/">"Go to the board"</a>
      </div>
    }
  </FrontGate>
}
