// The server's routes.
import server/backend
import server/http
import ./account
import ./board
import ./connections
import ./conversations
import ./gdays
import ./hiding
import ./mailbag
import ./people
import ./replies
import ./reports
import ./review
import ./state { database }
import ./turns

// To keep one user from filling the server, add `calls_per_tenant` (`stet doc OVERLOAD`).
pub fn config() -> http.Config {
  http.Config {
    logged_params: ["id"],  // The log shows each mutation's id, so it mustn't be a secret.
  }
}

// A file's add_routes serves its queries and mutations.
pub fn add(edit router: backend.Router) {
  account.add_routes(edit router)
  board.add_routes(edit router)
  connections.add_routes(edit router)
  conversations.add_routes(edit router)
  gdays.add_routes(edit router)
  hiding.add_routes(edit router)
  mailbag.add_routes(edit router)
  people.add_routes(edit router)
  replies.add_routes(edit router)
  reports.add_routes(edit router)
  review.add_routes(edit router)
  turns.add_routes(edit router)
  backend.add_sign_out(edit router, database)
}

// Says who sent each request.
pub fn identify(request: backend.Credentials) -> backend.Identity {
  backend.identify(request, database.members())
}
