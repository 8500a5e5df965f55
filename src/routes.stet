// The server's routes.
import server/backend
import server/http
import ./account
import ./board
import ./deal
import ./ending
import ./guessing
import ./home
import ./invitations
import ./lobby
import ./naming
import ./state { database }
import ./turns
import ./waiting

pub fn config() -> http.Config {
  http.Config {
    logged_params: ["id"],  // A game's id is no secret, since only its players can use it.
    calls_per_tenant: 32,   // so that one account can't take all the server's slots
  }
}

// A file's add_routes serves its queries and mutations.
pub fn add(edit router: backend.Router) {
  account.add_routes(edit router)
  board.add_routes(edit router)
  deal.add_routes(edit router)
  ending.add_routes(edit router)
  guessing.add_routes(edit router)
  home.add_routes(edit router)
  invitations.add_routes(edit router)
  lobby.add_routes(edit router)
  naming.add_routes(edit router)
  turns.add_routes(edit router)
  waiting.add_routes(edit router)
  backend.add_sign_out(edit router, database)
}

// Says who sent each request.
pub fn identify(request: backend.Credentials) -> backend.Identity {
  backend.identify(request, database.members())
}
