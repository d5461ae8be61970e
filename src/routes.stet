// The server's routes.
import server/backend
import server/http
import ./account
import ./account_mail
import ./moderation
import ./people
import ./posts
import ./queue
import ./reading
import ./requests
import ./reset
import ./room
import ./state { database }
import ./threads

pub fn config() -> http.Config {
  http.Config {
    // The server prints any mutation's `id` argument, such as the account that's being disabled.
    logged_params: ["id"],
  }
}

// A file's add_routes serves its queries and mutations.
pub fn add(edit router: backend.Router) {
  account.add_routes(edit router)
  moderation.add_routes(edit router)
  people.add_routes(edit router)
  posts.add_routes(edit router)
  queue.add_routes(edit router)
  reading.add_routes(edit router)
  requests.add_routes(edit router)
  reset.add_routes(edit router)
  room.add_routes(edit router)
  threads.add_routes(edit router)
  backend.add_sign_out(edit router, database)
  router.background(() => account_mail.send_codes(database))
  router.background(() => account_mail.send_links(database))
}

// Says who sent each request.
pub fn identify(request: backend.Credentials) -> backend.Identity {
  backend.identify(request, database.members())
}
