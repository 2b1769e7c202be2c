// The server's routes.
import server/backend
import server/http
import ./account
import ./account_mail
import ./answers
import ./arrangements
import ./carrying_out
import ./desk
import ./families
import ./file
import ./history
import ./passing_over
import ./people
import ./ranking
import ./relatives
import ./reset
import ./searches
import ./standard
import ./state { database }

// To keep one user from filling the server, add `calls_per_tenant` (`stet doc OVERLOAD`).
pub fn config() -> http.Config {
  http.Config {
    logged_params: ["id"],  // The log shows each mutation's id, so it mustn't be a secret.
  }
}

// A file's add_routes serves its queries and mutations.
pub fn add(edit router: backend.Router) {
  account.add_routes(edit router)
  answers.add_routes(edit router)
  arrangements.add_routes(edit router)

  // The director's screen sends back every objection and attempt, and they can't shorten those
  // lists.
  router.with(http.Options { max_body: 32_000_000 }, group => {
    carrying_out.add_routes(edit group)
    passing_over.add_routes(edit group)
  })

  desk.add_routes(edit router)
  families.add_routes(edit router)
  file.add_routes(edit router)
  history.add_routes(edit router)
  people.add_routes(edit router)
  ranking.add_routes(edit router)
  relatives.add_routes(edit router)
  reset.add_routes(edit router)
  searches.add_routes(edit router)
  standard.add_routes(edit router)
  backend.add_sign_out(edit router, database)
  router.background(() => account_mail.send_codes(database))
  router.background(() => account_mail.send_links(database))
}

// Says who sent each request.
pub fn identify(request: backend.Credentials) -> backend.Identity {
  backend.identify(request, database.members())
}
