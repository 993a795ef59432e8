// A server for managed tag vocabularies. NOTES.md lists the rules that must always hold, and
// README.md says how each is checked.

import cores
import semaphore
import settings
import system
import server/auth
import server/config
import server/http
import server/members
import server/saved_state
import ./accounts
import ./budgets
import ./groups
import ./history
import ./items
import ./previews
import ./problems
import ./restructuring
import ./reviews
import ./roles { Role }
import ./saved_searches
import ./searches
import ./state { database }
import ./terms
import ./turns
import ./undoing
import ./vocabularies

fn add_routes(edit router: http.Router<Text>) {
  accounts.add_routes(edit router)
  vocabularies.add_routes(edit router)
  terms.add_routes(edit router)
  items.add_routes(edit router)
  searches.add_routes(edit router)
  groups.add_routes(edit router)
  saved_searches.add_routes(edit router)
  restructuring.add_routes(edit router)
  previews.add_routes(edit router)
  history.add_routes(edit router)
  undoing.add_routes(edit router)
  reviews.add_routes(edit router)
  router.health("/healthz", () => true)
}

fn sign_in(request: http.SignInRequest) -> auth.SignIn<Text> {
  members.identify_caller(request, database.members())
}

// HOSTS lists the names that the server answers to, and DATA is the folder for its data.
// ADMIN_NAME and ADMIN_PASSWORD create the first admin.
fn main() {
  system.private_file_modes()  // so that this machine's other users can't read what it saves
  host = settings.host("HOST") else "127.0.0.1"
  port = settings.port("PORT") else 8080

  http_config = http.Config {
    max_body: budgets.max_body,
    time_limit: budgets.time_limit,
    staff_role: Role.admin.level,
    logged_params: ["id"],  // The log shows each write's :id, so it mustn't be a secret.
  }

  // Check the settings first, since opening the data may upgrade it, and that can't be undone.
  http_config.validate(host)
  with saved_state.Store =
        database.open(saved_state.Options { max_change_bytes: budgets.largest_change }),
      turns.Door = semaphore.Semaphore.new(1) {
    members.add_admin_from_env("ADMIN_NAME", "ADMIN_PASSWORD", database, role: Role.admin.level)
    cores.each(config.core_count(port), _ => {
      http.serve(
        host,
        port,
        http_config,
        sign_in,
        problems.render,
        add_routes,
        store: database.upkeep(),
      )
    })
  }
}
