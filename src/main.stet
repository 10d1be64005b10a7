// An insurance work queue that gathers specialists' questions into one form for the customer.
// NOTES.md lists what must always hold. README.md says what's proved, and what's only tested.

import cores
import settings
import system
import server/auth
import server/config
import server/http
import server/members
import server/private_rows
import server/saved_state
import ./access
import ./accounts
import ./catalog_routes
import ./customer_routes
import ./manager_routes
import ./privacy
import ./specialist_routes
import ./state { database, manager_role }
import ./timer

// These are the only ways to look inside a saved claim or profile.
claim never uses private_rows.read_as except [
  access.as_customer,
  access.as_specialist,
  access.as_manager,
  access.summary_for_manager,
  access.texts_for_search,
  access.profile,
  state.State.rules,
  timer.catch_up_claim,
]

fn add_routes(edit router: http.Router<Text>) {
  accounts.add_routes(edit router)
  catalog_routes.add_routes(edit router)
  customer_routes.add_routes(edit router)
  specialist_routes.add_routes(edit router)
  manager_routes.add_routes(edit router)
  timer.add_to(edit router)
  router.health("/healthz", () => true)
}

fn sign_in(request: http.SignInRequest) -> auth.SignIn<Text> {
  members.identify_caller(request, database.members())
}

fn main() {
  system.private_file_modes()  // so that this machine's other users can't read what it saves
  host = settings.host("HOST") else "127.0.0.1"
  port = settings.port("PORT") else 8080
  http_config = http.Config {
    max_body: 1 << 20,  // enough to answer every fact in one reply
    staff_role: manager_role,
    logged_params: ["id", "specialty"],  // The log shows these, so they mustn't be secrets.
  }

  // Check the settings first, since opening the data may upgrade it, and that can't be undone.
  http_config.validate(host)
  with saved_state.Store = database.open() {
    members.add_admin_from_env("MANAGER_NAME", "MANAGER_PASSWORD", database, role: manager_role)
    cores.each(config.core_count(port), _ => {
      http.serve(
        host,
        port,
        http_config,
        sign_in,
        http.coded_errors,
        add_routes,
        store: database.upkeep(),
      )
    })
  }
}
