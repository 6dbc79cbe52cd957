// A service that screens a flea market's listings. NOTES.md lists the rules that must always hold,
// and README.md says what checks each of them.

import cores
import settings
import system
import server/auth
import server/config
import server/http
import server/members
import server/private_rows
import server/rules
import server/saved_state
import ./access
import ./accounts
import ./appeal_routes
import ./listing_routes
import ./privacy
import ./review_routes
import ./roles { Role }
import ./rulebook_routes
import ./starting_tables
import ./state { database }
import ./stock_routes

// A saved listing can only be opened by the function that checks who is asking, and by the rules.
claim never uses private_rows.read_as except [access.read_listing, state.State.rules]

fn add_routes(edit router: http.Router<Text>) {
  accounts.add_routes(edit router)
  listing_routes.add_routes(edit router)
  review_routes.add_routes(edit router)
  appeal_routes.add_routes(edit router)
  rulebook_routes.add_routes(edit router)
  stock_routes.add_routes(edit router)
  router.health("/healthz", () => true)
}

fn sign_in(request: http.SignInRequest) -> auth.SignIn<Text> {
  members.identify_caller(request, database.members())
}

fn main() {
  system.private_file_modes()  // so that this machine's other users can't read what it saves
  host = settings.host("HOST") else "127.0.0.1"
  port = settings.port("PORT") else 8080

  // The longest listing takes about 62 KB if JSON escapes each character as a surrogate pair.
  http_config = http.Config {
    max_body: 65_536,
    logged_params: ["id"],
    staff_role: Role.authenticator.rank,
  }

  // Check the settings first, since opening the data may upgrade it, and that can't be undone.
  http_config.validate(host)
  with saved_state.Store = database.open() {
    members.add_admin_from_env("ADMIN_NAME", "ADMIN_PASSWORD", database, role: Role.admin.rank)
    database.change(rules.no_caller(), (state, tx) => {
      state.rulebook.start_with(starting_tables.all, tx.now)
    })

    cores.each(config.core_count(port), _ => {
      http.serve(
        host,
        port,
        http_config,
        sign_in,
        http.coded_errors,
        add_routes,
        store: database.upkeep(),
      )
    })
  }
}
