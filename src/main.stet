// A service that joins laboratory results to phosphate drill logs. NOTES.md lists the rules that
// must always hold, and README.md says what checks each of them.
import cores
import settings
import system
import server/auth
import server/config
import server/http
import server/members
import server/saved_state
import ./access { Role }
import ./accounts
import ./batch_routes
import ./hole_routes
import ./lab_routes
import ./review_routes
import ./setting_routes
import ./state { database }
import ./strict

fn add_routes(edit router: http.Router<Text>) {
  accounts.add_routes(edit router)
  hole_routes.add_routes(edit router)
  batch_routes.add_routes(edit router)
  lab_routes.add_routes(edit router)
  review_routes.add_routes(edit router)
  setting_routes.add_routes(edit router)
  router.health("/healthz", () => true)
}

fn sign_in(request: http.SignInRequest) -> auth.SignIn<Text> {
  members.identify_caller(request, database.members())
}

// The session that changes a password stays open, or a repeat couldn't be told that it's done.
const store_options = saved_state.Options {
  members: members.Options { kept_session: members.keep_session_after_new_password() },
}

// HOSTS lists the names that the server answers to, and DATA is the folder for its data.
fn main() {
  system.private_file_modes()  // so that this machine's other users can't read what it saves
  host = settings.host("HOST") else "127.0.0.1"
  port = settings.port("PORT") else 8080
  http_config = http.Config { max_body: 1 << 20, staff_role: Role.admin.rank }

  // Check the settings first, since opening the data may upgrade it, and that can't be undone.
  http_config.validate(host)
  with saved_state.Store = database.open(store_options) {
    members.add_admin_from_env("ADMIN_NAME", "ADMIN_PASSWORD", database, role: Role.admin.rank)
    cores.each(config.core_count(port), _ => {
      http.serve(
        host,
        port,
        http_config,
        sign_in,
        http.coded_errors,
        add_routes,
        store: database.upkeep(),
        order: strict.NoQueryOnWrites {},
      )
    })
  }
}
