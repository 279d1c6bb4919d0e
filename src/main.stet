// A service that merges a school's two attendance exports. NOTES.md lists the rules that must
// always hold, and README.md says what checks each of them.

import cores
import settings
import system
import server/auth
import server/config
import server/http
import server/members
import server/saved_state
import server/saved_state_disk
import ./accounts
import ./day_routes
import ./keys
import ./list_routes
import ./old_ids
import ./report
import ./ruling_routes
import ./schedules
import ./state { admin_role, database }
import ./upload_routes

fn add_routes(edit router: http.Router<Text>) {
  // Every route but these two needs a session or a key.
  claim before http.Router.adds(_, route, _) {
    route.entry is :credential | :staff
      or route.text == "POST /login"
      or route.text == "GET /healthz"
  }

  accounts.add_routes(edit router)
  upload_routes.add_routes(edit router)
  list_routes.add_routes(edit router)
  day_routes.add_routes(edit router)
  keys.add_routes(edit router)
  report.add_routes(edit router)
  ruling_routes.add_routes(edit router)
  schedules.add_routes(edit router)
  router.health("/healthz", () => true)
}

fn sign_in(request: http.SignInRequest) -> auth.SignIn<Text> {
  members.identify_caller(request, database.members())
}

// One upload can rewrite 100,000 records, each with its ruling.
const store_options = saved_state.Options { max_change_bytes: 256 << 20 }

pub fn main() {
  system.private_file_modes()  // so that this machine's other users can't read what it saves
  host = settings.host("HOST") else "127.0.0.1"
  port = settings.port("PORT") else 8080
  http_config = http.Config {
    max_body: 65_536,
    staff_role: admin_role,
    logged_params: ["id", "from", "date"],
  }

  // Check the settings first, since opening the data may upgrade it, and that can't be undone.
  http_config.validate(host)
  with saved_state.Store = saved_state_disk.open(database, store_options) {
    role = accounts.next_admin_role(database.members().list().items)
    members.add_admin_from_env("ADMIN_NAME", "ADMIN_PASSWORD", database, role)
    database.upkeep().run(() => old_ids.move_all())
    cores.each(config.core_count(port), _ => {
      http.serve(
        host,
        port,
        http_config,
        sign_in,
        http.coded_errors,
        add_routes,
        store: database.upkeep(),
      )
    })
  }
}
