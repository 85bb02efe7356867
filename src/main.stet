// A service that takes disputed card purchases through evidence, rebuttal and arbitration.
// NOTES.md lists the rules that must always hold, and README.md says what checks each one.

import cores
import settings
import system
import server/auth
import server/config
import server/http
import server/members
import server/saved_state
import ./accounts
import ./arbitration_routes
import ./dispute_routes
import ./order_routes
import ./policy_routes
import ./state { Role, database, enforce_deadlines }

fn add_routes(edit router: http.Router<Text>) {
  accounts.add_routes(edit router)
  order_routes.add_routes(edit router)
  dispute_routes.add_routes(edit router)
  arbitration_routes.add_routes(edit router)
  policy_routes.add_routes(edit router)
  router.background(() => enforce_deadlines())
  router.health("/healthz", () => true)
}

fn sign_in(request: http.SignInRequest) -> auth.SignIn<Text> {
  members.identify_caller(request, database.members())
}

fn main() {
  system.private_file_modes()  // so that this machine's other users can't read what it saves
  host = settings.host("HOST") else "127.0.0.1"
  port = settings.port("PORT") else 8080
  http_config = http.Config {
    max_body: 128 << 10,  // The largest policy or ruling fits, even if all of its text is escaped.
    staff_role: Role.admin.rank,
    logged_params: ["id"],  // The log shows each write's :id, so it mustn't be a secret.
  }

  // Check the settings first, since opening the data may upgrade it, and that can't be undone.
  http_config.validate(host)
  with saved_state.Store = database.open() {
    members.add_admin_from_env("ADMIN_NAME", "ADMIN_PASSWORD", database, role: Role.chief.rank)
    cores.each(config.core_count(port), _ => {
      http.serve(
        host,
        port,
        http_config,
        sign_in,
        http.coded_errors,
        add_routes,
        store: database.upkeep(),
      )
    })
  }
}
