// A service that syncs a club's repair handbook within each caller's byte budget. README.md
// describes its API, and NOTES.md lists the rules that must always hold.

import cores
import error
import settings
import system
import server/auth
import server/config
import server/http
import server/members
import server/saved_state
import server/saved_state_disk
import ./accounts
import ./articles
import ./budget
import ./state { database }
import ./sync
import ./terms { moderator_role }

// `give_role` says who may give which role, so no other code may set one.
claim never uses members.set_role except [accounts.give_role]

fn add_routes(edit router: http.Router<Text>) {
  // A stranger can reach only these routes, whatever is added later.
  claim before http.Router.adds(_, route, _) {
    route.entry is :credential | :staff
      or route.text is "POST /join" | "POST /login" | "GET /healthz"
  }

  accounts.add_routes(edit router)
  articles.add_routes(edit router)
  sync.add_routes(edit router)
  router.health("/healthz", () => true)
}

fn sign_in(request: http.SignInRequest) -> auth.SignIn<Text> {
  members.identify_caller(request, database.members())
}

// A refusal has to fit the smallest budget too, and one may quote a field of any length.
fn short_errors(request: http.Request, failure: error.Error) -> http.Response {
  full = http.coded_errors(request, failure)
  if full.bytes() is some(body) and body.size <= budget.min_budget { return full }
  http.coded_errors(request, error.new(full.status))
}

// HOSTS lists the names that the server answers to, and DATA is the folder for its data.
fn main() {
  system.private_file_modes()  // so that this machine's other users can't read what it saves
  host = settings.host("HOST") else "127.0.0.1"
  port = settings.port("PORT") else 8080

  http_config = http.Config {
    max_body: 65_536,
    staff_role: moderator_role,
    logged_params: ["name"],
  }

  // Check the settings first, since opening the data may upgrade it, and that can't be undone.
  http_config.validate(host)
  with saved_state.Store = saved_state_disk.open(database) {
    role = accounts.role_for_new_admin(database.members().list().items)
    members.add_admin_from_env("ADMIN_NAME", "ADMIN_PASSWORD", database, role: role)
    cores.each(config.core_count(port), _ => {
      http.serve(
        host,
        port,
        http_config,
        sign_in,
        short_errors,
        add_routes,
        store: database.upkeep(),
      )
    })
  }
}
