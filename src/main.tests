// Runs the real server on a simulated network, disk and clock. The tests here are of every route at
// once, and scenes/ has a file for each subject.
import server/access_test { Customer }
import server/request_search
import server/scenarios { anonymous }
import server/two_worlds
import ./club { log_in, mark_urgent, save, send_sync, set_standing, sign_up }

pub fn with_server(scenario: fn()) { scenarios.run(main, settings: club.settings, scenario) }

// Earlier releases gave every admin the same role.
fn add_old_admin() {
  with saved_state.Store = saved_state_disk.open(database) {
    members.add_admin_from_env("OLD_NAME", "OLD_PASSWORD", database, role: 2)
  }
}

fn main_after_old_admin() -> u8 {
  add_old_admin() catch e { panic("{e}") }
  main()
}

// The scene starts this server itself, with an OLD_NAME and an OLD_PASSWORD for each such admin.
pub fn with_old_admins(scenario: fn()) {
  scenarios.run(main_after_old_admin, autostart: false, scenario)
}

// ## Every route

fn set_up_club(name: Str) -> Customer {
  (admin, member) = (log_in("admin"), sign_up(name))
  _ = save(member, name, 0, "Written by {name}")
  _ = mark_urgent(admin, name, 1, "Mind {name}")
  _ = set_standing(admin, name, "member")
  Customer {
    people: [member],
    staff: [admin],
    staff_only: ["/invitations", "/members/*", "/articles/:name/urgent"],
  }
}

// The whole club shares one handbook, so this tests that strangers are kept out of it.
test "each route is closed to those who may not use it" with scenarios {
  set_time_limit(5m)
  access_test.run(with_server, set_up_club, [:shared("/*")])
}

test "neither a stranger nor a barred member can tell that an article exists" with scenarios {
  two_worlds.run(with_server, worlds => {
    (ana, beto) = (sign_up("ana"), sign_up("beto"))
    _ = set_standing(log_in("admin"), "beto", "barred")
    _ = worlds.secretly(
      owner: ana,
      outsiders: [beto, anonymous()],
      () => save(ana, "motor", 0, "Oil it."),
    )
    for outsider in [beto, anonymous()] {
      _ = send_sync(outsider, budget: 256)
      _ = send_sync(outsider, "phone")
      _ = outsider.delete("/articles/motor/urgent")
    }
  })
}

// This sends thousands of generated requests, and fails if one breaks a rule in state.stet, causes
// a panic or gets a 500.
test "no sequence of requests breaks a rule" (seed: request_search.Seed) with scenarios {
  request_search.run(with_server, seed, set_up_club)
}
