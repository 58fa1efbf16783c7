// These tests run the real server on a simulated network, disk and clock.
import tasks
import server/access_test { Customer }
import server/request_search
import server/scenarios { anonymous, day, kill, start, wait }
import ./club { invite, join, log_in, save, set_standing, sign_up }

fn with_server(scenario: fn()) { scenarios.run(main, settings: club.settings, scenario) }

// ## Members

test "an invitation lets in one member, even if several use it at once" with scenarios {
  with_server(() => {
    expect join("eva", "guessed").status() == 403 and join("admin", "guessed").status() == 403
    code = invite(log_in("admin"))
    statuses = simulate(only: [], () => tasks.map_index(2, i => join("ana{i}", code).status()))
    expect statuses.sorted() == [201, 403]
  })
}

test "an invitation ends after 30 days, or when its maker is no longer a moderator" with scenarios {
  with_server(() => {
    (admin, ana) = (log_in("admin"), sign_up("ana"))
    expect ana.post("/invitations", "").status() == 403
    expect set_standing(admin, "ana", "moderator") == 204
    (from_ana, early, late) = (invite(ana), invite(admin), invite(admin))

    expect set_standing(admin, "ana", "member") == 204
    expect join("beto", from_ana).status() == 403
    wait(29 * day)
    expect join("beto", early).status() == 201
    wait(day)
    expect join("cary", late).status() == 403
  })
}

test "a moderator can bar a member and let them back, but can't bar the admin" with scenarios {
  with_server(() => {
    (ana, beto) = (sign_up("ana"), sign_up("beto"))
    expect set_standing(beto, "beto", "moderator") == 403
    expect set_standing(log_in("admin"), "ana", "moderator") == 204
    expect set_standing(ana, "admin", "barred") == 403

    expect set_standing(ana, "beto", "barred") == 204
    expect save(beto, "motor", 0, "Kick it.").status() == 401
    expect set_standing(ana, "beto", "member") == 204
    expect save(log_in("beto"), "motor", 0, "Oil it.").status() == 200
  })
}

// ## Editing

test "an edit has to start from the latest version" with scenarios {
  with_server(() => {
    (ana, beto) = (sign_up("ana"), sign_up("beto"))
    expect save(ana, "motor", 0, "Oil it.").int_at("version") == 1
    expect save(beto, "motor", 0, "Kick it.").status() == 409

    kill()
    start([])
    expect save(beto, "motor", 1, "Oil it well.").int_at("version") == 2
  })
}

test "of edits to one version at the same time, only one is saved" with scenarios {
  with_server(() => {
    people = [sign_up("ana"), sign_up("beto"), sign_up("cary")]
    statuses = simulate(only: [], () => tasks.map_index(3, i => {
      save(people[i], "motor", 0, "Text {i}").status()
    }))

    expect statuses.sorted() == [200, 409, 409]
  })
}

// ## Every route

fn set_up_club(name: Str) -> Customer {
  (admin, member) = (log_in("admin"), sign_up(name))
  _ = save(member, name, 0, "Written by {name}")
  _ = set_standing(admin, name, "member")
  Customer { people: [member], staff: [admin], staff_only: ["/invitations", "/members/*"] }
}

// The whole club shares one handbook, so this tests that strangers are kept out of it.
test "each route is closed to those who may not use it" with scenarios {
  set_time_limit(5m)
  access_test.run(with_server, set_up_club, [:shared("/*")])
}

// This sends thousands of generated requests, and fails if one breaks a rule in state.stet, causes
// a panic or gets a 500.
test "no sequence of requests breaks a rule" (seed: request_search.Seed) with scenarios {
  request_search.run(with_server, seed, set_up_club)
}
