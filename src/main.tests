// These tests run the real server on a simulated network, disk and clock.
import json
import tasks
import server/access_test { Customer }
import server/request_search
import server/scenarios { Reply, TestClient, anonymous, as_user, kill, start }

fn with_server(scenario: fn()) { scenarios.run(main, scenario) }

fn sign_up(name: Str) -> TestClient {
  as_user(name).with_login(anonymous().post("/join", "name={name}&password={name}+password", :form))
}

fn save(member: TestClient, name: Str, base: Int, text: Str, topic: Str = "fans") -> Reply {
  body = json.object().put("base", base).put("topic", topic).put("text", text).finish()
  member.put("/articles/{name}", body)
}

test "an edit has to start from the latest version" with scenarios {
  with_server(() => {
    (ana, beto) = (sign_up("ana"), sign_up("beto"))
    expect save(ana, "motor", 0, "Oil it.").int_at("version") == 1
    expect save(beto, "motor", 0, "Kick it.").status() == 409

    kill()
    start([])
    expect save(beto, "motor", 1, "Oil it well.").int_at("version") == 2
  })
}

test "of edits to one version at the same time, only one is saved" with scenarios {
  with_server(() => {
    people = [sign_up("ana"), sign_up("beto"), sign_up("cary")]
    statuses = simulate(only: [], () => tasks.map_index(3, i => {
      save(people[i], "motor", 0, "Text {i}").status()
    }))

    expect statuses.sorted() == [200, 409, 409]
  })
}

fn set_up_club(name: Str) -> Customer {
  member = sign_up(name)
  _ = save(member, name, 0, "Written by {name}")
  Customer { people: [member] }
}

// The whole club shares one handbook, so this tests that strangers are kept out of it.
test "each route is closed to those who may not use it" with scenarios {
  set_time_limit(5m)
  access_test.run(with_server, set_up_club, [:shared("/*")])
}

// This sends thousands of generated requests, and fails if one breaks a rule in state.stet, causes
// a panic or gets a 500.
test "no sequence of requests breaks a rule" (seed: request_search.Seed) with scenarios {
  request_search.run(with_server, seed, set_up_club)
}
