// Saving and reading articles.
import tasks
import server/scenarios { kill, start }
import /src/club { save, sign_up }
import /src/main { with_server }

test "an edit has to start from the latest version" with scenarios {
  with_server(() => {
    (ana, beto) = (sign_up("ana"), sign_up("beto"))
    expect save(ana, "motor", 0, "Oil it.").int_at("version") == 1
    expect save(beto, "motor", 0, "Kick it.").status() == 409

    kill()
    start([])
    expect save(beto, "motor", 1, "Oil it well.").int_at("version") == 2
  })
}

test "of edits to one version at the same time, only one is saved" with scenarios {
  with_server(() => {
    people = [sign_up("ana"), sign_up("beto"), sign_up("cary")]
    statuses = simulate(only: [], () => tasks.map_index(3, i => {
      save(people[i], "motor", 0, "Text {i}").status()
    }))

    expect statuses.sorted() == [200, 409, 409]
  })
}

test "each version can be read, with its author and topic" with scenarios {
  with_server(() => {
    (ana, beto) = (sign_up("ana"), sign_up("beto"))
    _ = save(ana, "motor", 0, "Oil it.")
    _ = save(beto, "motor", 1, "Oil it well.", topic: "pumps")

    expect ana.get("/articles/motor").body
      == `{"version":2,"topic":"pumps","author":"beto","text":"Oil it well."}`
    expect ana.get("/articles/motor?version=1").body
      == `{"version":1,"topic":"fans","author":"ana","text":"Oil it."}`
    for missing in ["motor?version=0", "motor?version=3", "radio", "Motor"] {
      expect ana.get("/articles/{missing}").status() == 404
    }
  })
}

test "whatever fails, an acknowledged edit is kept and a retry doesn't save it twice"
    with scenarios {
  with_server(() => {
    ana = sign_up("ana")
    replies = simulate(() => tasks.map_index(2, i => save(ana, "a{i}", 0, "Text {i}")))
    for i, reply in replies {
      if reply.end is :status(200) { expect ana.get("/articles/a{i}").status() == 200 }
      expect save(ana, "a{i}", 0, "Text {i}").int_at("version") == 1
      saved = ana.get("/articles/a{i}")
      expect saved.int_at("version") == 1 and saved.text_at("text") == "Text {i}"
    }
  })
}

test "an edit is a repeat only if its author, topic and text are the same" with scenarios {
  with_server(() => {
    (ana, beto) = (sign_up("ana"), sign_up("beto"))
    _ = save(ana, "motor", 0, "Oil it.")
    _ = save(beto, "motor", 1, "Oil it well.")

    expect save(ana, "motor", 0, "Oil it.").int_at("version") == 1
    expect save(beto, "motor", 0, "Oil it.").status() == 409
    expect save(ana, "motor", 0, "Oil it.", topic: "pumps").status() == 409
    expect save(ana, "motor", 0, "Oil it!").status() == 409
  })
}

test "an edit can be a patch, and keeps its topic unless it names one" with scenarios {
  with_server(() => {
    ana = sign_up("ana")
    _ = save(ana, "motor", 0, "Oil it.")
    for _ in 0..2 {
      expect ana.put("/articles/motor", `{"base":1,"patch":[[6,0," well"]]}`).int_at("version") == 2
    }

    saved = ana.get("/articles/motor")
    expect saved.text_at("text") == "Oil it well." and saved.text_at("topic") == "fans"
  })
}

test "an edit that makes no sense is refused, and saves nothing" with scenarios {
  with_server(() => {
    ana = sign_up("ana")
    _ = save(ana, "motor", 0, "a".repeat(256 << 10))
    for body in [
      `{"base":1}`,
      `{"base":1,"text":"a","patch":[]}`,
      `{"base":1,"patch":[[262144,1,""]]}`,
      `{"base":1,"patch":[[-1,1,""]]}`,
      `{"base":1,"patch":[[0,0,"one too many"]]}`,
    ] {
      expect ana.put("/articles/motor", body).status() == 400
    }

    expect ana.put("/articles/radio", `{"base":0,"text":"a"}`).text_at("field") == "topic"
    expect save(ana, "motor", 2, "Oil it.").text_at("error") == "unknown_base"
    expect ana.get("/articles/motor").int_at("version") == 1
  })
}
