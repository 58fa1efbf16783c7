// Invitations, tokens, and who can change whose standing.
import tasks
import server/scenarios { anonymous, as_user, day, start, wait }
import /src/club { invite, join, log_in, save, send_sync, set_standing, sign_up, try_log_in }
import /src/main { with_old_admins, with_server }

// ## Invitations and tokens

test "an invitation lets in one member, even if several use it at once" with scenarios {
  with_server(() => {
    expect join("eva", "guessed").status() == 403 and join("admin", "guessed").status() == 403
    code = invite(log_in("admin"))
    statuses = simulate(only: [], () => tasks.map_index(2, i => join("ana{i}", code).status()))
    expect statuses.sorted() == [201, 403]
  })
}

test "an invitation ends after 30 days, or when its maker is no longer a moderator" with scenarios {
  with_server(() => {
    (admin, ana) = (log_in("admin"), sign_up("ana"))
    expect ana.post("/invitations", "").status() == 403
    expect set_standing(admin, "ana", "moderator") == 204
    (from_ana, early, late) = (invite(ana), invite(admin), invite(admin))

    expect set_standing(admin, "ana", "member") == 204
    expect join("beto", from_ana).status() == 403
    wait(29 * day)
    expect join("beto", early).status() == 201
    wait(day)
    expect join("cary", late).status() == 403
  })
}

test "a taken name doesn't use up an invitation, and a repeated join is refused" with scenarios {
  with_server(() => {
    code = invite(log_in("admin"))
    expect join("admin", code).status() == 409
    expect join("ana", code).status() == 201
    repeated = join("ana", code)
    expect repeated.status() == 403 and repeated.text_at("error") == "bad_invitation"
    expect send_sync(log_in("ana")).status() == 200
  })
}

test "a moderator may make 200 invitations, and a restart clears the count" with scenarios {
  with_server(() => {
    admin = log_in("admin")
    for _ in 0..200 { expect admin.post("/invitations", "").status() == 201 }
    expect admin.post("/invitations", "").status() == 429

    start([])
    expect admin.post("/invitations", "").status() == 201
  })
}

test "logging out ends just one token, and a member keeps their newest 20" with scenarios {
  with_server(() => {
    (first, second) = (sign_up("ana"), log_in("ana"))
    expect second.post("/logout", "").status() == 204
    expect send_sync(second).status() == 401 and send_sync(first).status() == 200

    newer = List.filled_by(20, _ => log_in("ana"))
    expect send_sync(first).status() == 401
    for ana in newer { expect send_sync(ana).status() == 200 }
  })
}

// ## Standing

test "a moderator can bar a member and let them back, but can't bar an admin" with scenarios {
  with_server(() => {
    (ana, beto) = (sign_up("ana"), sign_up("beto"))
    expect set_standing(beto, "beto", "moderator") == 403
    expect set_standing(log_in("admin"), "ana", "moderator") == 204
    expect set_standing(ana, "admin", "barred") == 403

    expect set_standing(ana, "beto", "barred") == 204
    expect save(beto, "motor", 0, "Kick it.").status() == 401
    expect set_standing(ana, "beto", "member") == 204
    expect save(log_in("beto"), "motor", 0, "Oil it.").status() == 200
  })
}

test "only an admin can make a moderator" with scenarios {
  with_server(() => {
    (admin, ana, beto) = (log_in("admin"), sign_up("ana"), sign_up("beto"))
    expect set_standing(admin, "ana", "moderator") == 204
    for name in ["beto", "ana", "admin", "nobody"] {
      expect set_standing(ana, name, "moderator") == 403
    }

    expect beto.post("/invitations", "").status() == 403

    expect set_standing(ana, "beto", "barred") == 204
    expect set_standing(ana, "beto", "moderator") == 403
    expect anonymous().post("/login", "name=beto&password=beto+password", :form).status() == 403
    expect set_standing(ana, "beto", "member") == 204
    expect log_in("beto").post("/invitations", "").status() == 403

    expect set_standing(admin, "beto", "moderator") == 204
    expect log_in("beto").post("/invitations", "").status() == 201
  })
}

test "a barred moderator whom another reinstates is an ordinary member" with scenarios {
  with_server(() => {
    (admin, ana, _) = (log_in("admin"), sign_up("ana"), sign_up("beto"))
    for name in ["ana", "beto"] { expect set_standing(admin, name, "moderator") == 204 }
    expect set_standing(admin, "beto", "barred") == 204

    expect set_standing(ana, "beto", "moderator") == 403
    expect set_standing(ana, "beto", "member") == 204
    expect log_in("beto").post("/invitations", "").status() == 403
  })
}

test "a member whose name looks like an address can be barred" with scenarios {
  with_server(() => {
    (admin, luis) = (log_in("admin"), sign_up("luis"))
    earlier = [("m@rio", sign_up("m@rio")), ("an@", sign_up("an@"))]
    expect set_standing(admin, "luis", "moderator") == 204
    start([])

    ana = sign_up("ana@club.example")
    for body in [`{"standing":"moderator"}`, `{"standing":"barred"}`] {
      expect admin.put("/members/ana@club.example", body).status() == 204
    }

    expect save(ana, "motor", 0, "Kick it.").status() == 401
    expect try_log_in("ana@club.example").status() == 403
    for (name, member) in earlier {
      expect set_standing(luis, name, "barred") == 204
      expect save(member, "motor", 0, "Kick it.").status() == 401
    }

    expect set_standing(admin, "nobody@club.example", "barred") == 404
  })
}

test "every name that can join can be given every standing" with scenarios {
  set_time_limit(120s)
  with_server(() => {
    admin = log_in("admin")
    marks = " !\"#$%&'()*+,-./:;<=>?@[\\]^_`\{|}~Ñİß＠\u{ff0f}\u{301}".char_list()
    names = marks.map(mark => "a{mark}b")
      + marks.map(mark => "c{mark}d@club.example")
      + [".", "..", "...", "%2e%2e", "%2F", "@", "@ana", "ñ".repeat(32), "@".repeat(64)]
    for name in names {
      joined = join(name, invite(admin), password: "a long password")
      if name.has('/') or name is "." | ".." {
        expect joined.text_at("error") == "bad_name"
        continue
      }

      member = as_user(name).with_login(joined)
      for (standing, status) in [("moderator", 201), ("member", 403), ("barred", 401)] {
        expect set_standing(admin, name, standing) == 204
        expect member.post("/invitations", "").status() == status
      }
    }
  })
}

fn start_with_admin(name: Str) {
  start(["ADMIN_NAME={name}", "ADMIN_PASSWORD={name} password"])
}

test "a later admin can bar an earlier one, who stays barred" with scenarios {
  with_server(() => {
    (admin, ana) = (log_in("admin"), sign_up("ana"))
    expect set_standing(admin, "ana", "moderator") == 204
    start_with_admin("rosa")
    rosa = log_in("rosa")
    expect set_standing(admin, "rosa", "barred") == 403
    expect set_standing(ana, "admin", "barred") == 403
    expect set_standing(rosa, "admin", "barred") == 204
    for _ in 0..2 {
      expect admin.post("/invitations", "").status() == 401 and try_log_in("admin").status() == 403
      start_with_admin("admin")
    }

    start_with_admin("pepe")
    pepe = log_in("pepe")
    expect set_standing(rosa, "pepe", "barred") == 403
    expect set_standing(pepe, "rosa", "barred") == 204
    expect set_standing(pepe, "ana", "moderator") == 204
  })
}

test "a new admin can bar each of those from an earlier release" with scenarios {
  with_old_admins(() => {
    for name in ["admin", "rosa"] { start(["OLD_NAME={name}", "OLD_PASSWORD={name} password"]) }
    expect set_standing(log_in("admin"), "rosa", "barred") == 403

    start_with_admin("pepe")
    for name in ["admin", "rosa"] {
      expect set_standing(log_in(name), "pepe", "barred") == 403
      expect set_standing(log_in("pepe"), name, "barred") == 204
    }
  })
}

const candidates: List<Text> = ["admin", "rosa", "pepe@club.example", "luis", "ana"]

type Candidate = Int where 0 <= it <= 4
type Standing = moderator | member | barred
type ClubEvent = restart(admin: Candidate) | set(by: Candidate, of: Candidate, Standing)
type ClubEvents = List<ClubEvent> where it.size <= 20

// `admins` has those who still are, from the earliest. `standings` has everyone else.
data Roster { admins: List<Text>, standings: Map<Text, Standing> }

fn Roster.has(self, name: Str) -> Bool { @admins.has(name) or @standings.has(name) }

fn Roster.may_set(self, by: Str, of: Str, standing: Standing) -> Bool {
  if @admins.find(by) is some(place) { return not @admins[place..].has(of) }
  @standings[by] is :moderator
    and standing is not :moderator
    and @standings.get(of) is some(:member | :barred)
}

fn take_event(event: ClubEvent, edit roster: Roster) {
  match event {
    :restart(admin) => {
      start_with_admin(candidates[admin])
      if not roster.has(candidates[admin]) { roster.admins.push(candidates[admin]) }
    }
    :set(caller, target, standing) => {
      (by, of) = (candidates[caller], candidates[target])
      if not roster.has(by) or not roster.has(of) { return }
      if roster.standings.get(by) is some(:barred) {
        expect try_log_in(by).status() == 403
      } else if roster.may_set(by, of, standing) {
        expect set_standing(log_in(by), of, standing.name) == 204
        roster.admins.retain(name => name != of)
        roster.standings[of] = standing
      } else {
        expect set_standing(log_in(by), of, standing.name) == 403
      }
    }
  }
}

test "whatever has gone before, the newest admin can bar everyone else" (events: ClubEvents)
    with scenarios {
  set_time_limit(120s)
  with_server(() => {
    _ = sign_up("ana")
    var roster = Roster { admins: ["admin"], standings: Map.of_pairs([("ana", Standing.member)]) }
    for event in events { take_event(event, edit roster) }

    newest = copy roster.admins[roster.admins.size - 1]
    for by in 0..candidates.size {
      take_event(:set(by, candidates.find(newest) else panic("a candidate"), :barred), edit roster)
    }

    for name in candidates.filter(name => roster.has(name) and name != newest) {
      expect set_standing(log_in(newest), name, "barred") == 204
      expect try_log_in(name).status() == 403
    }
  })
}
