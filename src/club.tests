// Helpers for scenes: a running server, and members who edit its handbook.
import json
import server/scenarios { Reply, TestClient, anonymous, as_user }
import ./device { Device, Received }

pub const settings: List<Text> = ["ADMIN_NAME=admin", "ADMIN_PASSWORD=admin password"]

pub fn try_log_in(name: Str) -> Reply {
  login = json.object().put("name", name).put("password", "{name} password")
  anonymous().post("/login", login.finish())
}

pub fn log_in(name: Str) -> TestClient { as_user(name).with_login(try_log_in(name)) }

pub fn invite(moderator: TestClient) -> Text {
  moderator.post("/invitations", "").text_at("invitation")
}

pub fn join(name: Str, invitation: Str, password: Str? = none) -> Reply {
  login = json.object().put("name", name).put("password", password else "{name} password")
  anonymous().post("/join", login.put("invitation", invitation).finish())
}

pub fn sign_up(name: Str) -> TestClient {
  as_user(name).with_login(join(name, invite(log_in("admin"))))
}

pub fn set_standing(moderator: TestClient, name: Str, standing: Str) -> Int {
  body = json.object().put("standing", standing).finish()
  moderator.put("/members/{name.percent_encode()}", body).status()
}

pub fn save(member: TestClient, name: Str, base: Int, text: Str, topic: Str = "fans") -> Reply {
  body = json.object().put("base", base).put("topic", topic).put("text", text).finish()
  member.put("/articles/{name}", body)
}

pub fn sync_device(member: TestClient, edit phone: Device, budget: Int) -> Received {
  reply = member.post("/sync", phone.request(budget))
  expect reply.status() == 200
  phone.receive(reply.bytes(), budget)
}

// A text of numbered steps, each of which takes 20 bytes.
pub fn steps(count: Int) -> Text {
  List.filled_by(count, i => "Step {i.zero_pad(4)}: limpiá.\n").join("")
}

pub fn mark_urgent(moderator: TestClient, name: Str, version: Int, warning: Str? = none) -> Int {
  var body = json.object().put("version", version)
  if warning is some(text) { body = body.put("warning", text) }
  moderator.put("/articles/{name}/urgent", body.finish()).status()
}
