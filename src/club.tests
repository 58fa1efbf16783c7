// Helpers for scenes: a running server, and members who edit its handbook.
import json
import server/scenarios { Reply, TestClient, anonymous, as_user }
import ./device { Device, Given, Partial, Received }

pub const settings: List<Text> = ["ADMIN_NAME=admin", "ADMIN_PASSWORD=admin password"]

pub fn try_log_in(name: Str) -> Reply {
  login = json.object().put("name", name).put("password", "{name} password")
  anonymous().post("/login", login.finish())
}

pub fn log_in(name: Str) -> TestClient { as_user(name).with_login(try_log_in(name)) }

pub fn invite(moderator: TestClient) -> Text {
  moderator.post("/invitations", "").text_at("invitation")
}

pub fn join(name: Str, invitation: Str, password: Str? = none) -> Reply {
  login = json.object().put("name", name).put("password", password else "{name} password")
  anonymous().post("/join", login.put("invitation", invitation).finish())
}

pub fn sign_up(name: Str) -> TestClient {
  as_user(name).with_login(join(name, invite(log_in("admin"))))
}

pub fn set_standing(moderator: TestClient, name: Str, standing: Str) -> Int {
  body = json.object().put("standing", standing).finish()
  moderator.put("/members/{name.percent_encode()}", body).status()
}

pub fn save(member: TestClient, name: Str, base: Int, text: Str, topic: Str = "fans") -> Reply {
  body = json.object().put("base", base).put("topic", topic).put("text", text).finish()
  member.put("/articles/{name}", body)
}

// Sends a sync that has a budget, and only those other fields that are given.
pub fn send_sync(
  member: TestClient,
  device_name: Str? = none,
  bookmark: Str? = none,
  budget: Int = 500,
  held: List<(Text, Given)> = [],
  topics: List<Text> = [],
  editing: List<Text> = [],
  partial: List<(Text, Partial)> = [],
  noticed: List<(Text, Int)> = [],
) -> Reply {
  var body = json.object().put("budget", budget)
  if device_name is some(name) { body = body.put("device", name) }
  if bookmark is some(digits) { body = body.put("bookmark", digits) }
  if not held.is_empty() { body = body.put("held", Map.of_pairs(held)) }
  if not topics.is_empty() { body = body.put("topics", topics) }
  if not editing.is_empty() { body = body.put("editing", editing) }
  if not partial.is_empty() { body = body.put("partial", Map.of_pairs(partial)) }
  if not noticed.is_empty() { body = body.put("noticed", Map.of_pairs(noticed)) }
  member.post("/sync", body.finish())
}

// A `partial` for the first `offset` bytes of a whole copy.
pub fn begun_copy(version: Given, offset: Int) -> Partial { Partial { from: 0, version, offset } }

pub fn sync_device(member: TestClient, edit phone: Device, budget: Int) -> Received {
  reply = member.post("/sync", phone.request(budget))
  expect reply.status() == 200
  phone.receive(reply.bytes(), budget)
}

// A text of numbered steps, each of which takes 20 bytes.
pub fn steps(count: Int) -> Text {
  List.filled_by(count, i => "Step {i.zero_pad(4)}: limpiá.\n").join("")
}

pub fn mark_urgent(moderator: TestClient, name: Str, version: Int, warning: Str? = none) -> Int {
  var body = json.object().put("version", version)
  if warning is some(text) { body = body.put("warning", text) }
  moderator.put("/articles/{name}/urgent", body.finish()).status()
}

pub fn bookmark_of(reply: Reply) -> Text {
  digits = reply.body.last_bytes(17).trim_end()
  expect reply.status() == 200 and reply.body.ends_with(" {digits}\n")
  expect digits.size == 16 and digits.bytes.all(digit => "0123456789abcdef".has(digit))
  digits
}

// Expects a body of just `front` and a bookmark, which it returns.
pub fn bookmark_after(reply: Reply, front: Str) -> Text {
  expect reply.body == "{front} {bookmark_of(reply)}\n"
  bookmark_of(reply)
}
