// Helpers for the tests that run the real server on a simulated network, disk and clock.

import json
import server/scenarios { Reply, TestClient, anonymous, as_user, kill, start }

const password = "a long password"

pub const settings: [Str] = ["ADMIN_NAME=boss", "ADMIN_PASSWORD={password}"]

pub fn crash_and_restart() {
  kill()
  start([])
}

pub fn sign_up(name: Str) -> TestClient {
  as_user(name).with_login(anonymous().post("/join", credentials(name)))
}

pub fn log_in(name: Str) -> TestClient { as_user(name).with_login(try_log_in(name)) }

pub fn try_log_in(name: Str) -> Reply { anonymous().post("/login", credentials(name)) }

pub fn new_agent(name: Str) -> TestClient {
  agent = sign_up(name)
  expect log_in("boss").put("/agents/{name}", "").status() == 204
  agent
}

pub fn credentials(name: Str) -> Text {
  json.object().put("name", name).put("password", password).finish()
}

pub fn say(client: TestClient, text: Str) -> Reply {
  client.post("/lines", json.object().put("text", text).finish())
}

pub fn reply_to(client: TestClient, number: Int, text: Str) -> Reply {
  client.post("/lines", json.object().put("text", text).put("reply_to", number).finish())
}

// Returns one number from each item of a list in the reply.
pub fn column(reply: Reply, list: Str, field: Str) -> List<Int> {
  List.filled_by(reply.int_at("{list}.size"), index => reply.int_at("{list}.{index}.{field}"))
}

pub fn line_numbers(page: Reply) -> List<Int> { column(page, "lines", "number") }

pub fn mark_read(client: TestClient, numbers: List<Int>) -> Reply {
  client.post("/read", json.object().put("lines", numbers).finish())
}

pub fn unread_lines(client: TestClient) -> List<Int> {
  page = client.get("/lines")
  line_numbers(page).filter(number => page.json_at("lines.{number - 1}.is_read") == "false")
}

pub fn move_line(client: TestClient, number: Int, conversation: Int) -> Reply {
  client.post("/lines/{number}/move", json.object().put("conversation", conversation).finish())
}

pub fn split_off(client: TestClient, number: Int) -> Reply {
  client.post("/lines/{number}/split", "")
}

pub fn resolve(client: TestClient, id: Int) -> Reply {
  client.post("/conversations/{id}/resolve", "")
}

pub fn take_on(client: TestClient, id: Int) -> Reply { client.put("/conversations/{id}/owner", "") }

pub fn clear_owner(client: TestClient, id: Int) -> Reply {
  client.delete("/conversations/{id}/owner")
}

// The conversation of each line of the channel.
pub fn grouping_of(client: TestClient) -> List<Int> {
  column(client.get("/lines"), "lines", "conversation")
}
