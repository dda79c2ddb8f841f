// What the people in a scene can do. A scene runs the real server on a simulated network, disk and
// clock.

import json
import server/scenarios { Reply, TestClient, anonymous, as_user, kill, start, wait }
import ../main
import ./shown { line_numbers }

const password = "a long password"

pub fn with_server(scene: fn()) {
  scenarios.run(main.main, settings: ["ADMIN_NAME=boss", "ADMIN_PASSWORD={password}"], scene)
}

pub fn crash_and_restart() {
  kill()
  start([])
}

pub fn sign_up(name: Str) -> TestClient {
  as_user(name).with_login(anonymous().post("/join", credentials(name)))
}

pub fn log_in(name: Str) -> TestClient { as_user(name).with_login(try_log_in(name)) }

pub fn try_log_in(name: Str) -> Reply { anonymous().post("/login", credentials(name)) }

pub fn new_agent(name: Str) -> TestClient {
  agent = sign_up(name)
  expect log_in("boss").put("/agents/{name}", "").status() == 204
  agent
}

pub fn credentials(name: Str) -> Text {
  json.object().put("name", name).put("password", password).finish()
}

pub fn say(client: TestClient, text: Str) -> Reply {
  client.post("/lines", json.object().put("text", text).finish())
}

// Posts a line a second after the last, so that their times can be told apart.
pub fn say_next(client: TestClient, text: Str) -> Reply {
  wait(1s)
  say(client, text)
}

pub fn say_once(client: TestClient, key: Int) -> Reply {
  say(client.with_header("idempotency-key", "key-{key}"), "line {key}")
}

pub fn reply_to(client: TestClient, number: Int, text: Str) -> Reply {
  client.post("/lines", json.object().put("text", text).put("reply_to", number).finish())
}

pub fn mark_read(client: TestClient, numbers: List<Int>) -> Reply {
  client.post("/read", json.object().put("lines", numbers).finish())
}

pub fn move_line(client: TestClient, number: Int, conversation: Int) -> Reply {
  client.post("/lines/{number}/move", json.object().put("conversation", conversation).finish())
}

pub fn split_off(client: TestClient, number: Int) -> Reply {
  client.post("/lines/{number}/split", "")
}

pub fn resolve(client: TestClient, id: Int) -> Reply {
  client.post("/conversations/{id}/resolve", "")
}

pub fn read_and_resolve(agent: TestClient, id: Int) {
  _ = mark_read(agent, line_numbers(agent.get("/conversations/{id}")))
  expect resolve(agent, id).status() == 200
}

pub fn take_on(client: TestClient, id: Int) -> Reply { client.put("/conversations/{id}/owner", "") }

pub fn clear_owner(client: TestClient, id: Int) -> Reply {
  client.delete("/conversations/{id}/owner")
}
