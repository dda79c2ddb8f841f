// Reads back what the server shows.

import server/scenarios { Reply, TestClient }

// Returns one number from each item of a list in the reply.
pub fn column(reply: Reply, list: Str, field: Str) -> List<Int> {
  List.filled_by(reply.int_at("{list}.size"), index => reply.int_at("{list}.{index}.{field}"))
}

pub fn line_numbers(page: Reply) -> List<Int> { column(page, "lines", "number") }

// The conversation of each line of the channel.
pub fn grouping_of(client: TestClient) -> List<Int> {
  column(client.get("/lines"), "lines", "conversation")
}

pub fn placed_by(client: TestClient) -> List<Text> {
  page = client.get("/lines")
  line_numbers(page).map(number => page.text_at("lines.{number - 1}.placed_by"))
}

pub fn unread_lines(client: TestClient) -> List<Int> {
  page = client.get("/lines")
  line_numbers(page).filter(number => page.json_at("lines.{number - 1}.is_read") == "false")
}

// A reply's status, and where and how its line is placed.
pub fn outcome(reply: Reply) -> (Int, Int, Text) {
  (reply.status(), reply.int_at("conversation"), reply.text_at("placed_by"))
}

pub fn has_signal(line: Reply, signal: Str) -> Bool { line.json_at("signals").contains(signal) }

pub fn ids_in(client: TestClient, path: Str) -> List<Int> {
  column(client.get(path), "conversations", "id")
}

// Each listed conversation's id and unread count.
pub fn unread_counts(page: Reply) -> List<(Int, Int)> {
  (ids, counts) = (column(page, "conversations", "id"), column(page, "conversations", "unread"))
  List.filled_by(ids.size, at => (ids[at], counts[at]))
}

// One field of a conversation's summary, as JSON.
pub fn field_of(agent: TestClient, id: Int, name: Str) -> Text {
  page = agent.get("/conversations")
  at = column(page, "conversations", "id").find(id) else panic("the conversation isn't listed")
  page.json_at("conversations.{at}.{name}")
}

pub fn is_waiting_since(agent: TestClient, id: Int, number: Int) -> Bool {
  field_of(agent, id, "status") == `"waiting"`
    and field_of(agent, id, "waiting_since") == agent.get("/lines").json_at("lines.{number - 1}.at")
}

pub fn is_answered(agent: TestClient, id: Int) -> Bool {
  field_of(agent, id, "status") == `"answered"` and field_of(agent, id, "waiting_since") == "null"
}

pub fn is_resolved(agent: TestClient, id: Int) -> Bool {
  field_of(agent, id, "status") == `"resolved"` and field_of(agent, id, "waiting_since") == "null"
}
