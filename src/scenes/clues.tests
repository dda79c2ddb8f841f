// The clues other than names.

import server/scenarios { TestClient }
import ./shown { is_waiting_since }
import ./steps { new_agent, read_and_resolve, say, sign_up, with_server }

with scenarios

fn dead_laptop() -> (TestClient, TestClient) {
  (ann, bo, dana) = (sign_up("ann"), sign_up("bo"), new_agent("dana"))
  _ = say(ann, "LT-4471 is dead ☹️")
  _ = say(bo, "the printer is jammed")
  (ann, dana)
}

test "an emoji hides neither an @ nor an asset number" {
  text = each("➡️@ann try a restart", "⚠️LT-4471 is being replaced")
  with_server(() => {
    (_, dana) = dead_laptop()
    expect say(dana, text).int_at("conversation") == 1
  })
}

test "two emoji aren't a word that their lines share" {
  with_server(() => {
    (_, dana) = dead_laptop()
    reply = say(dana, "try it now ✔️")
    expect reply.int_at("conversation") == 2 and not reply.json_at("signals").contains("words")
  })
}

test "a bare line with an emoji still reopens a resolved conversation" {
  text = each("still broken 😞", "still broken ☹️", "1️⃣ still broken")
  with_server(() => {
    (ann, dana) = dead_laptop()
    read_and_resolve(dana, 1)
    expect say(ann, text).int_at("conversation") == 1 and is_waiting_since(dana, 1, 3)
  })
}
