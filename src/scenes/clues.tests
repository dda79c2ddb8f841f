// The clues other than names.

import server/scenarios { TestClient }
import ./shown { has_signal, is_waiting_since }
import ./steps { new_agent, read_and_resolve, say, sign_up, with_server }

with scenarios

fn dead_laptop() -> (TestClient, TestClient) {
  (ann, bo, dana) = (sign_up("ann"), sign_up("bo"), new_agent("dana"))
  _ = say(ann, "LT-4471 is dead ☹️")
  _ = say(bo, "the printer is jammed")
  (ann, dana)
}

test "an emoji hides neither an @ nor an asset number" {
  text = each("➡️@ann try a restart", "⚠️LT-4471 is being replaced")
  with_server(() => {
    (_, dana) = dead_laptop()
    expect say(dana, text).int_at("conversation") == 1
  })
}

test "two emoji aren't a word that their lines share" {
  with_server(() => {
    (_, dana) = dead_laptop()
    reply = say(dana, "try it now ✔️")
    expect reply.int_at("conversation") == 2 and not has_signal(reply, "words")
  })
}

test "a bare line with an emoji still reopens a resolved conversation" {
  text = each("still broken 😞", "still broken ☹️", "1️⃣ still broken")
  with_server(() => {
    (ann, dana) = dead_laptop()
    read_and_resolve(dana, 1)
    expect say(ann, text).int_at("conversation") == 1 and is_waiting_since(dana, 1, 3)
  })
}

test "a word of two letters is no subject, so its line reopens a resolved conversation" {
  (text, conversation) = each(("my PC is broken", 1), ("my mouse is broken", 2))
  with_server(() => {
    (ann, dana) = (sign_up("ann"), new_agent("dana"))
    _ = say(ann, "the printer is jammed")
    read_and_resolve(dana, 1)
    expect say(ann, text).int_at("conversation") == conversation
    expect is_waiting_since(dana, conversation, 2)
  })
}

test "an asset number without its letters is another asset" {
  with_server(() => {
    _ = say(sign_up("ann"), "LT-4471 is dead")
    _ = say(sign_up("bo"), "the printer is jammed")
    reply = say(new_agent("dana"), "is #4471 plugged in?")
    expect reply.int_at("conversation") == 2 and not has_signal(reply, "asset")
  })
}

test "a product's name can pass for an asset number" {
  with_server(() => {
    _ = say(sign_up("ann"), "Office-365 wants a licence")
    reply = say(sign_up("bo"), "cannot print from office-365")
    expect reply.int_at("conversation") == 1 and has_signal(reply, "asset")
  })
}
