// The sample channels that scenes on several subjects start from.

import server/scenarios { TestClient }
import ./shown { ids_in, outcome }
import ./steps { mark_read, new_agent, reply_to, resolve, say, say_next, sign_up }

// Ann's conversation is number 1, with lines 1, 3 and 5. Bo's is number 2, with lines 2 and 4.
pub fn two_exchanges() -> (TestClient, TestClient, TestClient) {
  (ann, bo, dana) = (sign_up("ann"), sign_up("bo"), new_agent("dana"))
  _ = say(ann, "my laptop LT-4471 won't boot")
  _ = say(bo, "the printer is jammed")
  _ = say(dana, "is LT-4471 plugged in?")
  _ = say(bo, "it's beeping too")
  _ = say(ann, "yes")
  (ann, bo, dana)
}

// Conversations 2, 3 and 1 are waiting, in that order.
pub fn three_waiting() -> (TestClient, TestClient) {
  (ann, bo, cy, dana) = (sign_up("ann"), sign_up("bo"), sign_up("cy"), new_agent("dana"))
  _ = say(ann, "vpn is down")
  _ = say(bo, "the printer is jammed")
  _ = say(cy, "my badge expired")
  _ = say(ann, "since nine")
  expect ids_in(dana, "/queue") == [1, 2, 3]
  _ = reply_to(dana, 1, "try it now")
  expect ids_in(dana, "/queue") == [2, 3]
  _ = say(ann, "still down")
  (ann, dana)
}

// Posts lines by Ann and Dana, which are all guessed to be in conversation 1.
fn exchange(lines: [(Str, Str)]) -> (TestClient, TestClient) {
  (ann, dana) = (sign_up("ann"), new_agent("dana"))
  for (name, text) in lines {
    reply = say_next(if name == "ann" { ann } else { dana }, text)
    expect outcome(reply) == (201, 1, "guess")
  }

  (ann, dana)
}

// Dana has read all three lines.
pub fn finished_problem() -> (TestClient, TestClient) {
  (ann, dana) = exchange([
    ("ann", "my laptop LT-4471 is dead"),
    ("dana", "is it plugged in?"),
    ("ann", "that was it, thanks"),
  ])
  expect resolve(dana, 1).status() == 409
  _ = mark_read(dana, [1, 3])
  (ann, dana)
}

pub fn resolved_problem() -> (TestClient, TestClient) {
  (ann, dana) = finished_problem()
  expect resolve(dana, 1).status() == 200
  (ann, dana)
}

// The last line is a second problem.
pub fn answer_then_badge() -> (TestClient, TestClient) {
  exchange([
    ("ann", "my laptop is dead"),
    ("dana", "is it plugged in?"),
    ("ann", "separately, my badge expired"),
  ])
}

// Dana's line is about the laptop, but a guess takes it wherever line 2 goes.
pub fn badge_then_answer() -> (TestClient, TestClient) {
  exchange([
    ("ann", "my laptop is dead"),
    ("ann", "separately, my badge expired"),
    ("dana", "hold the power button for ten seconds"),
  ])
}
