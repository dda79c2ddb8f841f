// Posting lines, and listing the channel.

import tasks
import server/scenarios { anonymous }
import ./shown { line_numbers }
import ./steps { crash_and_restart, new_agent, reply_to, say, say_once, sign_up, with_server }

with scenarios

test "lines are numbered in order, once for each idempotency key, across a crash" {
  with_server(() => {
    ann = sign_up("ann")
    for _ in 0..2 {
      expect say(ann.with_header("idempotency-key", "k"), "a").int_at("number") == 1
    }

    crash_and_restart()
    second = say(ann, "b")
    expect second.status() == 201 and second.int_at("number") == 2
    expect second.text_at("author") == "ann" and second.text_at("text") == "b"
  })
}

test "a line is refused if it's blank, too long or from a stranger" {
  with_server(() => {
    ann = sign_up("ann")
    for text in ["", " \n\u{a0}", "a".repeat(4_001)] { expect say(ann, text).status() == 400 }
    expect say(anonymous(), "a").status() == 401
    expect say(ann, "a".repeat(4_000)).int_at("number") == 1
  })
}

test "the channel is listed in order, a page at a time" {
  with_server(() => {
    (ann, bo) = (sign_up("ann"), sign_up("bo"))
    expect bo.get("/lines").body == `{"lines":[]}`
    for text in ["a", "b", "c", "d"] { _ = say(ann, text) }

    first = bo.get("/lines?limit=2")
    expect line_numbers(first) == [1, 2] and first.int_at("next") == 2
    last = bo.get("/lines?limit=2&after=2")
    expect line_numbers(last) == [3, 4] and not last.contains("next")
    expect last.text_at("lines.1.text") == "d"
    expect bo.get("/lines?limit=201").status() == 400
  })
}

test "a posted line says which conversation it went to, and why" {
  with_server(() => {
    (ann, bo, dana) = (sign_up("ann"), sign_up("bo"), new_agent("dana"))
    expect say(ann, "LT-4471 won't boot").int_at("conversation") == 1
    expect say(bo, "the printer is jammed").int_at("conversation") == 2

    guessed = say(dana, "Ann, is lt4471 plugged in?")
    expect guessed.int_at("conversation") == 1 and guessed.text_at("placed_by") == "guess"
    expect guessed.json_at("signals") == `["names_employee","asset","unanswered","timing"]`

    reply = reply_to(ann, 2, "yes")
    expect reply.int_at("conversation") == 2 and reply.text_at("placed_by") == "reply"
    expect reply_to(ann, 5, "yes").status() == 400
  })
}

test "whatever fails, an acknowledged line keeps its place and a retry doesn't post it twice" {
  with_server(() => {
    ann = sign_up("ann")
    replies = simulate(() => tasks.map_index(3, key => say_once(ann, key)))
    for key in 0..3 { expect say_once(ann, key).status() == 201 }

    saved = ann.get("/lines")
    expect line_numbers(saved) == [1, 2, 3]
    for key, reply in replies {
      if reply.end is :status(201) {
        expect saved.text_at("lines.{reply.int_at("number") - 1}.text") == "line {key}"
      }
    }
  })
}
