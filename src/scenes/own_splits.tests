// An employee's split of their own line.

import tasks
import server/scenarios { TestClient, becomes_true }
import ./channels { answer_then_badge, badge_then_answer }
import ./shown {
  column, field_of, grouping_of, ids_in, is_answered, is_resolved, is_waiting_since, line_numbers,
  outcome, placed_by,
}
import ./steps {
  crash_and_restart, log_in, mark_read, move_line, read_and_resolve, reply_to, resolve, say,
  say_next, sign_up, split_off, take_on, with_server,
}

with scenarios

fn is_unsplit(client: TestClient) -> Bool {
  grouping_of(client) == [1, 1, 1] and placed_by(client) == ["guess", "guess", "guess"]
}

test "an employee splits off their second problem, and doing it again is harmless" {
  with_server(() => {
    (ann, dana) = answer_then_badge()
    first = split_off(ann, 3)
    expect outcome(first) == (200, 2, "author")
    for _ in 0..2 {
      expect line_numbers(ann.get("/me/conversation")) == [3]
      expect is_answered(dana, 1) and ids_in(dana, "/queue") == [2]
      again = split_off(ann, 3)
      expect again.status() == 200 and again.body == first.body
      crash_and_restart()
    }
  })
}

test "an employee's split takes its replies along, and later lines are guessed again" {
  with_server(() => {
    (ann, dana) = answer_then_badge()
    _ = say_next(dana, "which badge?")
    _ = reply_to(ann, 3, "the blue one")
    expect split_off(ann, 3).status() == 200 and grouping_of(ann) == [1, 1, 2, 2, 2]
    expect placed_by(ann) == ["guess", "guess", "author", "guess", "reply"]
  })
}

test "an employee splits off only a line that they wrote, and moves none" {
  with_server(() => {
    (ann, _) = answer_then_badge()
    bo = sign_up("bo")
    expect split_off(bo, 3).status() == 403 and split_off(bo, 1).status() == 403
    expect split_off(ann, 2).status() == 403 and move_line(ann, 3, 1).status() == 403
    for number in [9, 0, -1] { expect split_off(ann, number).status() == 404 }
    expect is_unsplit(ann)
  })
}

test "an employee's split of a first line changes nothing" {
  with_server(() => {
    (ann, _) = answer_then_badge()
    expect outcome(split_off(ann, 1)) == (200, 1, "guess") and is_unsplit(ann)
  })
}

test "a line that's split out of a resolved conversation waits, with no owner, and stays read" {
  with_server(() => {
    (ann, dana) = answer_then_badge()
    _ = take_on(dana, 1)
    _ = mark_read(dana, [1, 3])
    expect resolve(dana, 1).status() == 200
    expect split_off(ann, 1).status() == 200 and is_resolved(dana, 1)

    expect outcome(split_off(ann, 3)) == (200, 2, "author")
    expect is_resolved(dana, 1) and field_of(dana, 1, "owner") == `"dana"`
    expect is_waiting_since(dana, 2, 3) and field_of(dana, 2, "owner") == "null"
    expect field_of(dana, 2, "unread") == "0"
  })
}

test "an agent's split of their own line is still a correction, and leaves the author's alone" {
  with_server(() => {
    (ann, dana) = answer_then_badge()
    _ = split_off(ann, 3)
    expect outcome(split_off(dana, 2)) == (200, 3, "agent")
    expect grouping_of(ann) == [1, 3, 2] and placed_by(ann) == ["guess", "agent", "author"]
  })
}

test "an agent can move a line that its author split off, and the author can't undo that" {
  with_server(() => {
    (ann, dana) = answer_then_badge()
    _ = split_off(ann, 3)
    expect outcome(move_line(dana, 3, 1)) == (200, 1, "agent")
    expect ann.get("/conversations/2").status() == 404

    lines = ann.get("/lines").body
    expect split_off(ann, 3).status() == 409 and outcome(split_off(ann, 1)) == (200, 1, "agent")
    expect ann.get("/lines").body == lines
  })
}

test "only an agent parts a reply from the line that it answers" {
  with_server(() => {
    (ann, dana) = answer_then_badge()
    _ = reply_to(ann, 2, "the printer is jammed too")
    expect split_off(ann, 4).status() == 409 and grouping_of(ann) == [1, 1, 1, 1]
    for client in [dana, ann] { expect outcome(split_off(client, 4)) == (200, 2, "agent") }
  })
}

test "a split goes by the caller's role now, and not when they wrote the line" {
  with_server(() => {
    (ann, dana) = answer_then_badge()
    boss = log_in("boss")
    _ = boss.delete("/agents/dana")
    _ = boss.put("/agents/ann", "")
    expect split_off(dana, 3).status() == 403
    expect outcome(split_off(ann, 3)) == (200, 2, "agent")
    expect outcome(split_off(dana, 2)) == (200, 3, "author")
  })
}

test "a retry of an employee's split gets its first answer, even if that changed nothing" {
  is_first = each(false, true)
  with_server(() => {
    (ann, dana) = answer_then_badge()
    if is_first { _ = split_off(ann, 3) }
    retrying = ann.with_header("idempotency-key", "k")
    first = split_off(retrying, 3)
    _ = move_line(dana, 3, 1)

    crash_and_restart()
    expect outcome(first) == (200, 2, "author") and split_off(retrying, 3).body == first.body
    expect grouping_of(ann) == [1, 1, 1]
  })
}

test "an employee's long split answers 202, while one that changes nothing still answers 200" {
  set_time_limit(120s)
  with_server(() => {
    ann = sign_up("ann")
    for _ in 0..400 { _ = say(ann, "hello") }
    expect outcome(split_off(ann, 2)) == (202, 2, "author")
    expect outcome(split_off(ann, 2)) == (200, 2, "author")

    crash_and_restart()
    expect becomes_true(
      1m,
      () => column(ann.get("/me/conversations"), "conversations", "line_count") == [399, 1],
    )
  })
}

test "two presses and a reply at the same time make one new conversation" {
  with_server(() => {
    (ann, dana) = answer_then_badge()
    statuses = simulate(only: [], () => tasks.map_index(3, actor => match actor {
      0 => reply_to(dana, 3, "which badge?").status()
      else => split_off(ann, 3).status()
    }))

    expect statuses == [201, 200, 200] and grouping_of(ann) == [1, 1, 2, 2]
  })
}

test "an agent's move wins over its author's split at the same time" {
  with_server(() => {
    (ann, dana) = answer_then_badge()
    statuses = simulate(only: [], () => tasks.map_index(2, actor => match actor {
      0 => move_line(dana, 3, 1).status()
      else => split_off(ann, 3).status()
    }))

    expect statuses[0] == 200 and statuses[1] is 200 | 409
    expect grouping_of(ann) == [1, 1, 1] and placed_by(ann) == ["agent", "guess", "agent"]
  })
}

test "whatever fails, an employee's split is saved with its regrouping or not at all" {
  with_server(() => {
    (ann, dana) = answer_then_badge()
    _ = say_next(dana, "which badge?")
    reply = simulate(() => split_off(ann, 3))
    saved = grouping_of(ann)
    expect saved == [1, 1, 2, 2] or (saved == [1, 1, 1, 1] and reply.end is not :status(200))
  })
}

test "a line that its author split off waits until an agent writes there after the split" {
  with_server(() => {
    (ann, dana) = badge_then_answer()
    read_and_resolve(dana, 1)
    expect split_off(ann, 2).status() == 200
    for _ in 0..2 {
      expect grouping_of(ann) == [1, 2, 2] and is_resolved(dana, 1)
      expect is_waiting_since(dana, 2, 2) and ids_in(dana, "/queue") == [2]
      crash_and_restart()
    }

    expect say_next(dana, "ann, your badge is renewed").int_at("conversation") == 2
    expect is_answered(dana, 2) and ids_in(dana, "/queue") == []
  })
}

test "once an agent has placed a line that its author split off, an older answer counts" {
  with_server(() => {
    (ann, dana) = badge_then_answer()
    expect split_off(ann, 2).status() == 200 and ids_in(dana, "/queue") == [1, 2]
    expect move_line(dana, 3, 2).status() == 200 and placed_by(ann) == ["guess", "agent", "agent"]
    expect is_answered(dana, 2) and ids_in(dana, "/queue") == [1]
  })
}

test "a line that a former agent split off waits too, though they wrote it as an agent" {
  with_server(() => {
    (_, dana) = badge_then_answer()
    boss = log_in("boss")
    _ = boss.delete("/agents/dana")
    expect outcome(split_off(dana, 3)) == (200, 2, "author")
    expect is_waiting_since(boss, 2, 3) and ids_in(boss, "/queue") == [1, 2]
  })
}

test "an employee who has read what went along with their split can resolve it" {
  with_server(() => {
    (ann, dana) = badge_then_answer()
    expect split_off(ann, 2).status() == 200 and grouping_of(ann) == [1, 2, 2]
    expect resolve(ann, 2).status() == 409
    _ = mark_read(ann, [3])
    expect resolve(ann, 2).status() == 200
    expect placed_by(ann)[1] == "author" and is_resolved(dana, 2) and ids_in(dana, "/queue") == [1]
  })
}
