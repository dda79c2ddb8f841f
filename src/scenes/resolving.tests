// Resolving a conversation, and what reopens it.

import tasks
import server/scenarios { TestClient, wait }
import ./channels { answer_then_badge, finished_problem, resolved_problem }
import ./shown {
  field_of, grouping_of, ids_in, is_answered, is_resolved, is_waiting_since, line_numbers,
  placed_by, unread_counts,
}
import ./steps {
  crash_and_restart, log_in, mark_read, move_line, new_agent, read_and_resolve, reply_to, resolve,
  say, say_next, sign_up, split_off, take_on, with_server,
}

with scenarios

// Ann's laptop and badge were resolved together, and Dana has taken on her printer since.
fn newer_problem() -> (TestClient, TestClient) {
  (ann, dana) = answer_then_badge()
  read_and_resolve(dana, 1)
  _ = say_next(ann, "the printer is jammed")
  expect take_on(dana, 2).status() == 204
  _ = say_next(dana, "ann, which printer?")
  (ann, dana)
}

test "an agent who has read a conversation resolves it, which changes nothing else" {
  with_server(() => {
    (_, dana) = finished_problem()
    raj = new_agent("raj")
    for _ in 0..2 {
      reply = resolve(dana, 1)
      expect reply.status() == 200 and reply.text_at("status") == "resolved"
      expect reply.body == dana.get("/conversations").json_at("conversations.0")
    }

    for _ in 0..2 {
      expect is_resolved(dana, 1) and unread_counts(raj.get("/conversations")) == [(1, 3)]
      expect placed_by(raj) == ["guess", "guess", "guess"] and resolve(raj, 1).status() == 409
      expect raj.get("/queue").body == `{"conversations":[]}`
      crash_and_restart()
    }
  })
}

test "an employee's next problem stays out of their resolved conversation" {
  with_server(() => {
    (ann, dana) = resolved_problem()
    _ = say_next(ann, "the printer is jammed")
    _ = say_next(dana, "@ann which tray?")
    expect grouping_of(ann) == [1, 1, 1, 2, 2] and is_answered(dana, 2) and is_resolved(dana, 1)
    expect line_numbers(ann.get("/me/conversation")) == [4, 5]
    expect ids_in(dana, "/conversations?status=resolved") == [1]
  })
}

test "a bare line, an asset number or a reply reopens a resolved conversation" {
  way = each(0..3)
  with_server(() => {
    (ann, dana) = resolved_problem()
    bo = sign_up("bo")
    wait(1s)
    _ = match way {
      0 => say(ann, "still broken")
      1 => say(bo, "lt4471 won't start")
      else => reply_to(ann, 1, "the printer is jammed")
    }

    expect grouping_of(ann) == [1, 1, 1, 1] and is_waiting_since(dana, 1, 4)
  })
}

test "an agent's line reopens a resolved conversation if it mentions the employee" {
  with_server(() => {
    (ann, dana) = resolved_problem()
    _ = say_next(dana, "@ann keep the charger")
    expect grouping_of(ann) == [1, 1, 1, 1] and is_answered(dana, 1)
  })
}

test "an agent's other lines leave a resolved conversation alone" {
  with_server(() => {
    (ann, dana) = resolved_problem()
    _ = say_next(dana, "which model?")
    expect grouping_of(ann) == [1, 1, 1, 2] and is_resolved(dana, 1)
  })
}

test "the only employee who wrote in a conversation may resolve it" {
  with_server(() => {
    (ann, bo, dana) = (sign_up("ann"), sign_up("bo"), new_agent("dana"))
    _ = say(bo, "vpn is down")
    for text in ["my laptop is dead", "the screen is black"] { _ = say(ann, text) }
    expect resolve(bo, 9).status() == 404 and resolve(bo, 2).status() == 403
    expect resolve(ann, 2).status() == 200

    expect split_off(dana, 1).status() == 200
    expect grouping_of(ann) == [3, 2, 2] and is_resolved(dana, 2)

    _ = reply_to(bo, 2, "mine too")
    expect resolve(ann, 2).status() == 403
    _ = mark_read(ann, [4])
    expect resolve(ann, 2).status() == 403 and is_waiting_since(dana, 2, 4)
  })
}

test "a line that was written as an agent gives its author no right to resolve, once dismissed" {
  with_server(() => {
    (ann, dana) = (sign_up("ann"), new_agent("dana"))
    _ = say(dana, "the lift is stuck")
    _ = log_in("boss").delete("/agents/dana")
    expect resolve(dana, 1).status() == 403

    _ = reply_to(ann, 1, "thanks")
    expect resolve(ann, 1).status() == 409
    _ = mark_read(ann, [1])
    expect resolve(ann, 1).status() == 200
  })
}

test "only the line that's moved or split into another conversation is open again" {
  with_server(() => {
    (_, dana) = resolved_problem()
    bo = sign_up("bo")
    expect move_line(dana, 3, 1).status() == 200 and is_resolved(dana, 1)
    expect say_next(bo, "the printer is jammed").int_at("conversation") == 2
    expect move_line(dana, 4, 1).status() == 200 and is_waiting_since(dana, 1, 4)
    expect split_off(dana, 4).status() == 200 and is_resolved(dana, 1)

    expect split_off(dana, 3).status() == 200 and grouping_of(bo) == [1, 1, 4, 3]
    expect is_resolved(dana, 1) and is_waiting_since(dana, 4, 3) and is_waiting_since(dana, 3, 4)
    expect ids_in(dana, "/queue") == [4, 3]
  })
}

test "a retry of a resolve doesn't close what has come since" {
  with_server(() => {
    (ann, dana) = finished_problem()
    retrying = dana.with_header("idempotency-key", "k")
    first = resolve(retrying, 1)
    _ = say_next(ann, "still broken")
    _ = mark_read(dana, [4])

    crash_and_restart()
    expect resolve(retrying, 1).body == first.body and is_waiting_since(dana, 1, 4)
  })
}

test "a line that's posted or moved in while an agent resolves is never closed unread" {
  is_moved = each(false, true)
  with_server(() => {
    (ann, dana) = finished_problem()
    (bo, raj) = (sign_up("bo"), new_agent("raj"))
    if is_moved { _ = say_next(bo, "the printer is jammed") }
    replies = simulate(only: [], () => tasks.map_index(2, actor => match actor {
      0 => resolve(dana, 1)
      else => if is_moved { move_line(raj, 4, 1) } else { say(ann, "still broken") }
    }))

    expect replies[0].status() is 200 | 409
    expect is_waiting_since(dana, 1, if replies[0].status() == 200 { 4 } else { 3 })
  })
}

test "whatever fails, all of a conversation's lines are closed or none are" {
  with_server(() => {
    (_, dana) = finished_problem()
    reply = simulate(() => resolve(dana, 1))
    if not is_resolved(dana, 1) {
      expect reply.end is not :status(200) and is_waiting_since(dana, 1, 3)
    }
  })
}

test "splitting off an old line leaves a newer problem where it was" {
  is_by_agent = each(false, true)
  with_server(() => {
    (ann, dana) = newer_problem()
    expect split_off(if is_by_agent { dana } else { ann }, 3).status() == 200
    expect grouping_of(ann) == [1, 1, 3, 2, 2] and ids_in(dana, "/queue") == [3]
    expect is_answered(dana, 2) and field_of(dana, 2, "owner") == `"dana"`
  })
}

test "a guess that's made again sees a line as it was, though it has opened and closed since" {
  with_server(() => {
    (ann, dana) = newer_problem()
    _ = split_off(ann, 3)
    expect say_next(dana, "which badge?").int_at("conversation") == 3
    read_and_resolve(dana, 3)

    crash_and_restart()
    expect move_line(dana, 1, 1).status() == 200 and grouping_of(ann) == [1, 1, 3, 2, 2, 3]

    // Confirming a line has no guess made again, but this does.
    expect split_off(dana, 2).status() == 200 and grouping_of(ann) == [1, 4, 3, 2, 2, 3]
  })
}
