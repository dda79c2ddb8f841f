// An agent's moves and splits.

import tasks
import server/scenarios { becomes_true, kill, move_clock, start }
import ./channels { two_exchanges }
import ./shown { column, grouping_of, placed_by, unread_counts, unread_lines }
import ./steps { mark_read, move_line, new_agent, reply_to, say, sign_up, split_off, with_server }

with scenarios

test "an agent moves a line or splits it off, and its unread count goes with it" {
  with_server(() => {
    (ann, _, dana) = two_exchanges()
    _ = mark_read(dana, [1, 2, 4])
    moved = move_line(dana, 5, 2)
    expect moved.int_at("conversation") == 2 and moved.text_at("placed_by") == "agent"
    expect unread_counts(dana.get("/conversations")) == [(2, 1), (1, 0)]

    _ = mark_read(dana, [5])
    expect split_off(dana, 5).int_at("conversation") == 3
    expect unread_counts(dana.get("/conversations")) == [(3, 0), (2, 0), (1, 0)]
    expect grouping_of(ann) == [1, 2, 1, 2, 3]
  })
}

test "splitting off a first line leaves the next one behind, with the conversation's id" {
  with_server(() => {
    (ann, dana) = (sign_up("ann"), new_agent("dana"))
    for text in ["my laptop is dead", "also the printer is jammed"] { _ = say(ann, text) }
    expect split_off(dana, 1).status() == 200
    expect grouping_of(ann) == [2, 1] and placed_by(ann) == ["agent", "agent"]
  })
}

test "a first line that's split off takes its replies along, and later lines are guessed again" {
  with_server(() => {
    (ann, dana) = (sign_up("ann"), new_agent("dana"))
    _ = say(ann, "my laptop is dead")
    _ = reply_to(dana, 1, "is it plugged in?")
    _ = say(ann, "also the printer is jammed")
    _ = say(dana, "which printer?")
    expect grouping_of(ann) == [1, 1, 1, 1]

    expect split_off(dana, 1).status() == 200
    expect grouping_of(ann) == [2, 2, 1, 1]
    expect placed_by(ann) == ["agent", "reply", "agent", "guess"]
  })
}

test "moving a first line leaves nothing fixed behind" {
  with_server(() => {
    (ann, bo, dana) = (sign_up("ann"), sign_up("bo"), new_agent("dana"))
    _ = say(bo, "vpn is down")
    for text in ["same here", "since nine"] { _ = say(ann, text) }
    expect grouping_of(ann) == [1, 2, 2]

    expect move_line(dana, 2, 1).status() == 200
    expect grouping_of(ann) == [1, 1, 1] and placed_by(ann) == ["agent", "agent", "guess"]
    expect ann.get("/conversations/2").status() == 404
  })
}

test "a move needs an agent, a line and a conversation" {
  with_server(() => {
    (ann, _, dana) = two_exchanges()
    expect move_line(ann, 5, 2).status() == 403 and split_off(ann, 4).status() == 403
    expect move_line(dana, 6, 2).status() == 404
    expect move_line(dana, 5, 3).status() == 409
    expect grouping_of(ann) == [1, 2, 1, 2, 1]
  })
}

test "a long regrouping finishes in the background, after a crash and a change of the clock" {
  set_time_limit(120s)
  with_server(() => {
    (ann, dana) = (sign_up("ann"), new_agent("dana"))
    for _ in 0..400 { _ = say(ann, "hello") }
    expect split_off(dana, 2).status() == 202

    kill()
    move_clock(each(0s, 0s - 2h))
    start([])
    expect becomes_true(
      1m,
      () => column(dana.get("/conversations"), "conversations", "line_count") == [399, 1],
    )
  })
}

test "moves, a reply and reading at the same time end the same way in any order" {
  with_server(() => {
    (ann, _, dana) = two_exchanges()
    raj = new_agent("raj")
    statuses = simulate(only: [], () => tasks.map_index(4, actor => match actor {
      0 => move_line(dana, 3, 2).status()
      1 => move_line(raj, 5, 1).status()
      2 => reply_to(ann, 3, "it is").status()
      else => mark_read(raj, [3, 5]).status()
    }))

    expect statuses == [200, 200, 201, 204]
    expect grouping_of(ann) == [1, 2, 2, 2, 1, 2]
    expect unread_lines(raj) == [1, 2, 4, 6]
  })
}

test "whatever fails, a correction is saved with its regrouping or not at all" {
  with_server(() => {
    (_, _, dana) = two_exchanges()
    _ = mark_read(dana, [1, 4])
    reply = simulate(() => move_line(dana, 1, 2))
    saved = grouping_of(dana)
    expect saved == [2, 2, 2, 2, 2] or (saved == [1, 2, 1, 2, 1] and reply.end is not :status(200))
    expect unread_lines(dana) == [2, 5]
  })
}
