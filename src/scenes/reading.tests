// Each member's own views, and what they've read.

import server/scenarios { wait }
import ./channels { two_exchanges }
import ./shown { column, grouping_of, line_numbers, unread_counts, unread_lines }
import ./steps { crash_and_restart, mark_read, move_line, new_agent, say, sign_up, with_server }

with scenarios

test "a line is unread for each member until they mark it, unless they wrote it" {
  with_server(() => {
    (ann, bo, cy) = (sign_up("ann"), sign_up("bo"), sign_up("cy"))
    for client in [ann, ann, bo] { _ = say(client, "hello") }
    for _ in 0..2 { expect mark_read(bo, [2, 2, 3]).status() == 204 }
    expect mark_read(bo, [1, 4]).status() == 400
    expect mark_read(bo, List.filled(1_001, 1)).status() == 400

    crash_and_restart()
    expect (unread_lines(ann), unread_lines(bo), unread_lines(cy)) == ([3], [1], [1, 2, 3])
  })
}

test "each employee sees their own exchange, though nobody replied" {
  with_server(() => {
    (ann, bo, _) = two_exchanges()
    expect line_numbers(ann.get("/me/conversation")) == [1, 3, 5]
    expect line_numbers(bo.get("/me/conversation")) == [2, 4]
    expect line_numbers(sign_up("cy").get("/me/conversation")) == []

    page = bo.get("/conversations/1?after=1&limit=1")
    expect line_numbers(page) == [3] and page.int_at("next") == 3
    expect bo.get("/conversations/3").status() == 404
  })
}

test "an employee's earlier conversations stay in their list" {
  with_server(() => {
    (ann, _, _) = two_exchanges()
    wait(2h)
    _ = say(ann, "Outlook is frozen")
    expect line_numbers(ann.get("/me/conversation")) == [6]
    expect unread_counts(ann.get("/me/conversations")) == [(3, 0), (1, 1)]
    expect ann.get("/me/conversations?limit=1").int_at("next") == 6
    expect unread_counts(ann.get("/me/conversations?before=6")) == [(1, 1)]
    expect unread_counts(ann.get("/me/conversations?before=5")) == []
  })
}

test "each agent has an unread count for each conversation" {
  with_server(() => {
    (ann, _, dana) = two_exchanges()
    expect unread_counts(dana.get("/conversations")) == [(1, 2), (2, 2)]
    _ = mark_read(dana, [2, 4, 5])
    expect unread_counts(dana.get("/conversations")) == [(1, 1), (2, 0)]
    expect unread_counts(new_agent("raj").get("/conversations")) == [(1, 3), (2, 2)]
    expect ann.get("/conversations").status() == 403

    first = dana.get("/conversations?limit=1")
    expect first.int_at("next") == 5 and column(first, "conversations", "line_count") == [3]
    expect column(first, "conversations", "first_line.number") == [1]
    expect column(first, "conversations", "last_line.number") == [5]
    expect unread_counts(dana.get("/conversations?before=5")) == [(2, 0)]
  })
}

test "regrouping keeps read lines read, and unseen lines unread" {
  with_server(() => {
    (ann, bo, dana) = two_exchanges()
    _ = mark_read(dana, [1, 4])
    _ = mark_read(ann, [3])
    expect move_line(dana, 1, 2).status() == 200
    expect grouping_of(bo) == [2, 2, 2, 2, 2]
    expect (unread_lines(dana), unread_lines(ann)) == ([2, 5], [2, 4])
    expect unread_counts(dana.get("/conversations")) == [(2, 2)]
    expect dana.get("/conversations/1").status() == 404
  })
}
