// A conversation's status, the queue and the filters.

import server/scenarios { move_clock }
import ./channels { three_waiting }
import ./shown { grouping_of, ids_in, is_answered, is_waiting_since }
import ./steps { new_agent, reply_to, say_next, sign_up, take_on, with_server }

with scenarios

test "a conversation waits since the earliest line that no agent has written after" {
  with_server(() => {
    (ann, dana) = (sign_up("ann"), new_agent("dana"))
    _ = say_next(ann, "my laptop LT-4471 is dead")
    expect is_waiting_since(dana, 1, 1)
    _ = say_next(dana, "is it plugged in?")
    expect is_answered(dana, 1)
    _ = say_next(ann, "that was it, thanks")
    expect is_waiting_since(dana, 1, 3)

    move_clock(0s - 2h)
    _ = say_next(ann, "no, it's off again")
    expect grouping_of(ann) == [1, 1, 1, 1] and is_waiting_since(dana, 1, 3)

    // A summary has nulls, but the lines in it still leave out what they don't have.
    expect not dana.get("/conversations").contains("reply_to")
  })
}

test "the queue has those who have waited longest first, a page at a time" {
  with_server(() => {
    (ann, dana) = three_waiting()
    expect ids_in(dana, "/queue") == [2, 3, 1] and ann.get("/queue").status() == 403
    expect ids_in(dana, "/queue?limit=2") == [2, 3]
    second = "/queue?limit=2&after={dana.get("/queue?limit=2").int_at("next")}"
    expect ids_in(dana, second) == [1] and not dana.get(second).contains("next")
  })
}

test "filters narrow the agents' lists, combine, and leave the pages full" {
  with_server(() => {
    (_, dana) = three_waiting()
    _ = take_on(dana, 2)
    expect ids_in(dana, "/queue?owner=me") == [2] and ids_in(dana, "/queue?owner=none") == [3, 1]
    expect ids_in(new_agent("raj"), "/queue?owner=me") == []
    expect ids_in(dana, "/queue?owner=none&limit=1") == [3]
    expect not dana.get("/queue?owner=me&limit=1").contains("next")

    _ = reply_to(dana, 3, "see reception")
    expect ids_in(dana, "/conversations?status=answered") == [3]
    expect ids_in(dana, "/conversations?status=waiting&limit=2") == [1, 2]
    expect ids_in(dana, "/conversations?status=waiting&owner=none") == [1]
    expect ids_in(dana, "/conversations?status=answered&owner=me") == []
  })
}

test "a filter with any other value is refused" {
  with_server(() => {
    (ann, dana) = three_waiting()
    for value in ["open", "", "dana", "nobody", "Waiting", "null"] {
      for path in ["/conversations?status=", "/conversations?owner=", "/queue?owner="] {
        expect dana.get("{path}{value}").status() == 400
      }
    }

    expect ids_in(dana, "/conversations?before=") == [1, 3, 2]
    expect ids_in(ann, "/me/conversations?status=open&owner=me") == [1]
  })
}
