// Taking on a conversation.

import tasks
import server/scenarios
import ./channels { three_waiting, two_exchanges }
import ./shown { field_of, is_waiting_since }
import ./steps {
  clear_owner, crash_and_restart, log_in, mark_read, new_agent, reply_to, resolve, say, sign_up,
  split_off, take_on, with_server,
}

with scenarios

test "an agent takes on a conversation that has no owner, and any agent can clear that" {
  with_server(() => {
    (ann, dana) = three_waiting()
    raj = new_agent("raj")
    for _ in 0..2 { expect take_on(dana, 2).status() == 204 }
    expect take_on(raj, 2).status() == 409
    expect take_on(ann, 2).status() == 403 and clear_owner(ann, 2).status() == 403
    expect take_on(dana, 9).status() == 404 and clear_owner(dana, 9).status() == 404

    crash_and_restart()
    expect field_of(raj, 2, "owner") == `"dana"` and field_of(raj, 1, "owner") == "null"
    for _ in 0..2 { expect clear_owner(raj, 2).status() == 204 }
    expect take_on(raj, 2).status() == 204

    _ = mark_read(raj, [2])
    expect resolve(raj, 2).text_at("owner") == "raj"
    _ = reply_to(ann, 2, "mine too")
    expect is_waiting_since(raj, 2, 7) and field_of(raj, 2, "owner") == `"raj"`
    expect split_off(dana, 7).int_at("conversation") == 4
    expect field_of(raj, 2, "owner") == `"raj"` and field_of(raj, 4, "owner") == "null"
  })
}

test "dismissing or shutting out an agent clears all of their conversations for good" {
  is_shut_out = each(false, true)
  with_server(() => {
    (_, _, dana) = two_exchanges()
    (boss, raj) = (log_in("boss"), new_agent("raj"))
    _ = say(sign_up("cy"), "my badge expired")
    for (agent, id) in [(raj, 1), (raj, 2), (dana, 3)] { _ = take_on(agent, id) }
    expect boss.put("/agents/dana", "").status() == 204
    expect boss.delete("/disabled/dana").status() == 204

    statuses = if is_shut_out {
      (boss.put("/disabled/raj", "").status(), boss.delete("/disabled/raj").status())
    } else {
      (boss.delete("/agents/raj").status(), boss.put("/agents/raj", "").status())
    }

    expect statuses == (204, 204)
    expect [1, 2, 3].map(id => field_of(dana, id, "owner")) == ["null", "null", `"dana"`]
  })
}

test "of two agents who take a conversation at the same time, just one gets it" {
  with_server(() => {
    (_, _, dana) = two_exchanges()
    agents = [dana, new_agent("raj")]
    statuses = simulate(only: [], () => tasks.map_index(2, at => take_on(agents[at], 1).status()))
    expect statuses.sorted() == [204, 409]
    expect field_of(dana, 1, "owner") == if statuses[0] == 204 { `"dana"` } else { `"raj"` }
  })
}

test "an agent who takes a conversation while being dismissed or shut out doesn't keep it" {
  is_shut_out = each(false, true)
  with_server(() => {
    (_, _, dana) = two_exchanges()
    boss = log_in("boss")
    statuses = simulate(only: [], () => tasks.map_index(2, actor => match actor {
      0 => take_on(dana, 1).status()
      _ if is_shut_out => boss.put("/disabled/dana", "").status()
      else => boss.delete("/agents/dana").status()
    }))

    expect statuses[1] == 204 and field_of(boss, 1, "owner") == "null"
  })
}

test "a retry doesn't take or clear a conversation a second time" {
  with_server(() => {
    (_, _, dana) = two_exchanges()
    clearing = dana.with_header("idempotency-key", "a")
    taking = dana.with_header("idempotency-key", "b")
    expect clear_owner(clearing, 1).status() == 204 and take_on(taking, 1).status() == 204
    expect clear_owner(clearing, 1).status() == 204 and field_of(dana, 1, "owner") == `"dana"`
    _ = clear_owner(dana, 1)
    expect take_on(taking, 1).status() == 204 and field_of(dana, 1, "owner") == "null"
  })
}
