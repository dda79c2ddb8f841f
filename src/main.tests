// The tests that cover every route at once. Those about one subject are in scenes/.

import random
import server/access_test { Customer }
import server/request_search
import server/scenarios
import ./model { Model }
import ./scenes/steps {
  clear_owner, log_in, mark_read, move_line, new_agent, reply_to, resolve, say, sign_up, split_off,
  take_on, with_server,
}

with scenarios

// The next two tests find each route by themselves. If they can't make a request work, send that
// route one here.
fn set_up_customer(name: Str) -> Customer {
  (agent, employee) = (new_agent("{name}-agent"), sign_up(name))
  number = say(employee, "{name} can't print").int_at("number")
  _ = reply_to(agent, number, "why?")
  answer = say(employee, "it's jammed")
  _ = mark_read(agent, [number])
  split = split_off(agent, answer.int_at("number"))
  moved = move_line(agent, number, split.int_at("conversation"))
  _ = mark_read(agent, [answer.int_at("number")])
  id = moved.int_at("conversation")
  _ = resolve(agent, id)
  _ = clear_owner(agent, id)
  _ = take_on(agent, id)
  (boss, leaver) = (log_in("boss"), new_agent("{name}-leaver"))
  _ = boss.put("/disabled/{name}-leaver", "")
  _ = sign_up("{name}-spare")
  _ = boss.delete("/disabled/{name}-spare")
  Customer {
    people: [boss, agent, employee],
    refused: [
      (leaver, "/* except /join /login /healthz"),
      (agent, "/agents/*"),
      (agent, "/disabled/*"),
      (employee, "/agents/*"),
      (employee, "/disabled/*"),
      (employee, "GET /conversations"),
      (employee, "GET /queue"),
      (employee, "/conversations/:id/owner"),
      (employee, "POST /lines/:number/move"),
    ],
  }
}

test "everyone shares the channel, but no route lets in a stranger, a leaver or too low a role" {
  set_time_limit(5m)
  access_test.run(with_server, set_up_customer, [:shared("/*")])
}

test "no sequence of requests breaks a rule" (seed: request_search.Seed) {
  request_search.run(with_server, seed, set_up_customer)
}

test "every view agrees with a plain list, through each kind of write and crashes" (seed: u64) {
  set_time_limit(120s)
  with_server(() => {
    var rng = random.new(seed), model = Model()
    for _ in 0..54 {
      model.take_step(edit rng)
      model.expect_views(edit rng)
    }
  })
}
