// Resolves one conversation of 100,000 lines, and checks that it then doesn't slow the queue.
// Posting them takes about a minute, so the gate leaves this out. README.md says how to run it.

import exec
import tasks
import web
import ../test/served { Draft, ids_in, post, read_through, signed_in, start }

// The best of a few tries, so that a busy machine doesn't decide it.
fn time_queue(agent: web.Client, expected: [Int]) -> Duration {
  var best = 1h
  for _ in 0..20 {
    began = Clock.monotonic()
    if ids_in(agent, "/queue") != expected { panic("the queue isn't as expected") }
    best = min(best, Clock.monotonic() - began)
  }

  best
}

fn main() {
  var server = start()
  boss = signed_in("/login", "boss")
  post(signed_in("/join", "ann"), Draft { text: "the printer is jammed" })
  without = time_queue(boss, [1])

  for member in 0..20 {
    api = signed_in("/join", "member{member}")
    _ = tasks.map_index(5_000, max_tasks: 32, _ => post(api, Draft { text: "LT-4471 is dead" }))
  }

  read_through(boss, 100_001)
  _ = boss.post("/conversations/2/resolve", :json("\{}"))
  among = time_queue(boss, [1])
  _ = exec.stop(server, :term, 10s)
  Console.print("the queue took {without} at first, and {among} among the resolved lines")
  if among > without + 5ms { panic("the resolved lines slow the queue") }
}
