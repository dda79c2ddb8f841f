import server/access_test { Customer }
import server/request_search
import server/scenarios { anonymous, kill, start }
import ./scenes { log_in, say, sign_up }

with scenarios

fn with_server(scene: fn()) { scenarios.run(main, scene) }

test "lines are numbered in order, once for each idempotency key, across a crash" {
  with_server(() => {
    ann = sign_up("ann")
    for _ in 0..2 {
      expect say(ann.with_header("idempotency-key", "k"), "a").int_at("number") == 1
    }

    kill()
    start([])
    second = say(ann, "b")
    expect second.status() == 201 and second.int_at("number") == 2
    expect second.text_at("author") == "ann" and second.text_at("text") == "b"
  })
}

test "a line is refused if it's blank, too long or from a stranger" {
  with_server(() => {
    ann = sign_up("ann")
    for text in ["", " \n\u{a0}", "a".repeat(4_001)] { expect say(ann, text).status() == 400 }
    expect say(anonymous(), "a").status() == 401
    expect say(ann, "a".repeat(4_000)).int_at("number") == 1
  })
}

fn set_up_customer(name: Str) -> Customer { Customer { people: [sign_up(name), log_in(name)] } }

test "no sequence of requests breaks a rule" (seed: request_search.Seed) {
  request_search.run(with_server, seed, set_up_customer)
}
