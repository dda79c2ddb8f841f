import random
import tasks
import unicode
import server/access_test { Customer }
import server/request_search
import ./chance { pick }
import server/scenarios {
  Reply, TestClient, anonymous, as_user, becomes_true, kill, move_clock, start, wait,
}
import ./model { Model }
import ./scenes {
  clear_owner, column, crash_and_restart, reply_to, grouping_of, move_line, line_numbers, log_in,
  mark_read, new_agent, resolve, say, sign_up, split_off, take_on, try_log_in, unread_lines,
}

with scenarios

fn with_server(scene: fn()) { scenarios.run(main, settings: scenes.settings, scene) }

test "lines are numbered in order, once for each idempotency key, across a crash" {
  with_server(() => {
    ann = sign_up("ann")
    for _ in 0..2 {
      expect say(ann.with_header("idempotency-key", "k"), "a").int_at("number") == 1
    }

    crash_and_restart()
    second = say(ann, "b")
    expect second.status() == 201 and second.int_at("number") == 2
    expect second.text_at("author") == "ann" and second.text_at("text") == "b"
  })
}

test "a line is refused if it's blank, too long or from a stranger" {
  with_server(() => {
    ann = sign_up("ann")
    for text in ["", " \n\u{a0}", "a".repeat(4_001)] { expect say(ann, text).status() == 400 }
    expect say(anonymous(), "a").status() == 401
    expect say(ann, "a".repeat(4_000)).int_at("number") == 1
  })
}

test "the channel is listed in order, a page at a time" {
  with_server(() => {
    (ann, bo) = (sign_up("ann"), sign_up("bo"))
    expect bo.get("/lines").body == `{"lines":[]}`
    for text in ["a", "b", "c", "d"] { _ = say(ann, text) }

    first = bo.get("/lines?limit=2")
    expect line_numbers(first) == [1, 2] and first.int_at("next") == 2
    last = bo.get("/lines?limit=2&after=2")
    expect line_numbers(last) == [3, 4] and not last.contains("next")
    expect last.text_at("lines.1.text") == "d"
    expect bo.get("/lines?limit=201").status() == 400
  })
}

test "a posted line says which conversation it went to, and why" {
  with_server(() => {
    (ann, bo, dana) = (sign_up("ann"), sign_up("bo"), new_agent("dana"))
    expect say(ann, "LT-4471 won't boot").int_at("conversation") == 1
    expect say(bo, "the printer is jammed").int_at("conversation") == 2

    guessed = say(dana, "Ann, is lt4471 plugged in?")
    expect guessed.int_at("conversation") == 1 and guessed.text_at("placed_by") == "guess"
    expect guessed.json_at("signals") == `["names_employee","asset","unanswered","timing"]`

    reply = reply_to(ann, 2, "yes")
    expect reply.int_at("conversation") == 2 and reply.text_at("placed_by") == "reply"
    expect reply_to(ann, 5, "yes").status() == 400
  })
}

// Kim Park has written line 1 and Bo line 2, but Kim Lee hasn't spoken.
fn two_kims() -> (TestClient, TestClient, TestClient) {
  (kim_lee, bo, dana) = (sign_up("Kim Lee"), sign_up("bo"), new_agent("dana"))
  _ = say(sign_up("Kim Park"), "my mouse is broken")
  _ = say(bo, "I need the finance drive")
  (kim_lee, bo, dana)
}

test "an @ and a whole name call in a member who hasn't spoken" {
  name = each("Kim Lee", "kim lee")
  with_server(() => {
    (kim_lee, bo, dana) = two_kims()
    _ = say(dana, "@{name} can you approve the finance drive?")
    _ = say(kim_lee, "approved")
    expect grouping_of(bo) == [1, 2, 2, 2]
    expect line_numbers(bo.get("/me/conversation")) == [2, 3, 4]
  })
}

test "a first name, or a name with no @, finds only a recent speaker" {
  name = each("@Kim", "Kim Lee")
  with_server(() => {
    (_, bo, dana) = two_kims()
    asked = say(dana, "{name} is it plugged in?")
    expect grouping_of(bo) == [1, 2, 1] and asked.contains("names_employee")
  })
}

test "an @ passes over a member who is shut out, until they're let back" {
  is_let_back = each(false, true)
  with_server(() => {
    (boss, ann, cy, _) = (log_in("boss"), sign_up("ann"), sign_up("cy"), sign_up("cy can"))
    expect boss.put("/disabled/cy%20can", "").status() == 204
    if is_let_back { expect boss.delete("/disabled/cy%20can").status() == 204 }
    for text in ["my laptop is dead", "@cy can you look?"] { _ = say(ann, text) }
    _ = say(cy, "yes")
    expect grouping_of(ann) == [1, 1, if is_let_back { 2 } else { 1 }]
  })
}

// Names that overlap, in the shapes that sign-up allows.
fn random_names(edit rng: random.Rng) -> List<Text> {
  firsts: [Str] = ["Kim", "Zoë", "Will", "K.", "(IT)", "@Kim", "🙂"]
  rests: [Str] = [
    "", " Lee", ".Lee", ", Lee", " Leeds", " Lee-Wu", " Lee Jones", " O'Neil", " (HR)",
    "@example.com", " de la Cruz", " de la Cruz Díaz",
  ]
  first = pick(edit rng, firsts)
  Set.of(List.filled_by(5, _ => first + pick(edit rng, rests))).keys()
}

test "an @ and a whole name call in just that member, whoever has spoken" (seed: u64) {
  set_time_limit(120s)
  with_server(() => {
    var rng = random.new(seed)
    names = random_names(edit rng)
    (people, bo) = (names.map(name => sign_up(name)), sign_up("bo"))
    _ = say(bo, "I need the finance drive")
    for person in people {
      if rng.below(2) == 0 { _ = say(person, "hello") }
    }

    called = pick(edit rng, names)
    cases = [called, unicode.lower(called), unicode.upper(called)]
    endings: [Str] = ["", " please", ", please", ".", "...please", "'s turn", ")"]
    text = "ok @{pick(edit rng, cases)}{pick(edit rng, endings)}"
    _ = reply_to(bo, 1, text)

    // By now, only the mention can lead anyone to Bo's conversation.
    wait(2h)
    for at, person in people {
      expect (say(person, "done").int_at("conversation") == 1) == (names[at] == called)
    }
  })
}

test "a line is unread for each member until they mark it, unless they wrote it" {
  with_server(() => {
    (ann, bo, cy) = (sign_up("ann"), sign_up("bo"), sign_up("cy"))
    for client in [ann, ann, bo] { _ = say(client, "hello") }
    for _ in 0..2 { expect mark_read(bo, [2, 2, 3]).status() == 204 }
    expect mark_read(bo, [1, 4]).status() == 400
    expect mark_read(bo, List.filled(1_001, 1)).status() == 400

    crash_and_restart()
    expect (unread_lines(ann), unread_lines(bo), unread_lines(cy)) == ([3], [1], [1, 2, 3])
  })
}

// Ann's conversation is number 1, with lines 1, 3 and 5. Bo's is number 2, with lines 2 and 4.
fn two_exchanges() -> (TestClient, TestClient, TestClient) {
  (ann, bo, dana) = (sign_up("ann"), sign_up("bo"), new_agent("dana"))
  _ = say(ann, "my laptop LT-4471 won't boot")
  _ = say(bo, "the printer is jammed")
  _ = say(dana, "is LT-4471 plugged in?")
  _ = say(bo, "it's beeping too")
  _ = say(ann, "yes")
  (ann, bo, dana)
}

test "each employee sees their own exchange, though nobody replied" {
  with_server(() => {
    (ann, bo, _) = two_exchanges()
    expect line_numbers(ann.get("/me/conversation")) == [1, 3, 5]
    expect line_numbers(bo.get("/me/conversation")) == [2, 4]
    expect line_numbers(sign_up("cy").get("/me/conversation")) == []

    page = bo.get("/conversations/1?after=1&limit=1")
    expect line_numbers(page) == [3] and page.int_at("next") == 3
    expect bo.get("/conversations/3").status() == 404
  })
}

// Each listed conversation's id and unread count.
fn unread_counts(page: Reply) -> List<(Int, Int)> {
  (ids, counts) = (column(page, "conversations", "id"), column(page, "conversations", "unread"))
  List.filled_by(ids.size, at => (ids[at], counts[at]))
}

test "an employee's earlier conversations stay in their list" {
  with_server(() => {
    (ann, _, _) = two_exchanges()
    wait(2h)
    _ = say(ann, "Outlook is frozen")
    expect line_numbers(ann.get("/me/conversation")) == [6]
    expect unread_counts(ann.get("/me/conversations")) == [(3, 0), (1, 1)]
    expect ann.get("/me/conversations?limit=1").int_at("next") == 6
    expect unread_counts(ann.get("/me/conversations?before=6")) == [(1, 1)]
    expect unread_counts(ann.get("/me/conversations?before=5")) == []
  })
}

test "each agent has an unread count for each conversation" {
  with_server(() => {
    (ann, _, dana) = two_exchanges()
    expect unread_counts(dana.get("/conversations")) == [(1, 2), (2, 2)]
    _ = mark_read(dana, [2, 4, 5])
    expect unread_counts(dana.get("/conversations")) == [(1, 1), (2, 0)]
    expect unread_counts(new_agent("raj").get("/conversations")) == [(1, 3), (2, 2)]
    expect ann.get("/conversations").status() == 403

    first = dana.get("/conversations?limit=1")
    expect first.int_at("next") == 5 and column(first, "conversations", "line_count") == [3]
    expect column(first, "conversations", "first_line.number") == [1]
    expect column(first, "conversations", "last_line.number") == [5]
    expect unread_counts(dana.get("/conversations?before=5")) == [(2, 0)]
  })
}

// One field of a conversation's summary, as JSON.
fn field_of(agent: TestClient, id: Int, name: Str) -> Text {
  page = agent.get("/conversations")
  at = column(page, "conversations", "id").find(id) else panic("the conversation isn't listed")
  page.json_at("conversations.{at}.{name}")
}

fn is_waiting_since(agent: TestClient, id: Int, number: Int) -> Bool {
  field_of(agent, id, "status") == `"waiting"`
    and field_of(agent, id, "waiting_since") == agent.get("/lines").json_at("lines.{number - 1}.at")
}

fn is_answered(agent: TestClient, id: Int) -> Bool {
  field_of(agent, id, "status") == `"answered"` and field_of(agent, id, "waiting_since") == "null"
}

// Posts a line a second after the last, so that their times can be told apart.
fn say_next(client: TestClient, text: Str) -> Reply {
  wait(1s)
  say(client, text)
}

test "a conversation waits since the earliest line that no agent has written after" {
  with_server(() => {
    (ann, dana) = (sign_up("ann"), new_agent("dana"))
    _ = say_next(ann, "my laptop LT-4471 is dead")
    expect is_waiting_since(dana, 1, 1)
    _ = say_next(dana, "is it plugged in?")
    expect is_answered(dana, 1)
    _ = say_next(ann, "that was it, thanks")
    expect is_waiting_since(dana, 1, 3)

    move_clock(0s - 2h)
    _ = say_next(ann, "no, it's off again")
    expect grouping_of(ann) == [1, 1, 1, 1] and is_waiting_since(dana, 1, 3)

    // A summary has nulls, but the lines in it still leave out what they don't have.
    expect not dana.get("/conversations").contains("reply_to")
  })
}

test "an agent moves a line or splits it off, and its unread count goes with it" {
  with_server(() => {
    (ann, _, dana) = two_exchanges()
    _ = mark_read(dana, [1, 2, 4])
    moved = move_line(dana, 5, 2)
    expect moved.int_at("conversation") == 2 and moved.text_at("placed_by") == "agent"
    expect unread_counts(dana.get("/conversations")) == [(2, 1), (1, 0)]

    _ = mark_read(dana, [5])
    expect split_off(dana, 5).int_at("conversation") == 3
    expect unread_counts(dana.get("/conversations")) == [(3, 0), (2, 0), (1, 0)]
    expect grouping_of(ann) == [1, 2, 1, 2, 3]
  })
}

fn placed_by(client: TestClient) -> List<Text> {
  page = client.get("/lines")
  line_numbers(page).map(number => page.text_at("lines.{number - 1}.placed_by"))
}

test "splitting off a first line leaves the next one behind, with the conversation's id" {
  with_server(() => {
    (ann, dana) = (sign_up("ann"), new_agent("dana"))
    for text in ["my laptop is dead", "also the printer is jammed"] { _ = say(ann, text) }
    expect split_off(dana, 1).status() == 200
    expect grouping_of(ann) == [2, 1] and placed_by(ann) == ["agent", "agent"]
  })
}

test "a first line that's split off takes its replies along, and later lines are guessed again" {
  with_server(() => {
    (ann, dana) = (sign_up("ann"), new_agent("dana"))
    _ = say(ann, "my laptop is dead")
    _ = reply_to(dana, 1, "is it plugged in?")
    _ = say(ann, "also the printer is jammed")
    _ = say(dana, "which printer?")
    expect grouping_of(ann) == [1, 1, 1, 1]

    expect split_off(dana, 1).status() == 200
    expect grouping_of(ann) == [2, 2, 1, 1]
    expect placed_by(ann) == ["agent", "reply", "agent", "guess"]
  })
}

test "moving a first line leaves nothing fixed behind" {
  with_server(() => {
    (ann, bo, dana) = (sign_up("ann"), sign_up("bo"), new_agent("dana"))
    _ = say(bo, "vpn is down")
    for text in ["same here", "since nine"] { _ = say(ann, text) }
    expect grouping_of(ann) == [1, 2, 2]

    expect move_line(dana, 2, 1).status() == 200
    expect grouping_of(ann) == [1, 1, 1] and placed_by(ann) == ["agent", "agent", "guess"]
    expect ann.get("/conversations/2").status() == 404
  })
}

test "a move needs an agent, a line and a conversation" {
  with_server(() => {
    (ann, _, dana) = two_exchanges()
    expect move_line(ann, 5, 2).status() == 403 and split_off(ann, 4).status() == 403
    expect move_line(dana, 6, 2).status() == 404
    expect move_line(dana, 5, 3).status() == 409
    expect grouping_of(ann) == [1, 2, 1, 2, 1]
  })
}

test "regrouping keeps read lines read, and unseen lines unread" {
  with_server(() => {
    (ann, bo, dana) = two_exchanges()
    _ = mark_read(dana, [1, 4])
    _ = mark_read(ann, [3])
    expect move_line(dana, 1, 2).status() == 200
    expect grouping_of(bo) == [2, 2, 2, 2, 2]
    expect (unread_lines(dana), unread_lines(ann)) == ([2, 5], [2, 4])
    expect unread_counts(dana.get("/conversations")) == [(2, 2)]
    expect dana.get("/conversations/1").status() == 404
  })
}

test "every view agrees with a plain list, through each kind of write and crashes" (seed: u64) {
  set_time_limit(120s)
  with_server(() => {
    var rng = random.new(seed), model = Model()
    for _ in 0..54 {
      model.take_step(edit rng)
      model.expect_views(edit rng)
    }
  })
}

test "a long regrouping finishes in the background, after a crash and a change of the clock" {
  set_time_limit(120s)
  with_server(() => {
    (ann, dana) = (sign_up("ann"), new_agent("dana"))
    for _ in 0..400 { _ = say(ann, "hello") }
    expect split_off(dana, 2).status() == 202

    kill()
    move_clock(each(0s, 0s - 2h))
    start([])
    expect becomes_true(
      1m,
      () => column(dana.get("/conversations"), "conversations", "line_count") == [399, 1],
    )
  })
}

test "moves, a reply and reading at the same time end the same way in any order" {
  with_server(() => {
    (ann, _, dana) = two_exchanges()
    raj = new_agent("raj")
    statuses = simulate(only: [], () => tasks.map_index(4, actor => match actor {
      0 => move_line(dana, 3, 2).status()
      1 => move_line(raj, 5, 1).status()
      2 => reply_to(ann, 3, "it is").status()
      else => mark_read(raj, [3, 5]).status()
    }))

    expect statuses == [200, 200, 201, 204]
    expect grouping_of(ann) == [1, 2, 2, 2, 1, 2]
    expect unread_lines(raj) == [1, 2, 4, 6]
  })
}

test "whatever fails, a correction is saved with its regrouping or not at all" {
  with_server(() => {
    (_, _, dana) = two_exchanges()
    _ = mark_read(dana, [1, 4])
    reply = simulate(() => move_line(dana, 1, 2))
    saved = grouping_of(dana)
    expect saved == [2, 2, 2, 2, 2] or (saved == [1, 2, 1, 2, 1] and reply.end is not :status(200))
    expect unread_lines(dana) == [2, 5]
  })
}

fn say_once(client: TestClient, key: Int) -> Reply {
  say(client.with_header("idempotency-key", "key-{key}"), "line {key}")
}

test "whatever fails, an acknowledged line keeps its place and a retry doesn't post it twice" {
  with_server(() => {
    ann = sign_up("ann")
    replies = simulate(() => tasks.map_index(3, key => say_once(ann, key)))
    for key in 0..3 { expect say_once(ann, key).status() == 201 }

    saved = ann.get("/lines")
    expect line_numbers(saved) == [1, 2, 3]
    for key, reply in replies {
      if reply.end is :status(201) {
        expect saved.text_at("lines.{reply.int_at("number") - 1}.text") == "line {key}"
      }
    }
  })
}

test "only an admin appoints and dismisses agents" {
  with_server(() => {
    (boss, dana, ann) = (log_in("boss"), new_agent("dana"), sign_up("ann"))
    for client in [dana, ann] { expect client.put("/agents/ann", "").status() == 403 }
    expect boss.put("/agents/nobody", "").status() == 404
    expect boss.delete("/agents/boss").status() == 403

    expect say(dana, "a").json_at("is_from_agent") == "true"
    expect boss.delete("/agents/dana").status() == 204
    expect say(dana, "b").json_at("is_from_agent") == "false"
  })
}

test "a member with an @ inside their name can be appointed and dismissed" {
  with_server(() => {
    (boss, eve) = (log_in("boss"), sign_up("eve@it"))
    expect boss.put("/agents/eve@it", "").status() == 204
    expect eve.get("/conversations").status() == 200
    expect boss.delete("/agents/eve@it").status() == 204
    expect eve.get("/conversations").status() == 403
  })
}

fn is_signed_out(client: TestClient) -> Bool {
  client.get("/lines").status() == 401 and say(client, "hello?").status() == 401
}

test "a member who is shut out stays out across a restart, until the admin lets them back" {
  with_server(() => {
    (boss, dana) = (log_in("boss"), new_agent("dana"))
    sessions = [sign_up("ann"), log_in("ann")]
    _ = say(sessions[0], "my laptop is dead")
    _ = say(dana, "is it plugged in?")
    _ = mark_read(sessions[1], [2])
    lines = dana.get("/lines").body

    expect dana.put("/disabled/ann", "").status() == 403
    for _ in 0..2 { expect boss.put("/disabled/ann", "").status() == 204 }
    expect sessions.all(is_signed_out) and try_log_in("ann").status() == 403

    crash_and_restart()
    expect dana.delete("/disabled/ann").status() == 403
    expect sessions.all(is_signed_out) and try_log_in("ann").status() == 403
    expect anonymous().post("/login", "name=ann&password=a+wrong+one", :form).status() == 401
    expect anonymous().post("/join", scenes.credentials("Ann")).status() == 409
    expect dana.get("/lines").body == lines

    expect boss.delete("/disabled/ann").status() == 204
    expect sessions.all(is_signed_out)
    ann = log_in("ann")
    expect boss.delete("/disabled/ann").status() == 204
    expect unread_lines(ann) == []
  })
}

test "the admin can't shut out or let back themselves, or someone who hasn't joined" {
  with_server(() => {
    boss = log_in("boss")
    for (path, status) in [
      ("/disabled/nobody", 404),
      ("/disabled/boss", 403),
      ("/disabled/BOSS", 403),
    ] {
      expect boss.put(path, "").status() == status and boss.delete(path).status() == status
    }
  })
}

fn two_admins() -> (TestClient, TestClient) {
  start(["ADMIN_NAME=chief"])
  (log_in("boss"), log_in("chief"))
}

test "an admin can shut out another and let them back, but can't dismiss them" {
  with_server(() => {
    (boss, chief) = two_admins()
    expect chief.delete("/agents/boss").status() == 403
    expect chief.put("/disabled/chief", "").status() == 403
    for _ in 0..2 { expect chief.put("/disabled/boss", "").status() == 204 }

    start(["ADMIN_NAME=boss"])
    expect is_signed_out(boss) and try_log_in("boss").status() == 403
    expect chief.delete("/disabled/boss").status() == 204
    expect log_in("boss").put("/disabled/chief", "").status() == 204
  })
}

test "if two admins shut each other out at the same time, one of them is left" {
  with_server(() => {
    (boss, chief) = two_admins()
    statuses = simulate(only: [], () => tasks.map_index(2, actor => match actor {
      0 => boss.put("/disabled/chief", "").status()
      else => chief.put("/disabled/boss", "").status()
    }))

    expect statuses.sorted() == [204, 401]
    expect (is_signed_out(boss), is_signed_out(chief)) == (statuses[1] == 204, statuses[0] == 204)
  })
}

test "no choice of name keeps a member from being shut out, or let back" {
  name = each("Kim Lee", "dana@it", "d\u{430}na", "why? #1 100%")
  with_server(() => {
    (boss, member, path) = (log_in("boss"), sign_up(name), "/disabled/{name.percent_encode()}")
    expect boss.put(path, "").status() == 204 and is_signed_out(member)
    expect boss.delete(path).status() == 204 and try_log_in(name).status() == 200
  })
}

test "neither a retry nor a new role lets in someone who is shut out" {
  with_server(() => {
    (boss, credentials) = (log_in("boss"), scenes.credentials("ann"))
    joining = anonymous().with_header("idempotency-key", "6f1c2a9e-7b44-4d0a-9c31-5e8f0b2d7a61")
    ann = as_user("ann").with_login(joining.post("/join", credentials))
    expect say_once(ann, 1).status() == 201

    expect boss.put("/disabled/ann", "").status() == 204
    expect boss.put("/agents/ann", "").status() == 204
    expect say_once(ann, 1).status() == 401 and try_log_in("ann").status() == 403
    expect joining.post("/join", credentials).status() == 409
  })
}

test "a login or a post that overlaps the shutting out doesn't outlast it" {
  with_server(() => {
    (boss, ann) = (log_in("boss"), sign_up("ann"))
    replies = simulate(only: [], () => tasks.map_index(3, actor => match actor {
      0 => try_log_in("ann")
      1 => say(ann, "hello")
      else => {
        expect boss.put("/disabled/ann", "").status() == 204
        boss.get("/lines")
      }
    }))

    (login, posted, lines_once_out) = (replies[0], replies[1], replies[2])
    expect login.status() == 403 or is_signed_out(as_user("ann").with_login(login))
    expect is_signed_out(ann) and boss.get("/lines").body == lines_once_out.body
    expect line_numbers(lines_once_out).has(1) == (posted.status() == 201)
  })
}

test "whatever fails, a member is shut out wholly or not at all" {
  with_server(() => {
    (boss, ann) = (log_in("boss"), sign_up("ann"))
    reply = simulate(() => boss.put("/disabled/ann", ""))
    access = (ann.get("/lines").status(), try_log_in("ann").status())
    expect access == (401, 403) or (access == (200, 200) and reply.end is not :status(204))
  })
}

fn ids_in(client: TestClient, path: Str) -> List<Int> {
  column(client.get(path), "conversations", "id")
}

fn is_resolved(agent: TestClient, id: Int) -> Bool {
  field_of(agent, id, "status") == `"resolved"` and field_of(agent, id, "waiting_since") == "null"
}

// Posts lines by Ann and Dana, which are all guessed to be in conversation 1.
fn exchange(lines: [(Str, Str)]) -> (TestClient, TestClient) {
  (ann, dana) = (sign_up("ann"), new_agent("dana"))
  for (name, text) in lines {
    reply = say_next(if name == "ann" { ann } else { dana }, text)
    expect outcome(reply) == (201, 1, "guess")
  }

  (ann, dana)
}

// Dana has read all three lines.
fn finished_problem() -> (TestClient, TestClient) {
  (ann, dana) = exchange([
    ("ann", "my laptop LT-4471 is dead"),
    ("dana", "is it plugged in?"),
    ("ann", "that was it, thanks"),
  ])
  expect resolve(dana, 1).status() == 409
  _ = mark_read(dana, [1, 3])
  (ann, dana)
}

fn resolved_problem() -> (TestClient, TestClient) {
  (ann, dana) = finished_problem()
  expect resolve(dana, 1).status() == 200
  (ann, dana)
}

test "an agent who has read a conversation resolves it, which changes nothing else" {
  with_server(() => {
    (_, dana) = finished_problem()
    raj = new_agent("raj")
    for _ in 0..2 {
      reply = resolve(dana, 1)
      expect reply.status() == 200 and reply.text_at("status") == "resolved"
      expect reply.body == dana.get("/conversations").json_at("conversations.0")
    }

    for _ in 0..2 {
      expect is_resolved(dana, 1) and unread_counts(raj.get("/conversations")) == [(1, 3)]
      expect placed_by(raj) == ["guess", "guess", "guess"] and resolve(raj, 1).status() == 409
      expect raj.get("/queue").body == `{"conversations":[]}`
      crash_and_restart()
    }
  })
}

test "an employee's next problem stays out of their resolved conversation" {
  with_server(() => {
    (ann, dana) = resolved_problem()
    _ = say_next(ann, "the printer is jammed")
    _ = say_next(dana, "@ann which tray?")
    expect grouping_of(ann) == [1, 1, 1, 2, 2] and is_answered(dana, 2) and is_resolved(dana, 1)
    expect line_numbers(ann.get("/me/conversation")) == [4, 5]
    expect ids_in(dana, "/conversations?status=resolved") == [1]
  })
}

test "a bare line, an asset number or a reply reopens a resolved conversation" {
  way = each(0..3)
  with_server(() => {
    (ann, dana) = resolved_problem()
    bo = sign_up("bo")
    wait(1s)
    _ = match way {
      0 => say(ann, "still broken")
      1 => say(bo, "lt4471 won't start")
      else => reply_to(ann, 1, "the printer is jammed")
    }

    expect grouping_of(ann) == [1, 1, 1, 1] and is_waiting_since(dana, 1, 4)
  })
}

test "an agent's line reopens a resolved conversation if it mentions the employee" {
  with_server(() => {
    (ann, dana) = resolved_problem()
    _ = say_next(dana, "@ann keep the charger")
    expect grouping_of(ann) == [1, 1, 1, 1] and is_answered(dana, 1)
  })
}

test "an agent's other lines leave a resolved conversation alone" {
  with_server(() => {
    (ann, dana) = resolved_problem()
    _ = say_next(dana, "which model?")
    expect grouping_of(ann) == [1, 1, 1, 2] and is_resolved(dana, 1)
  })
}

test "the only employee who wrote in a conversation may resolve it" {
  with_server(() => {
    (ann, bo, dana) = (sign_up("ann"), sign_up("bo"), new_agent("dana"))
    _ = say(bo, "vpn is down")
    for text in ["my laptop is dead", "the screen is black"] { _ = say(ann, text) }
    expect resolve(bo, 9).status() == 404 and resolve(bo, 2).status() == 403
    expect resolve(ann, 2).status() == 200

    expect split_off(dana, 1).status() == 200
    expect grouping_of(ann) == [3, 2, 2] and is_resolved(dana, 2)

    _ = reply_to(bo, 2, "mine too")
    expect resolve(ann, 2).status() == 403
    _ = mark_read(ann, [4])
    expect resolve(ann, 2).status() == 403 and is_waiting_since(dana, 2, 4)
  })
}

test "a line that was written as an agent gives its author no right to resolve, once dismissed" {
  with_server(() => {
    (ann, dana) = (sign_up("ann"), new_agent("dana"))
    _ = say(dana, "the lift is stuck")
    _ = log_in("boss").delete("/agents/dana")
    expect resolve(dana, 1).status() == 403

    _ = reply_to(ann, 1, "thanks")
    expect resolve(ann, 1).status() == 409
    _ = mark_read(ann, [1])
    expect resolve(ann, 1).status() == 200
  })
}

test "only the line that's moved or split into another conversation is open again" {
  with_server(() => {
    (_, dana) = resolved_problem()
    bo = sign_up("bo")
    expect move_line(dana, 3, 1).status() == 200 and is_resolved(dana, 1)
    expect say_next(bo, "the printer is jammed").int_at("conversation") == 2
    expect move_line(dana, 4, 1).status() == 200 and is_waiting_since(dana, 1, 4)
    expect split_off(dana, 4).status() == 200 and is_resolved(dana, 1)

    expect split_off(dana, 3).status() == 200 and grouping_of(bo) == [1, 1, 4, 3]
    expect is_resolved(dana, 1) and is_waiting_since(dana, 4, 3) and is_waiting_since(dana, 3, 4)
    expect ids_in(dana, "/queue") == [4, 3]
  })
}

test "a retry of a resolve doesn't close what has come since" {
  with_server(() => {
    (ann, dana) = finished_problem()
    retrying = dana.with_header("idempotency-key", "k")
    first = resolve(retrying, 1)
    _ = say_next(ann, "still broken")
    _ = mark_read(dana, [4])

    crash_and_restart()
    expect resolve(retrying, 1).body == first.body and is_waiting_since(dana, 1, 4)
  })
}

test "a line that's posted or moved in while an agent resolves is never closed unread" {
  is_moved = each(false, true)
  with_server(() => {
    (ann, dana) = finished_problem()
    (bo, raj) = (sign_up("bo"), new_agent("raj"))
    if is_moved { _ = say_next(bo, "the printer is jammed") }
    replies = simulate(only: [], () => tasks.map_index(2, actor => match actor {
      0 => resolve(dana, 1)
      else => if is_moved { move_line(raj, 4, 1) } else { say(ann, "still broken") }
    }))

    expect replies[0].status() is 200 | 409
    expect is_waiting_since(dana, 1, if replies[0].status() == 200 { 4 } else { 3 })
  })
}

test "whatever fails, all of a conversation's lines are closed or none are" {
  with_server(() => {
    (_, dana) = finished_problem()
    reply = simulate(() => resolve(dana, 1))
    if not is_resolved(dana, 1) {
      expect reply.end is not :status(200) and is_waiting_since(dana, 1, 3)
    }
  })
}

// Conversations 2, 3 and 1 are waiting, in that order.
fn three_waiting() -> (TestClient, TestClient) {
  (ann, bo, cy, dana) = (sign_up("ann"), sign_up("bo"), sign_up("cy"), new_agent("dana"))
  _ = say(ann, "vpn is down")
  _ = say(bo, "the printer is jammed")
  _ = say(cy, "my badge expired")
  _ = say(ann, "since nine")
  expect ids_in(dana, "/queue") == [1, 2, 3]
  _ = reply_to(dana, 1, "try it now")
  expect ids_in(dana, "/queue") == [2, 3]
  _ = say(ann, "still down")
  (ann, dana)
}

test "the queue has those who have waited longest first, a page at a time" {
  with_server(() => {
    (ann, dana) = three_waiting()
    expect ids_in(dana, "/queue") == [2, 3, 1] and ann.get("/queue").status() == 403
    expect ids_in(dana, "/queue?limit=2") == [2, 3]
    second = "/queue?limit=2&after={dana.get("/queue?limit=2").int_at("next")}"
    expect ids_in(dana, second) == [1] and not dana.get(second).contains("next")
  })
}

test "an agent takes on a conversation that has no owner, and any agent can clear that" {
  with_server(() => {
    (ann, dana) = three_waiting()
    raj = new_agent("raj")
    for _ in 0..2 { expect take_on(dana, 2).status() == 204 }
    expect take_on(raj, 2).status() == 409
    expect take_on(ann, 2).status() == 403 and clear_owner(ann, 2).status() == 403
    expect take_on(dana, 9).status() == 404 and clear_owner(dana, 9).status() == 404

    crash_and_restart()
    expect field_of(raj, 2, "owner") == `"dana"` and field_of(raj, 1, "owner") == "null"
    for _ in 0..2 { expect clear_owner(raj, 2).status() == 204 }
    expect take_on(raj, 2).status() == 204

    _ = mark_read(raj, [2])
    expect resolve(raj, 2).text_at("owner") == "raj"
    _ = reply_to(ann, 2, "mine too")
    expect is_waiting_since(raj, 2, 7) and field_of(raj, 2, "owner") == `"raj"`
    expect split_off(dana, 7).int_at("conversation") == 4
    expect field_of(raj, 2, "owner") == `"raj"` and field_of(raj, 4, "owner") == "null"
  })
}

test "filters narrow the agents' lists, combine, and leave the pages full" {
  with_server(() => {
    (_, dana) = three_waiting()
    _ = take_on(dana, 2)
    expect ids_in(dana, "/queue?owner=me") == [2] and ids_in(dana, "/queue?owner=none") == [3, 1]
    expect ids_in(new_agent("raj"), "/queue?owner=me") == []
    expect ids_in(dana, "/queue?owner=none&limit=1") == [3]
    expect not dana.get("/queue?owner=me&limit=1").contains("next")

    _ = reply_to(dana, 3, "see reception")
    expect ids_in(dana, "/conversations?status=answered") == [3]
    expect ids_in(dana, "/conversations?status=waiting&limit=2") == [1, 2]
    expect ids_in(dana, "/conversations?status=waiting&owner=none") == [1]
    expect ids_in(dana, "/conversations?status=answered&owner=me") == []
  })
}

test "a filter with any other value is refused" {
  with_server(() => {
    (ann, dana) = three_waiting()
    for value in ["open", "", "dana", "nobody", "Waiting", "null"] {
      for path in ["/conversations?status=", "/conversations?owner=", "/queue?owner="] {
        expect dana.get("{path}{value}").status() == 400
      }
    }

    expect ids_in(dana, "/conversations?before=") == [1, 3, 2]
    expect ids_in(ann, "/me/conversations?status=open&owner=me") == [1]
  })
}

test "dismissing or shutting out an agent clears all of their conversations for good" {
  is_shut_out = each(false, true)
  with_server(() => {
    (_, _, dana) = two_exchanges()
    (boss, raj) = (log_in("boss"), new_agent("raj"))
    _ = say(sign_up("cy"), "my badge expired")
    for (agent, id) in [(raj, 1), (raj, 2), (dana, 3)] { _ = take_on(agent, id) }
    expect boss.put("/agents/dana", "").status() == 204
    expect boss.delete("/disabled/dana").status() == 204

    statuses = if is_shut_out {
      (boss.put("/disabled/raj", "").status(), boss.delete("/disabled/raj").status())
    } else {
      (boss.delete("/agents/raj").status(), boss.put("/agents/raj", "").status())
    }

    expect statuses == (204, 204)
    expect [1, 2, 3].map(id => field_of(dana, id, "owner")) == ["null", "null", `"dana"`]
  })
}

test "of two agents who take a conversation at the same time, just one gets it" {
  with_server(() => {
    (_, _, dana) = two_exchanges()
    agents = [dana, new_agent("raj")]
    statuses = simulate(only: [], () => tasks.map_index(2, at => take_on(agents[at], 1).status()))
    expect statuses.sorted() == [204, 409]
    expect field_of(dana, 1, "owner") == if statuses[0] == 204 { `"dana"` } else { `"raj"` }
  })
}

test "an agent who takes a conversation while being dismissed or shut out doesn't keep it" {
  is_shut_out = each(false, true)
  with_server(() => {
    (_, _, dana) = two_exchanges()
    boss = log_in("boss")
    statuses = simulate(only: [], () => tasks.map_index(2, actor => match actor {
      0 => take_on(dana, 1).status()
      _ if is_shut_out => boss.put("/disabled/dana", "").status()
      else => boss.delete("/agents/dana").status()
    }))

    expect statuses[1] == 204 and field_of(boss, 1, "owner") == "null"
  })
}

test "a retry doesn't take or clear a conversation a second time" {
  with_server(() => {
    (_, _, dana) = two_exchanges()
    clearing = dana.with_header("idempotency-key", "a")
    taking = dana.with_header("idempotency-key", "b")
    expect clear_owner(clearing, 1).status() == 204 and take_on(taking, 1).status() == 204
    expect clear_owner(clearing, 1).status() == 204 and field_of(dana, 1, "owner") == `"dana"`
    _ = clear_owner(dana, 1)
    expect take_on(taking, 1).status() == 204 and field_of(dana, 1, "owner") == "null"
  })
}

// The last line is a second problem.
fn answer_then_badge() -> (TestClient, TestClient) {
  exchange([
    ("ann", "my laptop is dead"),
    ("dana", "is it plugged in?"),
    ("ann", "separately, my badge expired"),
  ])
}

fn is_unsplit(client: TestClient) -> Bool {
  grouping_of(client) == [1, 1, 1] and placed_by(client) == ["guess", "guess", "guess"]
}

// A reply's status, and where and how its line is placed.
fn outcome(reply: Reply) -> (Int, Int, Text) {
  (reply.status(), reply.int_at("conversation"), reply.text_at("placed_by"))
}

test "an employee splits off their second problem, and doing it again is harmless" {
  with_server(() => {
    (ann, dana) = answer_then_badge()
    first = split_off(ann, 3)
    expect outcome(first) == (200, 2, "author")
    for _ in 0..2 {
      expect line_numbers(ann.get("/me/conversation")) == [3]
      expect is_answered(dana, 1) and ids_in(dana, "/queue") == [2]
      again = split_off(ann, 3)
      expect again.status() == 200 and again.body == first.body
      crash_and_restart()
    }
  })
}

test "an employee's split takes its replies along, and later lines are guessed again" {
  with_server(() => {
    (ann, dana) = answer_then_badge()
    _ = say_next(dana, "which badge?")
    _ = reply_to(ann, 3, "the blue one")
    expect split_off(ann, 3).status() == 200 and grouping_of(ann) == [1, 1, 2, 2, 2]
    expect placed_by(ann) == ["guess", "guess", "author", "guess", "reply"]
  })
}

test "an employee splits off only a line that they wrote, and moves none" {
  with_server(() => {
    (ann, _) = answer_then_badge()
    bo = sign_up("bo")
    expect split_off(bo, 3).status() == 403 and split_off(bo, 1).status() == 403
    expect split_off(ann, 2).status() == 403 and move_line(ann, 3, 1).status() == 403
    for number in [9, 0, -1] { expect split_off(ann, number).status() == 404 }
    expect is_unsplit(ann)
  })
}

test "an employee's split of a first line changes nothing" {
  with_server(() => {
    (ann, _) = answer_then_badge()
    expect outcome(split_off(ann, 1)) == (200, 1, "guess") and is_unsplit(ann)
  })
}

test "a line that's split out of a resolved conversation waits, with no owner, and stays read" {
  with_server(() => {
    (ann, dana) = answer_then_badge()
    _ = take_on(dana, 1)
    _ = mark_read(dana, [1, 3])
    expect resolve(dana, 1).status() == 200
    expect split_off(ann, 1).status() == 200 and is_resolved(dana, 1)

    expect outcome(split_off(ann, 3)) == (200, 2, "author")
    expect is_resolved(dana, 1) and field_of(dana, 1, "owner") == `"dana"`
    expect is_waiting_since(dana, 2, 3) and field_of(dana, 2, "owner") == "null"
    expect field_of(dana, 2, "unread") == "0"
  })
}

test "an agent's split of their own line is still a correction, and leaves the author's alone" {
  with_server(() => {
    (ann, dana) = answer_then_badge()
    _ = split_off(ann, 3)
    expect outcome(split_off(dana, 2)) == (200, 3, "agent")
    expect grouping_of(ann) == [1, 3, 2] and placed_by(ann) == ["guess", "agent", "author"]
  })
}

test "an agent can move a line that its author split off, and the author can't undo that" {
  with_server(() => {
    (ann, dana) = answer_then_badge()
    _ = split_off(ann, 3)
    expect outcome(move_line(dana, 3, 1)) == (200, 1, "agent")
    expect ann.get("/conversations/2").status() == 404

    lines = ann.get("/lines").body
    expect split_off(ann, 3).status() == 409 and outcome(split_off(ann, 1)) == (200, 1, "agent")
    expect ann.get("/lines").body == lines
  })
}

test "only an agent parts a reply from the line that it answers" {
  with_server(() => {
    (ann, dana) = answer_then_badge()
    _ = reply_to(ann, 2, "the printer is jammed too")
    expect split_off(ann, 4).status() == 409 and grouping_of(ann) == [1, 1, 1, 1]
    for client in [dana, ann] { expect outcome(split_off(client, 4)) == (200, 2, "agent") }
  })
}

test "a split goes by the caller's role now, and not when they wrote the line" {
  with_server(() => {
    (ann, dana) = answer_then_badge()
    boss = log_in("boss")
    _ = boss.delete("/agents/dana")
    _ = boss.put("/agents/ann", "")
    expect split_off(dana, 3).status() == 403
    expect outcome(split_off(ann, 3)) == (200, 2, "agent")
    expect outcome(split_off(dana, 2)) == (200, 3, "author")
  })
}

test "a retry of an employee's split gets its first answer, even if that changed nothing" {
  is_first = each(false, true)
  with_server(() => {
    (ann, dana) = answer_then_badge()
    if is_first { _ = split_off(ann, 3) }
    retrying = ann.with_header("idempotency-key", "k")
    first = split_off(retrying, 3)
    _ = move_line(dana, 3, 1)

    crash_and_restart()
    expect outcome(first) == (200, 2, "author") and split_off(retrying, 3).body == first.body
    expect grouping_of(ann) == [1, 1, 1]
  })
}

test "an employee's long split answers 202, while one that changes nothing still answers 200" {
  set_time_limit(120s)
  with_server(() => {
    ann = sign_up("ann")
    for _ in 0..400 { _ = say(ann, "hello") }
    expect outcome(split_off(ann, 2)) == (202, 2, "author")
    expect outcome(split_off(ann, 2)) == (200, 2, "author")

    crash_and_restart()
    expect becomes_true(
      1m,
      () => column(ann.get("/me/conversations"), "conversations", "line_count") == [399, 1],
    )
  })
}

test "two presses and a reply at the same time make one new conversation" {
  with_server(() => {
    (ann, dana) = answer_then_badge()
    statuses = simulate(only: [], () => tasks.map_index(3, actor => match actor {
      0 => reply_to(dana, 3, "which badge?").status()
      else => split_off(ann, 3).status()
    }))

    expect statuses == [201, 200, 200] and grouping_of(ann) == [1, 1, 2, 2]
  })
}

test "an agent's move wins over its author's split at the same time" {
  with_server(() => {
    (ann, dana) = answer_then_badge()
    statuses = simulate(only: [], () => tasks.map_index(2, actor => match actor {
      0 => move_line(dana, 3, 1).status()
      else => split_off(ann, 3).status()
    }))

    expect statuses[0] == 200 and statuses[1] is 200 | 409
    expect grouping_of(ann) == [1, 1, 1] and placed_by(ann) == ["agent", "guess", "agent"]
  })
}

test "whatever fails, an employee's split is saved with its regrouping or not at all" {
  with_server(() => {
    (ann, dana) = answer_then_badge()
    _ = say_next(dana, "which badge?")
    reply = simulate(() => split_off(ann, 3))
    saved = grouping_of(ann)
    expect saved == [1, 1, 2, 2] or (saved == [1, 1, 1, 1] and reply.end is not :status(200))
  })
}

// Dana's line is about the laptop, but a guess takes it wherever line 2 goes.
fn badge_then_answer() -> (TestClient, TestClient) {
  exchange([
    ("ann", "my laptop is dead"),
    ("ann", "separately, my badge expired"),
    ("dana", "hold the power button for ten seconds"),
  ])
}

fn read_and_resolve(agent: TestClient, id: Int) {
  _ = mark_read(agent, line_numbers(agent.get("/conversations/{id}")))
  expect resolve(agent, id).status() == 200
}

test "a line that its author split off waits until an agent writes there after the split" {
  with_server(() => {
    (ann, dana) = badge_then_answer()
    read_and_resolve(dana, 1)
    expect split_off(ann, 2).status() == 200
    for _ in 0..2 {
      expect grouping_of(ann) == [1, 2, 2] and is_resolved(dana, 1)
      expect is_waiting_since(dana, 2, 2) and ids_in(dana, "/queue") == [2]
      crash_and_restart()
    }

    expect say_next(dana, "ann, your badge is renewed").int_at("conversation") == 2
    expect is_answered(dana, 2) and ids_in(dana, "/queue") == []
  })
}

test "once an agent has placed a line that its author split off, an older answer counts" {
  with_server(() => {
    (ann, dana) = badge_then_answer()
    expect split_off(ann, 2).status() == 200 and ids_in(dana, "/queue") == [1, 2]
    expect move_line(dana, 3, 2).status() == 200 and placed_by(ann) == ["guess", "agent", "agent"]
    expect is_answered(dana, 2) and ids_in(dana, "/queue") == [1]
  })
}

test "a line that a former agent split off waits too, though they wrote it as an agent" {
  with_server(() => {
    (_, dana) = badge_then_answer()
    boss = log_in("boss")
    _ = boss.delete("/agents/dana")
    expect outcome(split_off(dana, 3)) == (200, 2, "author")
    expect is_waiting_since(boss, 2, 3) and ids_in(boss, "/queue") == [1, 2]
  })
}

// Ann's laptop and badge were resolved together, and Dana has taken on her printer since.
fn newer_problem() -> (TestClient, TestClient) {
  (ann, dana) = answer_then_badge()
  read_and_resolve(dana, 1)
  _ = say_next(ann, "the printer is jammed")
  expect take_on(dana, 2).status() == 204
  _ = say_next(dana, "ann, which printer?")
  (ann, dana)
}

test "splitting off an old line leaves a newer problem where it was" {
  is_by_agent = each(false, true)
  with_server(() => {
    (ann, dana) = newer_problem()
    expect split_off(if is_by_agent { dana } else { ann }, 3).status() == 200
    expect grouping_of(ann) == [1, 1, 3, 2, 2] and ids_in(dana, "/queue") == [3]
    expect is_answered(dana, 2) and field_of(dana, 2, "owner") == `"dana"`
  })
}

test "a guess that's made again sees a line as it was, though it has opened and closed since" {
  with_server(() => {
    (ann, dana) = newer_problem()
    _ = split_off(ann, 3)
    expect say_next(dana, "which badge?").int_at("conversation") == 3
    read_and_resolve(dana, 3)

    crash_and_restart()
    expect move_line(dana, 1, 1).status() == 200 and grouping_of(ann) == [1, 1, 3, 2, 2, 3]

    // Confirming a line has no guess made again, but this does.
    expect split_off(dana, 2).status() == 200 and grouping_of(ann) == [1, 4, 3, 2, 2, 3]
  })
}

test "giving your own name doesn't put your problem in a namesake's conversation" {
  (name, text) = each(
    ("Kim Lee", "Hi, this is Kim Lee. My badge expired"),
    ("Kim Lee", "vpn is down. Thanks, Kim"),
    ("Kim", "vpn is down. Thanks, Kim"),
  )
  with_server(() => {
    (park, kim, dana) = (sign_up("Kim Park"), sign_up(name), new_agent("dana"))
    _ = say(park, "my mouse is broken")
    _ = say(kim, text)
    _ = say(dana, "@Kim Park try a new battery")
    expect grouping_of(dana) == [1, 2, 1] and ids_in(dana, "/queue") == [2]
  })
}

test "a namesake is reached by their whole name or an @" {
  text = each("same here, Kim Park", "@Kim same here")
  with_server(() => {
    _ = say(sign_up("Kim Park"), "my mouse is broken")
    expect say(sign_up("Kim Lee"), text).int_at("conversation") == 1
  })
}

test "an agent who gives their own name doesn't answer a namesake" {
  with_server(() => {
    raj = sign_up("Raj Patel")
    expect log_in("boss").put("/agents/Raj%20Patel", "").status() == 204
    _ = say(sign_up("Raj Kumar"), "my mouse is broken")
    _ = say(sign_up("bo"), "the printer is jammed")
    _ = say(raj, "Raj Patel here. Which printer?")
    expect grouping_of(raj) == [1, 2, 2] and ids_in(raj, "/queue") == [1]
  })
}

fn dead_laptop() -> (TestClient, TestClient) {
  (ann, bo, dana) = (sign_up("ann"), sign_up("bo"), new_agent("dana"))
  _ = say(ann, "LT-4471 is dead ☹️")
  _ = say(bo, "the printer is jammed")
  (ann, dana)
}

test "an emoji hides neither an @ nor an asset number" {
  text = each("➡️@ann try a restart", "⚠️LT-4471 is being replaced")
  with_server(() => {
    (_, dana) = dead_laptop()
    expect say(dana, text).int_at("conversation") == 1
  })
}

test "two emoji aren't a word that their lines share" {
  with_server(() => {
    (_, dana) = dead_laptop()
    reply = say(dana, "try it now ✔️")
    expect reply.int_at("conversation") == 2 and not reply.json_at("signals").contains("words")
  })
}

test "a bare line with an emoji still reopens a resolved conversation" {
  text = each("still broken 😞", "still broken ☹️", "1️⃣ still broken")
  with_server(() => {
    (ann, dana) = dead_laptop()
    read_and_resolve(dana, 1)
    expect say(ann, text).int_at("conversation") == 1 and is_waiting_since(dana, 1, 3)
  })
}

test "a long whole name doesn't find someone whose name starts the same way" {
  with_server(() => {
    dana = new_agent("dana")
    _ = say(sign_up("Maria de la Cruz Lopez"), "my mouse is broken")
    _ = say(sign_up("Maria de la Cruz Garcia"), "my badge expired")
    _ = say(dana, "Maria de la Cruz Lopez, try again")
    expect grouping_of(dana) == [1, 2, 1] and ids_in(dana, "/queue") == [2]
  })
}

// The next two tests find each route by themselves. If they can't make a request work, send that
// route one here.
fn set_up_customer(name: Str) -> Customer {
  (agent, employee) = (new_agent("{name}-agent"), sign_up(name))
  number = say(employee, "{name} can't print").int_at("number")
  _ = reply_to(agent, number, "why?")
  answer = say(employee, "it's jammed")
  _ = mark_read(agent, [number])
  split = split_off(agent, answer.int_at("number"))
  moved = move_line(agent, number, split.int_at("conversation"))
  _ = mark_read(agent, [answer.int_at("number")])
  id = moved.int_at("conversation")
  _ = resolve(agent, id)
  _ = clear_owner(agent, id)
  _ = take_on(agent, id)
  (boss, leaver) = (log_in("boss"), new_agent("{name}-leaver"))
  _ = boss.put("/disabled/{name}-leaver", "")
  _ = sign_up("{name}-spare")
  _ = boss.delete("/disabled/{name}-spare")
  Customer {
    people: [boss, agent, employee],
    refused: [
      (leaver, "/* except /join /login /healthz"),
      (agent, "/agents/*"),
      (agent, "/disabled/*"),
      (employee, "/agents/*"),
      (employee, "/disabled/*"),
      (employee, "GET /conversations"),
      (employee, "GET /queue"),
      (employee, "/conversations/:id/owner"),
      (employee, "POST /lines/:number/move"),
    ],
  }
}

test "everyone shares the channel, but no route lets in a stranger, a leaver or too low a role" {
  set_time_limit(5m)
  access_test.run(with_server, set_up_customer, [:shared("/*")])
}

test "no sequence of requests breaks a rule" (seed: request_search.Seed) {
  request_search.run(with_server, seed, set_up_customer)
}
