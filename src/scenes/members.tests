// Roles, sessions and shutting members out.

import tasks
import server/scenarios { TestClient, anonymous, as_user, start }
import ./shown { line_numbers, unread_lines }
import ./steps {
  crash_and_restart, credentials, log_in, mark_read, new_agent, say, say_once, sign_up, try_log_in,
  with_server,
}

with scenarios

fn is_signed_out(client: TestClient) -> Bool {
  client.get("/lines").status() == 401 and say(client, "hello?").status() == 401
}

fn two_admins() -> (TestClient, TestClient) {
  start(["ADMIN_NAME=chief"])
  (log_in("boss"), log_in("chief"))
}

test "only an admin appoints and dismisses agents" {
  with_server(() => {
    (boss, dana, ann) = (log_in("boss"), new_agent("dana"), sign_up("ann"))
    for client in [dana, ann] { expect client.put("/agents/ann", "").status() == 403 }
    expect boss.put("/agents/nobody", "").status() == 404
    expect boss.delete("/agents/boss").status() == 403

    expect say(dana, "a").json_at("is_from_agent") == "true"
    expect boss.delete("/agents/dana").status() == 204
    expect say(dana, "b").json_at("is_from_agent") == "false"
  })
}

test "a member with an @ inside their name can be appointed and dismissed" {
  with_server(() => {
    (boss, eve) = (log_in("boss"), sign_up("eve@it"))
    expect boss.put("/agents/eve@it", "").status() == 204
    expect eve.get("/conversations").status() == 200
    expect boss.delete("/agents/eve@it").status() == 204
    expect eve.get("/conversations").status() == 403
  })
}

test "a member who is shut out stays out across a restart, until the admin lets them back" {
  with_server(() => {
    (boss, dana) = (log_in("boss"), new_agent("dana"))
    sessions = [sign_up("ann"), log_in("ann")]
    _ = say(sessions[0], "my laptop is dead")
    _ = say(dana, "is it plugged in?")
    _ = mark_read(sessions[1], [2])
    lines = dana.get("/lines").body

    expect dana.put("/disabled/ann", "").status() == 403
    for _ in 0..2 { expect boss.put("/disabled/ann", "").status() == 204 }
    expect sessions.all(is_signed_out) and try_log_in("ann").status() == 403

    crash_and_restart()
    expect dana.delete("/disabled/ann").status() == 403
    expect sessions.all(is_signed_out) and try_log_in("ann").status() == 403
    expect anonymous().post("/login", "name=ann&password=a+wrong+one", :form).status() == 401
    expect anonymous().post("/join", credentials("Ann")).status() == 409
    expect dana.get("/lines").body == lines

    expect boss.delete("/disabled/ann").status() == 204
    expect sessions.all(is_signed_out)
    ann = log_in("ann")
    expect boss.delete("/disabled/ann").status() == 204
    expect unread_lines(ann) == []
  })
}

test "the admin can't shut out or let back themselves, or someone who hasn't joined" {
  with_server(() => {
    boss = log_in("boss")
    for (path, status) in [
      ("/disabled/nobody", 404),
      ("/disabled/boss", 403),
      ("/disabled/BOSS", 403),
    ] {
      expect boss.put(path, "").status() == status and boss.delete(path).status() == status
    }
  })
}

test "an admin can shut out another and let them back, but can't dismiss them" {
  with_server(() => {
    (boss, chief) = two_admins()
    expect chief.delete("/agents/boss").status() == 403
    expect chief.put("/disabled/chief", "").status() == 403
    for _ in 0..2 { expect chief.put("/disabled/boss", "").status() == 204 }

    start(["ADMIN_NAME=boss"])
    expect is_signed_out(boss) and try_log_in("boss").status() == 403
    expect chief.delete("/disabled/boss").status() == 204
    expect log_in("boss").put("/disabled/chief", "").status() == 204
  })
}

test "if two admins shut each other out at the same time, one of them is left" {
  with_server(() => {
    (boss, chief) = two_admins()
    statuses = simulate(only: [], () => tasks.map_index(2, actor => match actor {
      0 => boss.put("/disabled/chief", "").status()
      else => chief.put("/disabled/boss", "").status()
    }))

    expect statuses.sorted() == [204, 401]
    expect (is_signed_out(boss), is_signed_out(chief)) == (statuses[1] == 204, statuses[0] == 204)
  })
}

test "no choice of name keeps a member from being shut out, or let back" {
  name = each("Kim Lee", "dana@it", "d\u{430}na", "why? #1 100%")
  with_server(() => {
    (boss, member, path) = (log_in("boss"), sign_up(name), "/disabled/{name.percent_encode()}")
    expect boss.put(path, "").status() == 204 and is_signed_out(member)
    expect boss.delete(path).status() == 204 and try_log_in(name).status() == 200
  })
}

test "neither a retry nor a new role lets in someone who is shut out" {
  with_server(() => {
    (boss, details) = (log_in("boss"), credentials("ann"))
    joining = anonymous().with_header("idempotency-key", "6f1c2a9e-7b44-4d0a-9c31-5e8f0b2d7a61")
    ann = as_user("ann").with_login(joining.post("/join", details))
    expect say_once(ann, 1).status() == 201

    expect boss.put("/disabled/ann", "").status() == 204
    expect boss.put("/agents/ann", "").status() == 204
    expect say_once(ann, 1).status() == 401 and try_log_in("ann").status() == 403
    expect joining.post("/join", details).status() == 409
  })
}

test "a login or a post that overlaps the shutting out doesn't outlast it" {
  with_server(() => {
    (boss, ann) = (log_in("boss"), sign_up("ann"))
    replies = simulate(only: [], () => tasks.map_index(3, actor => match actor {
      0 => try_log_in("ann")
      1 => say(ann, "hello")
      else => {
        expect boss.put("/disabled/ann", "").status() == 204
        boss.get("/lines")
      }
    }))

    (login, posted, lines_once_out) = (replies[0], replies[1], replies[2])
    expect login.status() == 403 or is_signed_out(as_user("ann").with_login(login))
    expect is_signed_out(ann) and boss.get("/lines").body == lines_once_out.body
    expect line_numbers(lines_once_out).has(1) == (posted.status() == 201)
  })
}

test "whatever fails, a member is shut out wholly or not at all" {
  with_server(() => {
    (boss, ann) = (log_in("boss"), sign_up("ann"))
    reply = simulate(() => boss.put("/disabled/ann", ""))
    access = (ann.get("/lines").status(), try_log_in("ann").status())
    expect access == (401, 403) or (access == (200, 200) and reply.end is not :status(204))
  })
}

test "logging out ends just that session, and the health check needs none" {
  with_server(() => {
    (first, second) = (sign_up("ann"), log_in("ann"))
    expect first.post("/logout", "").status() == 204
    expect first.get("/lines").status() == 401 and second.get("/lines").status() == 200
    expect anonymous().get("/healthz").status() == 200
  })
}
