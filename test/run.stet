// Runs the largest requests through the built server, with real sockets and files.

import error
import exec
import json { Json }
import tasks
import unix
import web
import ./served { Draft, Line, ids_in, post, read_through, signed_in, start }

data Lines is Json { lines: List<Line> }
data Summary is Json { line_count: Int, unread: Int }
data Summaries is Json { conversations: List<Summary> }

// The longest line that's allowed, with as many clues as a line can have.
fn longest_text() -> Text {
  clues = List.filled_by(200, n => "@person{n} LT-{1_000 + n} problem{n}x")
  clues.join(" ").first_bytes(4_000)
}

// Regrouping may still be going on in the background.
fn wait_for_summaries(agent: web.Client, expected: [Summary]) {
  for _ in 0..240 {
    if agent.get_json<Summaries>("/conversations").conversations == expected { return }
    _ = tasks.sleep(250ms)
  }

  panic("the conversations aren't as expected")
}

// A member's 5,001st line of the day is refused and isn't stored, and others can still post. A
// retry of an earlier line still gets its answer.
fn check_quota(member: web.Client, other: web.Client) {
  draft = Draft { text: "hello?" }
  first = other.post_json<Line>("/lines", json.encode(draft)).number
  retrying = web.Client { ..member, headers: [("idempotency-key", "only-once")] }
  post(retrying, draft)
  _ = tasks.map_index(4_999, max_tasks: 32, _ => post(member, draft))
  if is_over_quota(retrying, draft) { panic("the retry of a line that was stored was refused") }
  if not is_over_quota(member, draft) { panic("a line over the quota was accepted") }
  if other.post_json<Line>("/lines", json.encode(draft)).number != first + 5_001 {
    panic("the lines that were stored aren't the ones that were accepted")
  }
}

fn is_over_quota(member: web.Client, draft: Draft) -> Bool {
  post(member, draft) catch error.Error(e) { return e.source is :peer and e.code == "429" }
  false
}

fn main() {
  var server = start()
  (boss, ann) = (signed_in("/login", "boss"), signed_in("/join", "ann"))

  // One conversation of 10,000 lines: 400 of the longest, and the rest replies to line 3.
  for _ in 0..400 { post(ann, Draft { text: longest_text() }) }
  for name in ["bo", "cy"] {
    api = signed_in("/join", name)
    _ = tasks.map_index(4_800, max_tasks: 32, _ => post(api, Draft { text: "me too", reply_to: 3 }))
  }

  read_through(boss, 1_000)
  _ = boss.post_json<Line>("/lines/2/split", "\{}")

  // The lines, what was read and the unfinished regrouping are all on the disk.
  _ = exec.stop(server, :kill, 0s)
  server = start()
  wait_for_summaries(boss, [
    Summary { line_count: 9_999, unread: 9_000 },
    Summary { line_count: 1, unread: 0 },
  ])
  page = ann.get_json<Lines>("/me/conversation?limit=200").lines
  if page != List.filled_by(200, at => Line { number: at + 2, text: longest_text() }) {
    panic("Ann's conversation isn't as she wrote it")
  }

  // The long conversation is resolved in one change, which is on the disk too.
  if ids_in(boss, "/queue") != [1, 2] { panic("both conversations should be waiting") }
  read_through(boss, 10_000)
  _ = boss.post("/conversations/2/resolve", :json("\{}"))
  _ = exec.stop(server, :kill, 0s)
  server = start()
  if ids_in(boss, "/queue") != [1] or ids_in(boss, "/conversations?status=resolved") != [2] {
    panic("the long conversation isn't resolved")
  }

  // Ann splits off the line that has all of the replies, and that's on the disk too.
  _ = ann.post_json<Line>("/lines/3/split", "\{}")
  _ = exec.stop(server, :kill, 0s)
  server = start()
  wait_for_summaries(boss, [
    Summary { line_count: 9_998, unread: 0 },
    Summary { line_count: 1, unread: 0 },
    Summary { line_count: 1, unread: 0 },
  ])

  // These lines take the most lookups of members, and find the most.
  for text in ["@".repeat(4_000), "@bo ".repeat(1_000)] { post(ann, Draft { text }) }

  // A name of the most words has the most phrases looked up, for each word of a line.
  wordy = signed_in("/join", "a ".repeat(31) + "z")
  for text in ["hello", "a ".repeat(2_000), "@bo1️⃣".repeat(400)] { post(wordy, Draft { text }) }

  di = signed_in("/join", "di")
  check_quota(di, ann)
  _ = exec.stop(server, :kill, 0s)
  server = start()
  if not is_over_quota(di, Draft { text: "hello?" }) { panic("a restart lifted the quota") }

  // On Windows, :term is a kill.
  stopped = exec.stop(server, :term, 10s)
  if stopped is not :exited(0) and Process.system() is not :windows {
    panic("the server didn't stop cleanly")
  }
}
