import ./line { LineNumber }
import ./samples { line_by }

const day = 86_400

// With a quota of three, posts a line or returns how long its author is told to wait.
fn try_post(edit state: State, name: Str, second: Int) -> Duration? {
  check_room(state, name, Moment.from_seconds(second), daily_lines: 3) catch e {
    expect e.status == 429
    return e.wait()
  }

  state.lines.insert(LineNumber(state.lines.size() + 1), line_by(name, second, "hello"))
  none
}

fn ann_at_her_quota() -> State {
  var state = State()
  for second in [0, 60, 60] { expect try_post(edit state, "ann", second) is none }
  state
}

test "a member has their quota in any 24 hours, whatever the others post" {
  var state = ann_at_her_quota()
  for name in ["an", "anna", "bo", "bo", "bo"] { expect try_post(edit state, name, 60) is none }
  expect try_post(edit state, "ann", day - 1) == 1s
  expect try_post(edit state, "ann", day) is none
  expect try_post(edit state, "ann", day) == 1m
  for _ in 0..2 { expect try_post(edit state, "ann", day + 60) is none }
  expect try_post(edit state, "ann", day + 60) == 24h - 1m
}

test "setting the clock back neither lifts the quota at once nor keeps a member out for good" {
  var state = ann_at_her_quota()
  expect try_post(edit state, "ann", -600) is not none
  expect try_post(edit state, "ann", -365 * day) is none
}
