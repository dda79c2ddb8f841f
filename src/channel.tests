import tasks

// How many more lines this member may post right now. It uses them up.
fn spend_quota(member_id: Str) -> Int {
  var allowed = 0
  loop {
    rate.enforce(daily_lines, member_id) catch error.Error { status: 429, .. } { return allowed }
    allowed += 1
  }
}

test "a member has 5,000 lines in any day, whatever the others post" {
  expect spend_quota("ann") == 5_000
  expect spend_quota("bo") == 5_000
  _ = tasks.sleep(24h - 1s)
  expect spend_quota("ann") == 0
  _ = tasks.sleep(2s)
  expect spend_quota("ann") == 5_000
}
