// These tests break each rule in `State.rules` on purpose. The routes never do, so nothing else
// would notice if a rule were weakened or removed.

import ./samples { line_by }

fn place(edit state: State, number: Int, conversation: Int, basis: Basis) {
  state.placements.put(LineNumber(number), Placement {
    conversation: ConversationId(conversation),
    basis,
  })
}

fn put_line(edit state: State, number: Int, name: Str) {
  state.lines.put(LineNumber(number), line_by(name, 0, "hello"))
  place(edit state, number, number, :opening)
}

// Returns the rule that Bo breaks by this edit, in a channel where Ann has written two lines
// and he has read the first.
fn broken_rule(make_edit: fn(edit State)) -> Text? {
  var before = State {}
  for number in 1..=2 { put_line(edit before, number, "ann") }
  before.read_at.put(("bo", LineNumber(1)), Moment.epoch())
  var after = copy before, tx = saved_state.fake_tx("bo", Moment.epoch())
  make_edit(edit after)
  saved_state.run_rules(before, after, edit tx)
  tx.broken_rule.map(rule => "{rule}")
}

test "a line is never edited or removed" {
  rule = "a line is never edited or removed"
  expect broken_rule(state => put_line(edit state, 1, "bo")) == rule
  expect broken_rule(state => state.lines.remove(LineNumber(2))) == rule
}

test "a new line goes at the end of the channel" {
  expect broken_rule(state => put_line(edit state, 3, "bo")) is none
  number = each(0, 4)
  expect broken_rule(state => put_line(edit state, number, "bo"))
    == "a new line goes at the end of the channel"
}

test "nobody posts under another's name" {
  expect broken_rule(state => put_line(edit state, 3, "ann"))
    == "a line's author is the member who posted it"
}

test "every line is in exactly one conversation" {
  rule = "every line is in exactly one conversation"
  expect broken_rule(state => state.lines.put(LineNumber(3), line_by("bo", 0, "hello"))) == rule
  expect broken_rule(state => state.placements.remove(LineNumber(1))) == rule
  expect broken_rule(state => place(edit state, 3, 1, :opening)) == rule
}

test "a line that was read stays read" {
  expect broken_rule(state => state.read_at.remove(("bo", LineNumber(1))))
    == "a line that was read stays read"
}

test "a member marks lines as read only for themselves" {
  expect broken_rule(state => state.read_at.put(("bo", LineNumber(2)), Moment.epoch())) is none
  expect broken_rule(state => state.read_at.put(("cy", LineNumber(2)), Moment.epoch()))
    == "a member marks lines as read only for themselves"
}
