// These tests break each rule in rules/ on purpose. The routes never do, so nothing else
// would notice if a rule were weakened or removed.

import ./roles
import ./samples { line_by }

// Edits, and the states that they start from.

fn put_place(edit state: State, number: Int, conversation: Int, basis: Basis) {
  split_after = if basis is :own_split { some(state.latest_line()) } else { none }
  place = Place { conversation: ConversationId(conversation), basis, split_after }
  state.placements.put(LineNumber(number), Placement(place))
}

fn put_line(edit state: State, number: Int, name: Str) {
  state.lines.put(LineNumber(number), line_by(name, 0, "hello"))
  open_with(edit state, number)
}

fn open_with(edit state: State, number: Int) {
  conversation = state.new_conversation()
  put_place(edit state, number, Int(conversation), :opening)
}

// Adds line 3, which answers line 1.
fn put_reply(edit state: State, conversation: Int, basis: Basis) {
  state.lines.put(LineNumber(3), Line { ..line_by("bo", 0, "hello"), reply_to: LineNumber(1) })
  put_place(edit state, 3, conversation, basis)
}

fn move_to(edit state: State, number: Int, conversation: Int) {
  state.record_move(LineNumber(number), ConversationId(conversation))
  put_place(edit state, number, conversation, :correction)
}

fn split_as_author(edit state: State, number: Int) {
  id = state.new_conversation()
  state.record_move(LineNumber(number), id)
  put_place(edit state, number, Int(id), :own_split)
}

fn set_split_after(edit state: State, number: Int, latest: Int?) {
  place = state.placement(LineNumber(number)).place()
  state.set_place(LineNumber(number), Place {
    ..place,
    split_after: latest.map(line => LineNumber(line)),
  })
}

fn set_closed(edit state: State, number: Int, latest: Int?) {
  var placement = Placement(state.placement(LineNumber(number)).place())
  if latest is some(line) { placement.close(LineNumber(line)) }
  state.placements.put(LineNumber(number), placement)
}

fn set_owner(edit state: State, conversation: Int, name: Str) {
  state.owners.put(ConversationId(conversation), Owner { id: name, name })
}

fn two_lines() -> State {
  var state = State()
  for number in 1..=2 { put_line(edit state, number, "ann") }
  state.read_at.put(("bo", LineNumber(1)), Moment.epoch())
  state
}

// Line 3 is Bo's, and is guessed to be with Ann's first.
fn with_own_line() -> State {
  var state = two_lines()
  state.lines.put(LineNumber(3), line_by("bo", 0, "hello"))
  put_place(edit state, 3, 1, :guess([]))
  state
}

// Lines 1 and 2 are guessed to be in conversation 1, an agent has put line 3 in its own, and line 4
// is a guess again.
fn four_lines() -> State {
  var state = two_lines()
  for number in 3..=4 { put_line(edit state, number, "ann") }
  put_place(edit state, 2, 1, :guess([]))
  move_to(edit state, 3, 3)
  state
}

// Which rule an edit breaks.

// Returns the rule that Bo breaks by this edit. Ann has written two lines, and he has read the
// first.
fn broken_rule(make_edit: fn(edit State)) -> Text? {
  broken_rule_from(two_lines(), roles.employee, make_edit)
}

fn broken_rule_from(before: State, role: Int, make_edit: fn(edit State)) -> Text? {
  var after = copy before, tx = saved_state.fake_tx("bo", Moment.epoch(), role)
  make_edit(edit after)
  saved_state.run_rules(before, after, edit tx)
  tx.broken_rule.map(rule => "{rule}")
}

// Returns the rule that an agent breaks by moving line 4 to conversation 1, and placing a line too.
fn broken_rule_in_move(number: Int, conversation: Int, basis: Basis) -> Text? {
  broken_rule_from(four_lines(), roles.agent, state => {
    move_to(edit state, 4, 1)
    put_place(edit state, number, conversation, basis)
  })
}

// Returns the rule that an agent breaks by splitting off one line, and fixing another. Lines 1, 2
// and 4 are in conversation 1, and the new one is number 5.
fn broken_rule_in_split(number: Int, fixed: Int, conversation: Int) -> Text? {
  var before = four_lines()
  put_place(edit before, 4, 1, :guess([]))
  broken_rule_from(before, roles.agent, state => {
    id = state.new_conversation()
    move_to(edit state, number, Int(id))
    put_place(edit state, fixed, conversation, :correction)
  })
}

const reply_is_placed_as_one = "a reply is placed as one, until a correction places it"

const correction_stands = "a correction changes only when its own line is moved or split"

const fixes_no_other =
  "a new correction is the moved line, its target's first, or the one that a split leaves"

const basis_by_role =
  "an agent's move or split is a correction, and an employee's is their own split"

// Lines.

test "a line is never edited or removed" {
  rule = "a line is never edited or removed"
  expect broken_rule(state => put_line(edit state, 1, "bo")) == rule
  expect broken_rule(state => state.lines.remove(LineNumber(2))) == rule
}

test "a new line goes at the end of the channel" {
  expect broken_rule(state => put_line(edit state, 3, "bo")) is none
  number = each(0, 4)
  expect broken_rule(state => put_line(edit state, number, "bo"))
    == "a new line goes at the end of the channel"
}

test "nobody posts under another's name" {
  expect broken_rule(state => put_line(edit state, 3, "ann"))
    == "a line's author is the member who posted it"
}

test "every line is in exactly one conversation" {
  rule = "every line is in exactly one conversation, and only lines are"
  expect broken_rule(state => state.lines.put(LineNumber(3), line_by("bo", 0, "hello"))) == rule
  expect broken_rule(state => state.placements.remove(LineNumber(1))) == rule
  expect broken_rule(state => put_place(edit state, 3, 1, :opening)) == rule
}

// Replies.

test "a reply stays with the line that it answers" {
  (rule, follows) = ("a reply stays with the line that it answers", Basis.reply(LineNumber(1)))
  expect broken_rule(state => put_reply(edit state, 1, follows)) is none
  expect broken_rule(state => put_reply(edit state, 2, follows)) == rule
  expect broken_rule(state => put_reply(edit state, 1, :guess([]))) == reply_is_placed_as_one

  var before = two_lines()
  put_reply(edit before, 1, follows)
  expect broken_rule_from(before, roles.agent, state => put_place(edit state, 3, 1, :guess([])))
    == reply_is_placed_as_one
  expect broken_rule_from(before, roles.agent, state => move_to(edit state, 1, 2)) == rule
  expect broken_rule_from(before, roles.agent, state => move_to(edit state, 3, 2)) is none
}

test "only a reply is placed as one" {
  (rule, follows) = ("only a reply is placed as one", Basis.reply(LineNumber(1)))
  expect broken_rule(state => put_place(edit state, 2, 1, follows)) == rule
  expect broken_rule(state => {
    put_line(edit state, 3, "bo")
    put_place(edit state, 3, 1, follows)
  }) == rule
}

// Ids.

test "a new conversation has an id of its own" {
  // Conversation 2 has lost its only line, and 5 hasn't been counted.
  before = four_lines()
  rule = "a line joins a conversation that has lines, or starts one with a new id"
  id = each(2, 5)
  expect broken_rule_from(before, roles.agent, state => move_to(edit state, 4, id)) == rule
  expect broken_rule_from(before, roles.agent, state => put_place(edit state, 4, id, :guess([])))
    == rule
  expect broken_rule_from(before, roles.agent, state => put_place(edit state, 4, 1, :opening))
    == rule
  expect broken_rule_from(before, roles.agent, state => {
    conversation = state.new_conversation()
    move_to(edit state, 4, Int(conversation))
  }) is none
}

test "the count of conversations never goes down" {
  expect broken_rule(state => state.conversations_started -= 1)
    == "the count of conversations never goes down"
}

// Corrections.

test "only an agent makes or changes a correction, and it never goes back to a guess" {
  rule = "only an agent makes or changes a correction"
  var before = two_lines()
  put_place(edit before, 1, 1, :correction)
  number = each(1, 2)
  expect broken_rule_from(before, roles.employee, state => move_to(edit state, number, 2)) == rule
  expect broken_rule_from(before, roles.agent, state => move_to(edit state, number, 2)) is none
  expect broken_rule_from(before, roles.agent, state => put_place(edit state, 1, 1, :guess([])))
    == correction_stands
  expect broken_rule_from(before, roles.agent, state => open_with(edit state, 1))
    == correction_stands
}

test "an agent who isn't moving a line can't make or change a correction" {
  number = each(1..=4)
  expect broken_rule_from(
    four_lines(),
    roles.agent,
    state => put_place(edit state, number, 1, :correction),
  ) == if number == 3 { correction_stands } else { fixes_no_other }
}

test "a move corrects only its line and its target's first line" {
  expect broken_rule_in_move(1, 1, :correction) is none
  expect broken_rule_in_move(1, 3, :correction) == fixes_no_other
  expect broken_rule_in_move(2, 1, :correction) == fixes_no_other
  expect broken_rule_in_move(3, 1, :correction) == correction_stands
}

test "only a split of a first line fixes a line behind, and only the next one, where it was" {
  expect broken_rule_in_split(1, fixed: 2, conversation: 1) is none
  expect broken_rule_in_split(1, fixed: 2, conversation: each(3, 5)) == fixes_no_other
  expect broken_rule_in_split(1, fixed: 4, conversation: 1) == fixes_no_other
  expect broken_rule_in_split(2, fixed: each(1, 4), conversation: 1) == fixes_no_other
  expect broken_rule_from(four_lines(), roles.agent, state => {
    move_to(edit state, 1, 3)
    put_place(edit state, 2, 1, :correction)
  }) == fixes_no_other
}

// Employees' splits.

test "an employee splits off only their own line, and into a new conversation" {
  rule = "an employee splits off only their own line, by asking, and into a new conversation"
  (before, role) = (with_own_line(), roles.employee)
  expect broken_rule_from(before, role, state => split_as_author(edit state, 3)) is none
  expect broken_rule_from(before, role, state => split_as_author(edit state, 2)) == rule
  expect broken_rule_from(before, role, state => {
    state.record_move(LineNumber(3), ConversationId(2))
    put_place(edit state, 3, 2, :own_split)
  }) == rule

  expect broken_rule_from(before, role, state => {
    id = state.new_conversation()
    put_place(edit state, 3, Int(id), :own_split)
  }) == rule

  expect broken_rule_from(before, roles.agent, state => split_as_author(edit state, 3))
    == basis_by_role
}

test "an employee splits off neither their reply nor their line that an agent placed" {
  var before = two_lines()
  put_reply(edit before, 1, :reply(LineNumber(1)))
  expect broken_rule_from(before, roles.employee, state => split_as_author(edit state, 3))
    == reply_is_placed_as_one

  move_to(edit before, 3, 2)
  expect broken_rule_from(before, roles.employee, state => split_as_author(edit state, 3))
    == "only an agent makes or changes a correction"
}

test "only a correction changes a line that its author split off" {
  rule = "only a correction changes a line that its author split off"
  var before = with_own_line()
  split_as_author(edit before, 3)
  (role, id) = (each(roles.employee, roles.agent), each(1, 3))
  expect broken_rule_from(before, role, state => put_place(edit state, 3, id, :guess([]))) == rule
  expect broken_rule_from(before, role, state => open_with(edit state, 3)) == rule
  expect broken_rule_from(before, role, state => set_closed(edit state, 3, 3)) is none
  expect broken_rule_from(before, roles.agent, state => move_to(edit state, 3, id)) is none
}

test "an employee's split is as of the latest line, and stays so" {
  var before = with_own_line()
  latest = each(none, some(2), some(4))
  expect broken_rule_from(before, roles.employee, state => {
    split_as_author(edit state, 3)
    set_split_after(edit state, 3, latest)
  }) == "an employee's split is as of the latest line"

  split_as_author(edit before, 3)
  expect broken_rule_from(before, roles.employee, state => set_split_after(edit state, 3, latest))
    == "only a correction changes a line that its author split off"
}

// Moves.

test "a moved line goes where it was sent, as a correction" {
  expect broken_rule_in_move(4, 3, :correction) == "a moved or split line goes where it was sent"
  expect broken_rule_in_move(4, 1, :guess([])) == basis_by_role
}

test "a move leaves the lines before it where they were" {
  expect broken_rule_in_move(2, 3, :guess([]))
    == "a move or a split leaves the lines before it where they were"
}

// Closing.

test "a line is closed by someone who has read it, and as of the latest line" {
  rule = "a line is closed by someone who has read it, and as of the latest line"
  expect broken_rule(state => set_closed(edit state, 1, 2)) is none
  expect broken_rule(state => set_closed(edit state, 2, 2)) == rule
  latest = each(1, 3)
  expect broken_rule(state => set_closed(edit state, 1, latest)) == rule
  expect broken_rule(state => {
    put_line(edit state, 3, "bo")
    set_closed(edit state, 3, 3)
  }) == rule
}

test "an employee can close a line that an agent placed" {
  var before = two_lines()
  move_to(edit before, 1, 1)
  expect broken_rule_from(before, roles.employee, state => set_closed(edit state, 1, 2)) is none
}

test "a closed line opens just when it's moved or split into another conversation" {
  rule = "a line stays as it was closed until it's moved or split elsewhere, which opens it"
  var before = four_lines()
  for number in [2, 4] { set_closed(edit before, number, 4) }
  expect broken_rule_from(before, roles.agent, state => move_to(edit state, 4, 1)) is none
  expect broken_rule_from(before, roles.agent, state => move_to(edit state, 4, 4)) == rule
  expect broken_rule_from(before, roles.agent, state => put_place(edit state, 4, 1, :guess([])))
    == rule
  latest = each(none, some(3))
  expect broken_rule_from(before, roles.agent, state => set_closed(edit state, 2, latest)) == rule
  expect broken_rule_from(before, roles.agent, state => {
    move_to(edit state, 4, 1)
    set_closed(edit state, 4, 4)
  }) == rule
}

// Owners.

test "an owner is an agent who took a conversation that had none" {
  rule = "an owner is an agent who took a conversation that had none"
  var before = two_lines()
  set_owner(edit before, 2, "dana")
  expect broken_rule_from(before, roles.agent, state => set_owner(edit state, 1, "bo")) is none
  expect broken_rule_from(before, roles.employee, state => set_owner(edit state, 1, "bo")) == rule
  expect broken_rule_from(before, roles.agent, state => set_owner(edit state, 1, "dana")) == rule
  id = each(2, 3)
  expect broken_rule_from(before, roles.agent, state => set_owner(edit state, id, "bo")) == rule
}

// Reading.

test "a line that was read stays read" {
  expect broken_rule(state => state.read_at.remove(("bo", LineNumber(1))))
    == "the record that a line was read is never edited or removed"
}

test "a member marks lines as read only for themselves" {
  expect broken_rule(state => state.read_at.put(("bo", LineNumber(2)), Moment.epoch())) is none
  expect broken_rule(state => state.read_at.put(("cy", LineNumber(2)), Moment.epoch()))
    == "a member marks lines as read only for themselves"
}
