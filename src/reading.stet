// What each member has read. That's kept for each line, and not as a position in a conversation, so
// regrouping can neither bring a line back as unread nor hide one that was never seen.

import error
import ./line { LineNumber }
import ./state { State }

// Whether this member has marked the line as read, or wrote it.
pub spec fn is_read(state: State, member_id: Str, number: LineNumber) -> Bool {
  state.read_at.row((member_id, number)) is not none or state.is_by(number, member_id)
}

pub fn has_read(state: State, member_id: Str, number: LineNumber) -> Bool {
  claim result == is_read(state, member_id, number)

  state.read_at.has((member_id, number)) or state.author(number).id == member_id
}

pub fn mark_read(edit state: State, member_id: Str, numbers: [LineNumber], now: Moment) {
  claim succeeds == every number in numbers { (old state).lines.row(number) is not none }
  claim if succeeds {
    every number: LineNumber {
      is_read(state, member_id, number)
        == (numbers.has(number) or is_read(old state, member_id, number))
    }
  }

  for number in numbers {
    error.check(state.lines.has(number), "one of the lines doesn't exist", code: "no_such_line")
    if not has_read(state, member_id, number) { state.read_at.insert((member_id, number), now) }
  }
}
