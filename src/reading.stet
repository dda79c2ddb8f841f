// What each member has read. That's kept for each line, and not as a position in a conversation, so
// regrouping can neither bring a line back as unread nor hide one that was never seen.

import error
import ./line { LineNumber }
import ./state { State }

// A member's own lines count as read.
pub fn has_read(state: State, member_id: Str, number: LineNumber) -> Bool {
  state.read_at.has((member_id, number)) or state.line(number).author.id == member_id
}

pub fn mark_read(edit state: State, member_id: Str, numbers: [LineNumber], now: Moment) {
  for number in numbers {
    error.check(state.lines.has(number), "one of the lines doesn't exist", code: "no_such_line")
    if not has_read(state, member_id, number) { state.read_at.insert((member_id, number), now) }
  }
}
