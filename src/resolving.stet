// Resolving a conversation. That closes each of its lines, and marks nothing on the conversation
// itself, so regrouping can neither bring a closed line back nor hide an open one.

import error
import ./grouping { Limits }
import ./line { ConversationId, LineNumber }
import ./placement { is_closing }
import ./reading
import ./state { State }

// Whether this member has an employee's line in the conversation, and nobody else has.
spec fn is_only_employee(state: State, id: ConversationId, member_id: Str) -> Bool {
  (any number: LineNumber { state.is_in(number, id) and not state.is_from_agent(number) })
    and every number: LineNumber {
      if state.is_in(number, id) {
        state.is_from_agent(number) or state.is_by(number, member_id)
      }
    }
}

pub fn resolve(edit state: State, id: ConversationId, member_id: Str, is_agent: Bool) {
  claim succeeds
    == ((any number: LineNumber { (old state).is_in(number, id) })
      and (is_agent or is_only_employee(old state, id, member_id))
      and every number: LineNumber {
        if (old state).is_in(number, id) { reading.is_read(old state, member_id, number) }
      })

  // It closes just this conversation's lines, and neither marks, moves nor fixes any.
  claim if succeeds {
    every number: LineNumber {
      state.is_open(number) == ((old state).is_open(number) and not state.is_in(number, id))
    }
  }

  claim identical(state.read_at, old state.read_at)
  claim every number: LineNumber { state.place_of(number) == (old state).place_of(number) }

  // Nor does it change what a new guess about any of them would be.
  claim grouping.keeps_guesses(state, old state, Limits {})

  numbers = state.lines_in(id)
  if numbers.is_empty() { fail error.not_found() }
  if not (is_agent or wrote_alone(state, member_id, numbers)) { fail error.forbidden() }
  for number in numbers {
    if not reading.has_read(state, member_id, number) {
      fail error.conflict("you haven't read every line of this conversation", code: "unread")
    }
  }

  close(edit state, numbers)
  proof grouping.same_guesses(state, old state, Limits {})
}

// Whether every employee's line among these is this member's, and there's at least one.
fn wrote_alone(state: State, member_id: Str, numbers: [LineNumber]) -> Bool {
  claim result
    == ((any number in numbers { not state.is_from_agent(number) }) and every number in numbers {
      state.is_from_agent(number) or state.is_by(number, member_id)
    })

  var has_written = false
  for number in numbers {
    author = state.author(number)
    if author.is_agent { continue }
    if author.id != member_id { return false }
    has_written = true
  }

  has_written
}

// A line that's already closed is left alone, since the guesses after it go by when that happened.
fn close(edit state: State, numbers: [LineNumber]) {
  claim closes_just(state, old state, numbers)

  latest = state.latest_line()
  for done, number in numbers {
    invariant closes_just(state, old state, numbers[..done])

    var placement = state.placement(number)
    if placement.is_open() {
      placement.close(latest)
      state.placements.put(number, placement)
    }
  }
}

spec fn closes_just(state: State, was: State, numbers: [LineNumber]) -> Bool {
  every number: LineNumber {
    if numbers.has(number) and was.is_open(number) {
      state.place_of(number) == was.place_of(number)
        and is_closing(state.closings_of(number), was.closings_of(number), was.lines.size())
    } else {
      state.placements.row(number) == was.placements.row(number)
    }
  }
}
