// Whether a conversation is waiting, answered or resolved. That's worked out from the lines that
// are in it now, so no regrouping can leave it out of date.

import json { Json }
import ./line { ConversationId, LineNumber }
import ./state { State }

pub type Status = waiting | answered | resolved
pub Status is Json

// Whether this is an employee's open line in the conversation, with no agent's line after it there.
pub spec fn waits_in(state: State, number: LineNumber, id: ConversationId) -> Bool {
  state.is_in(number, id) and state.is_open(number) and every other: LineNumber {
    if number <= other and state.is_in(other, id) { not state.is_from_agent(other) }
  }
}

pub spec fn waits_longest(state: State, number: LineNumber, id: ConversationId) -> Bool {
  waits_in(state, number, id)
    and every earlier: LineNumber { number <= earlier or not waits_in(state, earlier, id) }
}

pub spec fn Status.is_true_of(self, state: State, id: ConversationId) -> Bool {
  is_waiting = any number: LineNumber { waits_in(state, number, id) }
  has_open_line = any number: LineNumber { state.is_in(number, id) and state.is_open(number) }
  (self is :waiting) == is_waiting and (self is :resolved) == not has_open_line
}

pub fn of(state: State, id: ConversationId) -> Status {
  claim result.is_true_of(state, id)

  if first_waiting(state, id) is not none { return :waiting }
  for row in state.placements.all_with_key(it => it.conversation, id).reversed() {
    if row.value().closed_after is none { return :answered }
  }

  :resolved
}

// The line that the conversation has been waiting since, if it's waiting.
pub fn first_waiting(state: State, id: ConversationId) -> LineNumber? {
  claim if result is some(first) {
    waits_longest(state, first, id)
  } else {
    every number: LineNumber { not waits_in(state, number, id) }
  }

  var first: LineNumber? = none
  for row in state.placements.all_with_key(it => it.conversation, id).reversed() {
    if state.author(row.key()).is_agent { break }
    if row.value().closed_after is none { first = row.key() }
  }

  first
}
