// Whether a conversation is waiting, answered or resolved. That's worked out from the lines that
// are in it now, so no regrouping can leave it out of date.

import json { Json }
import ./line { ConversationId, LineNumber }
import ./state { State }

pub type Status = waiting | answered | resolved
pub Status is Json

// An agent's line answers itself and those before it, except one that its author split off later.
spec fn answers(state: State, other: LineNumber, number: LineNumber) -> Bool {
  is_too_early = state.place_of(number)?.split_after is some(latest) and other <= latest
  state.is_from_agent(other) and number <= other and not is_too_early
}

// Whether this is an open line in the conversation, and no line there answers it.
pub spec fn waits_in(state: State, number: LineNumber, id: ConversationId) -> Bool {
  state.is_in(number, id) and state.is_open(number) and every other: LineNumber {
    if state.is_in(other, id) { not answers(state, other, number) }
  }
}

pub spec fn waits_longest(state: State, number: LineNumber, id: ConversationId) -> Bool {
  waits_in(state, number, id)
    and every earlier: LineNumber { number <= earlier or not waits_in(state, earlier, id) }
}

// Whether `first` is that line, or is none and no line waits.
pub spec fn is_first_waiting(state: State, id: ConversationId, first: LineNumber?) -> Bool {
  match first {
    some(number) => waits_longest(state, number, id)
    none => every number: LineNumber { not waits_in(state, number, id) }
  }
}

pub spec fn Status.is_true_of(self, state: State, id: ConversationId) -> Bool {
  is_waiting = any number: LineNumber { waits_in(state, number, id) }
  has_open_line = any number: LineNumber { state.is_in(number, id) and state.is_open(number) }
  (self is :waiting) == is_waiting and (self is :resolved) == not has_open_line
}

pub fn of(state: State, id: ConversationId) -> Status {
  claim result.is_true_of(state, id)

  given(state, id, first_waiting(state, id))
}

// The same, for a caller who has already found the first waiting line.
pub fn given(state: State, id: ConversationId, first: LineNumber?) -> Status {
  proved require is_first_waiting(state, id, first)
  claim result.is_true_of(state, id)

  if first is not none { return :waiting }
  for row in state.placements.all_with_key(it => it.conversation, id).reversed() {
    if row.value().is_open() { return :answered }
  }

  :resolved
}

// The line that the conversation has been waiting since, if it's waiting.
pub fn first_waiting(state: State, id: ConversationId) -> LineNumber? {
  claim is_first_waiting(state, id, result)

  var first: LineNumber? = none
  for row in state.placements.all_with_key(it => it.conversation, id).reversed() {
    // The lines that have been passed are employees', and `first` is the earliest open one.
    invariant every number: LineNumber {
      if state.is_in(number, id) and not _rest.rows_left().has(number) {
        not state.is_from_agent(number)
          and (not state.is_open(number) or (first is some(found) and found <= number))
      }
    }

    invariant if first is some(found) {
      waits_in(state, found, id) and every number: LineNumber {
        if _rest.rows_left().has(number) { number < found }
      }
    }

    if state.author(row.key()).is_agent {
      return first_split_since(state, id, row.key()) else first
    }

    if row.value().is_open() { first = row.key() }
  }

  first
}

// Whether this is an open line up to `answer`, which its author split off after that was posted.
spec fn is_split_since(
  state: State,
  number: LineNumber,
  id: ConversationId,
  answer: LineNumber,
) -> Bool {
  state.is_in(number, id)
    and state.is_open(number)
    and state.place_of(number)?.split_after is some(latest)
    and number <= answer <= latest
}

fn first_split_since(state: State, id: ConversationId, answer: LineNumber) -> LineNumber? {
  claim if result is some(first) { is_split_since(state, first, id, answer) }
  claim every number: LineNumber {
    if is_split_since(state, number, id, answer) { result is some(first) and first <= number }
  }

  for row in state.placements.all_with_key(it => it.split_into, id) {
    placement = row.value()
    is_since = placement.split_after is some(latest) and row.key() <= answer <= latest
    if is_since and placement.is_open() { return row.key() }
  }

  none
}
