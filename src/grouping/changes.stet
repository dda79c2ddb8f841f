// The words for what a change did and left alone. This is only for claims, and none of it runs.
part of grouping

// What every change to the grouping keeps true, for the sake of `State.rules`.
spec fn stays_sound(state: State, was: State, limits: Limits) -> Bool {
  uses_new_ids(state, was, besides: none)
    and stays_settled(state, was, limits)
    and (if is_well_grouped(was) { is_well_grouped(state) } else { true })
    and (if replies_follow(was) { replies_follow(state) } else { true })
}

// A sound change that adds no line, and leaves the lines before `first` in their conversations.
spec fn regroups_from(state: State, was: State, first: LineNumber, limits: Limits) -> Bool {
  stays_sound(state, was, limits)
    and keeps_replies(state, was)
    and (if replies_follow(was) { same_before(state, was, first) } else { true })
}

// Whether the change recorded a request to put this line where it is now.
spec fn records_move(state: State, was: State, number: LineNumber) -> Bool {
  state.last_move is some(move)
    and move != was.last_move
    and move.line == number
    and state.is_in(number, move.conversation)
}

// Whether no correction and no author's split was made, changed or undone.
spec fn keeps_fixed_lines(state: State, was: State) -> Bool {
  every number: LineNumber { is_fixed_alike(state, was, number) }
}

// The same for one line.
spec fn is_fixed_alike(state: State, was: State, number: LineNumber) -> Bool {
  corrected_to(state, number) == corrected_to(was, number)
    and split_to(state, number) == split_to(was, number)
}

// Whether no line was opened or closed.
spec fn keeps_closings(state: State, was: State) -> Bool {
  every number: LineNumber { state.closings_of(number) == was.closings_of(number) }
}

// Where an agent put this line, if one did.
spec fn corrected_to(state: State, number: LineNumber) -> ConversationId? {
  place = try state.place_of(number)
  if place.basis is :correction { place.conversation } else { none }
}

// Where this line's author split it off to, and after which line, if they did and no agent has
// placed it since.
spec fn split_to(state: State, number: LineNumber) -> (ConversationId, LineNumber?)? {
  place = try state.place_of(number)
  if place.basis is :own_split { (place.conversation, place.split_after) } else { none }
}

spec fn is_first_line(state: State, number: LineNumber) -> Bool {
  state.placements.row(number) is some(placement) and every earlier: LineNumber {
    number <= earlier or not state.is_in(earlier, placement.conversation)
  }
}

// Whether this line is open if it went to another conversation, and no other has opened or closed.
spec fn opens_just(state: State, was: State, number: LineNumber) -> Bool {
  every other: LineNumber {
    is_elsewhere = state.conversation_of(other) != was.conversation_of(other)
    if other == number and is_elsewhere {
      is_reopening(state.closings_of(other), was.closings_of(other), was.lines.size())
    } else {
      state.closings_of(other) == was.closings_of(other)
    }
  }
}

// Whether the same lines are placed, and the same ones as replies, apart from corrections.
spec fn keeps_replies(state: State, was: State) -> Bool {
  every number: LineNumber {
    match (was.basis_of(number), state.basis_of(number)) {
      (some(:reply(parent)), some(basis)) => basis == :reply(parent) or basis is :correction
      (some(_), some(basis)) => basis is not :reply(_)
      (old_basis, basis) => old_basis is none and basis is none
    }
  }
}

// Whether each line that was placed since `was` either joined a conversation that had lines then,
// or is in one that was started since. A new opening line is always in a new one. `besides` may be
// joined even if it had no lines.
spec fn uses_new_ids(state: State, was: State, besides: ConversationId?) -> Bool {
  was.conversations_started <= state.conversations_started and every number: LineNumber {
    if state.place_of(number) is some(place) and place != was.place_of(number) {
      id = place.conversation
      was.conversations_started < Int(id) <= state.conversations_started
        or (place.basis is not :opening
          and (id == besides or any other: LineNumber { was.is_in(other, id) }))
    }
  }
}

// Whether each line before `end` is in the conversation that it was in.
spec fn same_before(state: State, was: State, end: LineNumber) -> Bool {
  every number: LineNumber {
    if number < end { state.conversation_of(number) == was.conversation_of(number) }
  }
}
