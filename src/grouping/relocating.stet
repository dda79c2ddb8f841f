// Puts a line in another place, and takes its replies along.
part of grouping

// Puts a line where a move or a split asks, and starts on the guesses after it.
fn carry_out(edit state: State, number: LineNumber, place: Place, limits: Limits) {
  proved require place.basis is :correction
    or (place.basis is :own_split and state.basis_of(number) is not some(:reply(_)))

  claim state.place_of(number) == place and records_move(state, old state, number)
  claim every other: LineNumber { other == number or is_fixed_alike(state, old state, other) }
  claim opens_just(state, old state, number) and keeps_replies(state, old state)
  claim stays_settled(state, old state, limits)
  claim if replies_follow(old state) {
    replies_follow(state) and same_before(state, old state, number)
  }

  // The caller chose the conversation, so the ids are only as sound as that choice.
  claim uses_new_ids(state, old state, besides: place.conversation)
  claim if is_well_grouped(old state) and can_take_any_line(old state, place.conversation) {
    is_well_grouped(state)
  }

  state.record_move(number, place.conversation)

  // A line that goes to another conversation is open again. Those that follow it stay as they are.
  var placement = state.placement(number)
  if placement.conversation != place.conversation {
    placement.reopen(state.latest_line())
    state.placements.put(number, placement)
  }

  proof same_guesses(state, old state, limits)
  _ = relocate(edit state, number, place, limits)
  review_batch(edit state, number, limits)
}

// Returns how many lines changed conversation, and leaves a review after each.
fn relocate(edit state: State, number: LineNumber, place: Place, limits: Limits) -> Size {
  proved require place.basis is not :reply(_)
  claim if replies_follow(old state) { replies_follow(state) }
  claim if replies_follow(old state) { same_before(state, old state, number) }
  claim state.place_of(number) == place
  claim state.closings_of(number) == (old state).closings_of(number)
  claim only_replies_went_along(state, old state, number, place.conversation)
  claim if replies_follow(old state) {
    every other: LineNumber {
      if other <= number { state.reviews.row(other) == (old state).reviews.row(other) }
    }
  }

  // A line whose guess may have changed has a review to come, and so does one that had before.
  claim every other: LineNumber {
    if is_in_channel(state, other) and not awaits_review(state, other) {
      not awaits_review(old state, other)
        and guess_for(state, other, limits) == guess_for(old state, other, limits)
    }
  }

  moved = place_with_replies(edit state, number, place)
  for done, changed in moved {
    invariant if replies_follow(old state) {
      every other: LineNumber {
        if other <= number { state.reviews.row(other) == (old state).reviews.row(other) }
      }
    }

    invariant every other: LineNumber {
      if is_in_channel(state, other) and not awaits_review(state, other) {
        not awaits_review(old state, other) and every earlier in moved[..done] {
          not (Int(earlier) < Int(other) <= Int(earlier) + limits.recent_lines)
        }
      }
    }

    review_after(edit state, changed, changed.plus(limits.recent_lines))
  }

  proof same_guesses(state, old state, limits)
  moved.size
}

// Places a line, and takes along its replies, their replies, and so on. Returns the lines that
// changed conversation.
fn place_with_replies(edit state: State, number: LineNumber, place: Place) -> List<LineNumber> {
  proved require place.basis is not :reply(_)
  claim if replies_follow(old state) { replies_follow(state) }
  claim if replies_follow(old state) { same_before(state, old state, number) }
  claim state.place_of(number) == place
  claim state.closings_of(number) == (old state).closings_of(number)
  claim only_replies_went_along(state, old state, number, place.conversation)
  claim if replies_follow(old state) {
    every changed in result { number <= changed }
  }

  claim every other: LineNumber {
    result.has(other) or state.conversation_of(other) == (old state).conversation_of(other)
  }

  conversation = place.conversation
  stays = state.placement(number).conversation == conversation
  state.set_place(number, place)
  if stays { return [] }

  var parents: List<LineNumber> = [number], moved = List<LineNumber>()
  while parents.pop() is some(parent) {
    invariant if replies_follow(old state) { replies_follow_except_to(state, parents) }
    invariant every pending in parents { state.conversation_of(pending) == conversation }

    invariant if replies_follow(old state) {
      same_before(state, old state, number) and every pending in parents { number <= pending }
    }

    invariant if replies_follow(old state) {
      every changed in moved { number <= changed }
    }

    invariant every other: LineNumber {
      moved.has(other)
        or parents.has(other)
        or state.placements.row(other) == (old state).placements.row(other)
    }

    moved.push(parent)
    parents.append(move_direct_replies(edit state, parent, conversation))
  }

  moved
}

fn move_direct_replies(
  edit state: State,
  parent: LineNumber,
  conversation: ConversationId,
) -> List<LineNumber> {
  claim every other: LineNumber {
    result.has(other) == ((old state).basis_of(other) == :reply(parent))
  }

  claim every other: LineNumber {
    state.placements.row(other)
      == if result.has(other) {
        taken_along(old state, other, conversation)
      } else {
        (old state).placements.row(other)
      }
  }

  replies = state.placements.all_with_key(it => it.follows, parent).keys()
  for done, reply in replies {
    invariant every other: LineNumber {
      state.placements.row(other)
        == if replies[..done].has(other) {
          taken_along(old state, other, conversation)
        } else {
          (old state).placements.row(other)
        }
    }

    state.set_place(reply, Place { conversation, basis: :reply(parent) })
  }

  replies
}

// The rest is for claims.

// Whether this id has been counted, and no line there was guessed to be its first.
spec fn can_take_any_line(state: State, id: ConversationId) -> Bool {
  Int(id) <= state.conversations_started and every number: LineNumber {
    not (state.is_in(number, id) and state.basis_of(number) is some(:opening))
  }
}

// Whether every line but this one is as it was, or is a reply that has gone to `conversation`.
spec fn only_replies_went_along(
  state: State,
  was: State,
  number: LineNumber,
  conversation: ConversationId,
) -> Bool {
  every other: LineNumber {
    other == number
      or state.placements.row(other) == was.placements.row(other)
      or (was.basis_of(other) is some(:reply(_))
        and state.placements.row(other) == taken_along(was, other, conversation))
  }
}

spec fn taken_along(state: State, number: LineNumber, conversation: ConversationId) -> Placement? {
  row = try state.placements.row(number)
  row.with_place(Place { ..row.place(), conversation })
}
