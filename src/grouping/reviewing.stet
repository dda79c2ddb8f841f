// Makes the guesses again after a line has changed conversation.
part of grouping

// Does one change's worth of the reviews that start at `first` or later. The rest stay saved.
pub fn review_batch(edit state: State, first: LineNumber, limits: Limits = Limits {}) {
  claim regroups_from(state, old state, first, limits)
  claim keeps_fixed_lines(state, old state) and keeps_closings(state, old state)

  // Each batch gets further: its first review is done, and it leaves new ones only for later lines.
  claim if replies_follow(old state) and limits.batch_lines > 0 {
    state.reviews.row(first) is none and same_reviews_before(state, old state, first)
  }

  var work = 0
  while work < limits.batch_lines {
    invariant if replies_follow(old state) {
      (work == 0 or state.reviews.row(first) is none)
        and same_reviews_before(state, old state, first)
    }

    invariant regroups_from(state, old state, first, limits)
    invariant keeps_fixed_lines(state, old state) and keeps_closings(state, old state)

    [(number, review)] = state.reviews.all().from(first).limit(1).to_list() else return
    prove first <= number  // The proof is much slower without this.
    state.reviews.remove(number)
    review_after(edit state, number, review.through)
    work += 1
    if new_guess(edit state, number, limits) is some(place) {
      work += relocate(edit state, number, place, limits)
    }
  }
}

// Returns none if the line wasn't placed by a guess, or if the guess is the same as before.
fn new_guess(edit state: State, number: LineNumber, limits: Limits) -> Place? {
  claim identical(state.placements, old state.placements)
  claim if result is some(place) {
    place.basis.is_guess()
      and corrected_to(state, number) is none
      and split_to(state, number) is none
  }

  claim if result is some(place) and place.basis is :opening {
    Int(place.conversation) == state.conversations_started == (old state).conversations_started + 1
  } else {
    state.conversations_started == (old state).conversations_started
  }

  claim if result is some(place) and place.basis is not :opening {
    any earlier: LineNumber {
      earlier < number and state.is_in(earlier, place.conversation)
    }
  }

  // So a line that still starts a conversation keeps that conversation's id.
  claim (result is none) == is_up_to_date(old state, number, limits)
  claim if result is some(place) {
    match guess_for(state, number, limits) {
      some(guessed) => place == guessed
      none => place.basis is :opening
    }
  }

  current = state.placement(number).place()
  if not current.basis.is_guess() { return none }

  line = state.line(number)
  match as_guess(line, recent_lines(state, number, line.at, limits)) {
    some(place) => if place == current { none } else { place }
    none => if current.basis is :opening { none } else { as_opening(edit state) }
  }
}

fn review_after(edit state: State, number: LineNumber, through: LineNumber) {
  claim every other: LineNumber {
    if awaits_review(old state, other)
        or (number < other <= through and is_in_channel(state, other)) {
      awaits_review(state, other)
    }
  }

  (first, last) = (number.plus(1), min(through, LineNumber(state.lines.size())))
  is_covered = state.reviews.get(first) is some(review) and review.through >= last
  if first <= last and not is_covered {
    // It's due at once. With the present time here, it would wait if the clock were set back.
    state.reviews.put(first, Review { through: last, due: Moment.epoch() })
  }
}

// The rest is for claims.

spec fn same_reviews_before(state: State, was: State, end: LineNumber) -> Bool {
  every number: LineNumber {
    if number < end { state.reviews.row(number) == was.reviews.row(number) }
  }
}
