// What it means for the guesses to be up to date. This is only for claims, and none of it runs.
part of grouping

// The lines from `first` up to `end` that were written no more than a day before `at`, as a guess
// about line `guessed` sees them.
spec fn lines_between(
  state: State,
  first: Int,
  end: LineNumber,
  at: Moment,
  guessed: LineNumber,
) -> [Earlier] {
  rows_between(state.lines.contents(), state.placements.contents(), first, end, at, guessed)
}

// Where the scoring would put this line, given where the lines before it are now.
spec fn guess_for(state: State, number: LineNumber, limits: Limits) -> Place? {
  guess_from_rows(state.lines.contents(), state.placements.contents(), number, limits)
}

// The next two take just the rows, so that a proof knows that no other table affects them.
spec fn rows_between(
  lines: SpecMap<LineNumber, Line>,
  placements: SpecMap<LineNumber, Placement>,
  first: Int,
  end: LineNumber,
  at: Moment,
  guessed: LineNumber,
) -> [Earlier] {
  decreases Int(end)
  claim result.size <= max(Int(end) - first, 0)

  if Int(end) <= max(first, 1) { return [] }
  last = LineNumber(Int(end) - 1)
  rest = rows_between(lines, placements, first, last, at, guessed)
  (some(line), some(placement)) = (lines.get(last), placements.get(last)) else return rest
  if at - line.at > 24h { return rest }
  is_closed = counts_as_closed(placement.closings(), guessed)
  rest + [Earlier { line, conversation: placement.conversation, is_closed }]
}

spec fn guess_from_rows(
  lines: SpecMap<LineNumber, Line>,
  placements: SpecMap<LineNumber, Placement>,
  number: LineNumber,
  limits: Limits,
) -> Place? {
  opaque
  line = try lines.get(number)
  recent =
    rows_between(lines, placements, Int(number) - limits.recent_lines, number, line.at, number)

  // A plain call would oblige the rules to prove that the scoring never panics.
  if as_guess(line, recent) returns guessed { return guessed }
  none
}

// Whether a saved review has yet to make this line's guess again.
spec fn awaits_review(state: State, number: LineNumber) -> Bool {
  any first: LineNumber {
    state.reviews.row(first) is some(review) and first <= number <= review.through
  }
}

// Whether guessing again would leave this line where it is.
spec fn is_up_to_date(state: State, number: LineNumber, limits: Limits) -> Bool {
  place = state.place_of(number) else return true
  if place.basis is :reply(_) | :correction | :own_split { return true }
  match guess_for(state, number, limits) {
    some(guessed) => place == guessed
    none => place.basis is :opening
  }
}

spec fn is_in_channel(state: State, number: LineNumber) -> Bool {
  1 <= Int(number) <= state.lines.size()
}

spec fn is_settled(state: State, number: LineNumber, limits: Limits) -> Bool {
  not is_in_channel(state, number)
    or awaits_review(state, number)
    or is_up_to_date(state, number, limits)
}

// No guess has gone out of date without a review being saved for it, and no review has been dropped
// without being done. A new line is covered too.
pub spec fn stays_settled(state: State, was: State, limits: Limits) -> Bool {
  every number: LineNumber {
    if is_settled(was, number, limits) { is_settled(state, number, limits) }
  }
}

// Whether guessing again about any line that was there would give the same as it would have then.
pub spec fn keeps_guesses(state: State, was: State, limits: Limits) -> Bool {
  every number: LineNumber {
    if is_in_channel(was, number) {
      guess_for(state, number, limits) == guess_for(was, number, limits)
    }
  }
}

// A new channel is settled, so by `stays_settled` it always is. Then with no review left, every
// guess is up to date.
pub proof fn settles(state: State, number: LineNumber, limits: Limits) {
  claim is_settled(State(), number, limits)
  claim if is_settled(state, number, limits)
      and is_in_channel(state, number)
      and state.reviews.size() == 0 {
    is_up_to_date(state, number, limits)
  }
}

// Whether the lines from `first` up to `end` are as they were, and in the same conversations, as a
// guess about line `guessed` sees them.
spec fn same_between(
  state: State,
  was: State,
  first: Int,
  end: LineNumber,
  guessed: LineNumber,
) -> Bool {
  every number: LineNumber {
    if first <= Int(number) and number < end {
      state.lines.row(number) == was.lines.row(number)
        and state.conversation_of(number) == was.conversation_of(number)
        and counts_as_closed(state.closings_of(number), guessed)
          == counts_as_closed(was.closings_of(number), guessed)
    }
  }
}

proof fn same_lines_between(
  state: State,
  was: State,
  first: Int,
  end: LineNumber,
  at: Moment,
  guessed: LineNumber,
) {
  require same_between(state, was, first, end, guessed)
  decreases Int(end)
  claim lines_between(state, first, end, at, guessed) == lines_between(was, first, end, at, guessed)

  if Int(end) > max(first, 1) {
    same_lines_between(state, was, first, LineNumber(Int(end) - 1), at, guessed)
  }
}

// A guess depends only on its line, and on the few before it.
proof fn same_guess(state: State, was: State, number: LineNumber, limits: Limits) {
  require state.lines.row(number) == was.lines.row(number)
  require same_between(state, was, Int(number) - limits.recent_lines, number, number)
  claim guess_for(state, number, limits) == guess_for(was, number, limits)

  if state.lines.row(number) is some(line) {
    same_lines_between(state, was, Int(number) - limits.recent_lines, number, line.at, number)
  }
}

pub proof fn same_guesses(state: State, was: State, limits: Limits) {
  claim every number: LineNumber {
    if state.lines.row(number) == was.lines.row(number)
        and same_between(state, was, Int(number) - limits.recent_lines, number, number) {
      guess_for(state, number, limits) == guess_for(was, number, limits)
    }
  } by {
    same_guess(state, was, number, limits)
  }
}
