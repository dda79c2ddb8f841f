// Asks the scoring where a line belongs.
part of grouping

// How far back a guess looks in time.
const recent_time = 24h

fn as_guess(line: Line, recent: [Earlier]) -> Place? {
  claim if result is some(place) {
    place.basis is :guess(_) and guess.is_among(place.conversation, recent)
  }

  best = try guess.best(line, recent)
  Place { conversation: best.conversation, basis: :guess(best.signals) }
}

fn as_opening(edit state: State) -> Place {
  Place { conversation: state.new_conversation(), basis: :opening }
}

// The lines that a guess about this one looks at.
fn recent_lines(state: State, number: LineNumber, at: Moment, limits: Limits) -> List<Earlier> {
  claim every earlier in result {
    any other: LineNumber { other < number and state.is_in(other, earlier.conversation) }
  }

  claim result == lines_between(state, Int(number) - limits.recent_lines, number, at, number)

  first = Int(number) - limits.recent_lines
  var recent = List<Earlier>()
  for other in max(first, 1)..Int(number) {
    line = state.line(LineNumber(other))
    if at - line.at <= recent_time {
      placement = state.placement(LineNumber(other))
      is_closed = placement.was_closed_at(number)
      recent.push(Earlier { line, conversation: placement.conversation, is_closed })
    }
  }

  recent
}
