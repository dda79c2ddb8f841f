// When a line has been closed. Resolving closes a line, and moving it elsewhere opens it again.
//
// A guess can be made again long after its line was posted, and has to see the earlier lines as
// they were then. So the whole history is kept, and each time in it is given as the channel's
// latest line.
part of placement

// A time when a line was closed, given as the lines that were posted meanwhile.
pub data Closing { after: LineNumber, through: LineNumber }

pub fn Placement.is_open(self) -> Bool { @closed_after is none }

// The channel's latest line at the time when this one was closed, or none while it's open.
pub fn Placement.closing_time(self) -> LineNumber? { @closed_after }

// Whether the line was closed when line `number` was posted.
pub fn Placement.was_closed_at(self, number: LineNumber) -> Bool {
  claim result == counts_as_closed(@closings(), number)

  (@closed_after is some(latest) and latest < number)
    or @past_closings.any(closing => closing.after < number <= closing.through)
}

// Closes an open line, for the lines that come after `latest`.
pub fn Placement.close(edit self, latest: LineNumber) {
  proved require @closed_after is none
  claim is_closing(@closings(), (old self).closings(), Int(latest))

  @closed_after = latest
}

// Opens the line, for the lines that come after `latest`.
pub fn Placement.reopen(edit self, latest: LineNumber) {
  claim is_reopening(@closings(), (old self).closings(), Int(latest))

  if @closed_after is some(after) and after < latest {
    @past_closings.push(Closing { after, through: latest })
  }

  @closed_after = none
}

// The rest is for claims.

// A line's whole history, as one value.
pub data Closings { closed_after: LineNumber?, past: List<Closing> }

pub spec fn Placement.closings(self) -> Closings {
  Closings { closed_after: @closed_after, past: @past_closings }
}

pub spec fn is_open_now(closings: Closings?) -> Bool {
  closings is some(history) and history.closed_after is none
}

// Whether a guess about line `guessed` has to take the line with this history for closed.
pub spec fn counts_as_closed(closings: Closings?, guessed: LineNumber) -> Bool {
  (closings?.closed_after is some(latest) and latest < guessed) or falls_in_past(closings, guessed)
}

// Whether `guessed` was posted in one of the times that ended with the line being opened again.
spec fn falls_in_past(closings: Closings?, guessed: LineNumber) -> Bool {
  closings is some(history)
    and any closing in history.past { closing.after < guessed and guessed <= closing.through }
}

// Whether a guess about line `guessed` sees the line just as it is now, with no past in the way.
pub spec fn shows_present(closings: Closings, guessed: LineNumber) -> Bool {
  not falls_in_past(closings, guessed)
    and counts_as_closed(closings, guessed) == not is_open_now(closings)
}

// Whether `now` is `was`, but closed as of the last of `line_count` lines.
pub spec fn is_closing(now: Closings?, was: Closings?, line_count: Int) -> Bool {
  now?.past == was?.past and now?.closed_after is some(latest) and Int(latest) == line_count
}

// Whether `now` is open, and the guesses about the first `line_count` lines see it as they saw
// `was`.
pub spec fn is_reopening(now: Closings?, was: Closings?, line_count: Int) -> Bool {
  is_open_now(now) and every guessed: LineNumber {
    if Int(guessed) <= line_count {
      counts_as_closed(now, guessed) == counts_as_closed(was, guessed)
    } else {
      falls_in_past(now, guessed) == falls_in_past(was, guessed)
    }
  }
}
