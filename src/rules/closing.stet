// When a line is closed and opened, and how the guesses see that.

import server/saved_state { Tx }
import ../line { LineNumber }
import ../placement { counts_as_closed, shows_present }
import ../state { State }

pub fn enforce(before: State, after: State, edit tx: Tx) {
  closed_by_reader = after.placements.all_changes(before.placements, (number, old_row, new_row) => {
    if old_row?.closing_time() is none and new_row?.closing_time() is some(latest) {
      latest == after.latest_line()
        and (before.read_at.has((tx.user_id, number))
          or before.lines.get(number)?.author.id == tx.user_id)
    } else {
      true
    }
  })

  kept_closed_by_reader = tx.keeps_rule(
    "a line is closed by someone who has read it, and as of the latest line",
    closed_by_reader,
  )
  proved require kept_closed_by_reader

  move = after.move_since(before)
  stays_closed = after.placements.all_changes(before.placements, (number, old_row, new_row) => {
    (old_time, time) = (old_row?.closing_time(), new_row?.closing_time())
    if number == move?.line and new_row?.conversation != old_row?.conversation {
      time is none
    } else {
      old_time is none or time == old_time
    }
  })

  kept_stays_closed = tx.keeps_rule(
    "a line stays as it was closed until it's moved or split elsewhere, which opens it",
    stays_closed,
  )
  proved require kept_stays_closed
}

// A guess about any line that was there sees the others as open or closed just as it did.
pub spec fn keeps_past(before: State, after: State) -> Bool {
  every guessed: LineNumber {
    every number: LineNumber {
      if Int(guessed) <= before.lines.size() {
        counts_as_closed(after.closings_of(number), guessed)
          == counts_as_closed(before.closings_of(number), guessed)
      }
    }
  }
}

// To a guess about any line that's still to come, just the lines that are closed now count as
// closed.
pub spec fn next_guess_sees_present(state: State) -> Bool {
  every guessed: LineNumber {
    every number: LineNumber {
      if state.lines.size() < Int(guessed) and state.placements.row(number) is some(placement) {
        shows_present(placement.closings(), guessed)
      }
    }
  }
}

pub proof fn first_guess_sees_present() { claim next_guess_sees_present(State()) }
