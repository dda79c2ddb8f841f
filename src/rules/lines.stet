// What was written stays as it was, in order, and each line is somewhere.

import server/saved_state { Tx }
import ../line { LineNumber }
import ../state { State }

pub fn enforce(before: State, after: State, edit tx: Tx) {
  lines_are_fixed = after.lines.all_old_rows(before.lines, _ => false)
  kept_lines_are_fixed = tx.keeps_rule("a line is never edited or removed", lines_are_fixed)
  proved require kept_lines_are_fixed

  added_at_the_end = after.lines.all_changes(before.lines, (number, _, _) => {
    before.lines.size() < Int(number) <= after.lines.size()
  })

  kept_added_at_the_end =
    tx.keeps_rule("a new line goes at the end of the channel", added_at_the_end)
  proved require kept_added_at_the_end

  true_author =
    after.lines.all_new_values(before.lines, line => line.author.id, id => id == tx.user_id)
  kept_true_author = tx.keeps_rule("a line's author is the member who posted it", true_author)
  proved require kept_true_author

  no_line_unplaced =
    after.lines.all_changes(before.lines, (number, _, _) => after.placements.has(number))
  is_placed = no_line_unplaced
    and after.placements.all_changes(before.placements, (number, old_row, new_row) => {
      if old_row is none { after.lines.has(number) } else { new_row is not none }
    })

  kept_is_placed =
    tx.keeps_rule("every line is in exactly one conversation, and only lines are", is_placed)
  proved require kept_is_placed
}

// No line has a higher number than the count of lines.
pub spec fn is_numbered(state: State) -> Bool {
  every number: LineNumber {
    state.lines.row(number) is none or Int(number) <= state.lines.size()
  }
}

pub proof fn is_numbered_at_first() { claim is_numbered(State()) }
