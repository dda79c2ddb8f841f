// Who may make a correction, which lines become one, and that it then stands.

import server/saved_state { Tx }
import ../placement { is_same_place }
import ../roles
import ../state { State }

pub fn enforce(before: State, after: State, edit tx: Tx) {
  by_agent = roles.is_agent(tx.role)
    or after.placements.all_changes(before.placements, (_, old_row, new_row) => {
      is_same_place(new_row, old_row)
        or (old_row?.basis != :correction and new_row?.basis != :correction)
    })

  kept_by_agent = tx.keeps_rule("only an agent makes or changes a correction", by_agent)
  proved require kept_by_agent

  move = after.move_since(before)
  corrections_stand = after.placements.all_changes(
    before.placements,
    (number, old_row, new_row) => {
      old_row?.basis != :correction or number == move?.line or is_same_place(new_row, old_row)
    },
  )

  kept_corrections_stand = tx.keeps_rule(
    "a correction changes only when its own line is moved or split",
    corrections_stand,
  )
  proved require kept_corrections_stand

  left_behind = if move is some(split) and Int(split.conversation) > before.conversations_started {
    before.left_behind_by(split.line)
  } else {
    none
  }

  fixes_no_other = after.placements.all_changes(before.placements, (number, old_row, new_row) => {
    placement = new_row else return true
    if placement.basis is not :correction or old_row?.basis == :correction { return true }
    number == move?.line
      or (placement.conversation == move?.conversation
        and before.first_line_in(placement.conversation) == number)
      or (number == left_behind and placement.conversation == old_row?.conversation)
  })

  kept_fixes_no_other = tx.keeps_rule(
    "a new correction is the moved line, its target's first, or the one that a split leaves",
    fixes_no_other,
  )
  proved require kept_fixes_no_other
}
