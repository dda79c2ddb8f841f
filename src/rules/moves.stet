// What holds of every move and split, whoever asks for it.

import server/saved_state { Tx }
import ../roles
import ../state { State }
import ./replies { replies_follow }

pub fn enforce(before: State, after: State, edit tx: Tx) {
  move = after.move_since(before) else return
  placement = after.placements.get(move.line)

  as_sent = placement?.conversation == move.conversation
  kept_as_sent = tx.keeps_rule("a moved or split line goes where it was sent", as_sent)
  proved require kept_as_sent

  by_role = if roles.is_agent(tx.role) {
    placement?.basis is some(:correction)
  } else {
    placement?.basis is some(:own_split)
  }

  kept_by_role = tx.keeps_rule(
    "an agent's move or split is a correction, and an employee's is their own split",
    by_role,
  )
  proved require kept_by_role

  earlier_lines_stay = after.placements.all_changes(
    before.placements,
    (number, old_row, new_row) => {
      number >= move.line or new_row?.conversation == old_row?.conversation
    },
  )

  // Its proof needs a fact about the rows that weren't edited.
  tx.guard_rule("a move or a split leaves the lines before it where they were", earlier_lines_stay)
  if not tx.skips_proof {
    proved require if replies_follow(before) { earlier_lines_stay }
  }
}
