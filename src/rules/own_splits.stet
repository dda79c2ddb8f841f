// An employee's split of their own line.

import server/saved_state { Tx }
import ../line { LineNumber }
import ../placement { is_same_place }
import ../state { State }
import ../status { waits_in }
import ./ids { ids_are_counted }
import ./lines { is_numbered }

pub fn enforce(before: State, after: State, edit tx: Tx) {
  own_splits_stand = after.placements.all_changes(before.placements, (_, old_row, new_row) => {
    old_row?.basis is not some(:own_split)
      or is_same_place(new_row, old_row)
      or new_row?.basis is some(:correction)
  })

  kept_own_splits_stand =
    tx.keeps_rule("only a correction changes a line that its author split off", own_splits_stand)
  proved require kept_own_splits_stand

  move = after.move_since(before)
  split_by_author = after.placements.all_changes(before.placements, (number, old_row, new_row) => {
    placement = new_row else return true
    if placement.basis is not :own_split or is_same_place(new_row, old_row) { return true }
    number == move?.line
      and before.lines.get(number)?.author.id == tx.user_id
      and Int(placement.conversation) > before.conversations_started
  })

  kept_split_by_author = tx.keeps_rule(
    "an employee splits off only their own line, by asking, and into a new conversation",
    split_by_author,
  )
  proved require kept_split_by_author

  is_timed = if move is some(split)
      and after.placements.get(split.line) is some(placement)
      and placement.basis is :own_split {
    placement.split_after == after.latest_line()
  } else {
    true
  }

  kept_is_timed = tx.keeps_rule("an employee's split is as of the latest line", is_timed)
  proved require kept_is_timed
}

// Whichever lines go along with it, a line that its author has just split off is waiting.
pub spec fn new_splits_wait(before: State, after: State) -> Bool {
  every number: LineNumber {
    if is_numbered(before)
        and ids_are_counted(before)
        and after.place_of(number) is some(place)
        and place.basis is :own_split
        and before.basis_of(number) is not some(:own_split) {
      waits_in(after, number, place.conversation)
    }
  }
}
