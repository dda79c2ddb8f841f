// An employee's split of their own line.

import server/saved_state { Tx }
import ../line { LineNumber }
import ../state { State }
import ../status { waits_in }
import ./ids { ids_are_counted }
import ./lines { is_numbered }

pub fn enforce(before: State, after: State, edit tx: Tx) {
  own_splits_stand = after.placements.all_changes(before.placements, (_, old_row, new_row) => {
    old_row?.place.basis is not some(:own_split(_))
      or new_row?.place == old_row?.place
      or new_row?.place.basis is some(:correction)
  })

  kept_own_splits_stand =
    tx.keeps_rule("only a correction changes a line that its author split off", own_splits_stand)
  proved require kept_own_splits_stand

  move = after.move_since(before)
  split_by_author = after.placements.all_changes(before.placements, (number, old_row, new_row) => {
    place = new_row?.place else return true
    if place.basis is not :own_split(_) or place == old_row?.place { return true }
    number == move?.line
      and before.lines.get(number)?.author.id == tx.user_id
      and Int(place.conversation) > before.conversations_started
  })

  kept_split_by_author = tx.keeps_rule(
    "an employee splits off only their own line, by asking, and into a new conversation",
    split_by_author,
  )
  proved require kept_split_by_author

  is_timed = if move is some(split)
      and after.placements.get(split.line)?.place.basis is some(:own_split(latest)) {
    latest == after.latest_line()
  } else {
    true
  }

  kept_is_timed = tx.keeps_rule("an employee's split is as of the latest line", is_timed)
  proved require kept_is_timed
}

// Whichever lines go along with it, a line that its author has just split off is waiting.
pub spec fn new_splits_wait(before: State, after: State) -> Bool {
  every number: LineNumber {
    if is_numbered(before)
        and ids_are_counted(before)
        and after.place_of(number) is some(place)
        and place.basis is :own_split(_)
        and before.basis_of(number) is not some(:own_split(_)) {
      waits_in(after, number, place.conversation)
    }
  }
}
