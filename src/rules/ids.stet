// A conversation's id is never used for another.

import server/saved_state { Tx }
import ../line { LineNumber }
import ../placement { is_same_place }
import ../state { State }
import ./replies { replies_follow }

pub fn enforce(before: State, after: State, edit tx: Tx) {
  count_rises = after.conversations_started >= before.conversations_started
  kept_count_rises = tx.keeps_rule("the count of conversations never goes down", count_rises)
  proved require kept_count_rises

  ids_are_new = after.placements.all_changes(before.placements, (_, old_row, new_row) => {
    placement = new_row else return true
    is_new =
      before.conversations_started < Int(placement.conversation) <= after.conversations_started
    is_new
      or is_same_place(new_row, old_row)
      or (placement.basis is not :opening and before.has_conversation(placement.conversation))
  })

  kept_ids_are_new = tx.keeps_rule(
    "a line joins a conversation that has lines, or starts one with a new id",
    ids_are_new,
  )
  proved require kept_ids_are_new
}

// Every conversation has an id that has been counted, so the next one's is new.
pub spec fn ids_are_counted(state: State) -> Bool {
  every number: LineNumber {
    if state.placements.row(number) is some(placement) {
      Int(placement.conversation) <= state.conversations_started
    }
  }
}

// A line that was guessed to start a conversation has no earlier line with it.
pub spec fn openings_lead(state: State) -> Bool {
  every number: LineNumber {
    if state.placements.row(number) is some(placement) and placement.basis is :opening {
      every earlier: LineNumber {
        number <= earlier or not state.is_in(earlier, placement.conversation)
      }
    }
  }
}

pub spec fn is_well_grouped(state: State) -> Bool {
  replies_follow(state) and ids_are_counted(state) and openings_lead(state)
}

pub proof fn is_well_grouped_at_first() { claim is_well_grouped(State()) }
