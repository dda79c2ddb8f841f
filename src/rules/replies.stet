// An explicit reply goes with the line that it answers, unless an agent says otherwise.

import server/saved_state { Tx }
import ../line { LineNumber }
import ../placement { Placement }
import ../state { State }

pub fn enforce(before: State, after: State, edit tx: Tx) {
  replies_win = after.placements.all_changes(before.placements, (number, old_row, new_row) => {
    (old_basis, basis) = (old_row?.basis, new_row?.basis)
    match (old_basis, after.lines.get(number)?.reply_to) {
      (none, some(parent)) => basis == :reply(parent)
      (some(:reply(_)), _) => basis == old_basis or basis == :correction
      else => true
    }
  })

  kept_replies_win =
    tx.keeps_rule("a reply is placed as one, until a correction places it", replies_win)
  proved require kept_replies_win

  replies_are_real = after.placements.all_changes(before.placements, (number, old_row, new_row) => {
    some(:reply(parent)) = new_row?.basis else return true
    old_row?.basis == :reply(parent) or after.lines.get(number)?.reply_to == parent
  })

  kept_replies_are_real = tx.keeps_rule("only a reply is placed as one", replies_are_real)
  proved require kept_replies_are_real

  // What's proved of this one is `replies_follow`.
  replies_together = after.placements.all_changes(before.placements, (number, _, new_row) => {
    new_row is some(placement) and is_with_parent_and_replies(after, number, placement)
  })

  tx.guard_rule("a reply stays with the line that it answers", replies_together)
}

// The part of `replies_follow` that a change to one line can break.
fn is_with_parent_and_replies(state: State, number: LineNumber, placement: Placement) -> Bool {
  if placement.basis is :reply(parent)
      and state.placements.get(parent)?.conversation != placement.conversation {
    return false
  }

  replies = state.placements.all_with_key(it => it.follows, number).values()
  replies.all(reply => reply.conversation == placement.conversation)
}

// Every line that's placed as a reply is in the same conversation as the earlier line that it
// answers.
pub spec fn replies_follow(state: State) -> Bool { replies_follow_except_to(state, []) }

pub spec fn replies_follow_except_to(state: State, parents: [LineNumber]) -> Bool {
  every number: LineNumber {
    if state.placements.row(number) is some(reply) and reply.basis is :reply(parent) {
      parent < number
        and state.placements.row(parent) is some(answered)
        and (answered.conversation == reply.conversation or parents.has(parent))
    }
  }
}
