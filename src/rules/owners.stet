// Who may become a conversation's owner.

import server/saved_state { Tx }
import ../roles
import ../state { State }

pub fn enforce(before: State, after: State, edit tx: Tx) {
  freely_taken = after.owners.all_changes(before.owners, (id, old_row, new_row) => {
    owner = new_row else return true
    old_row is none
      and before.has_conversation(id)
      and owner.id == tx.user_id
      and roles.is_agent(tx.role)
  })

  kept_freely_taken =
    tx.keeps_rule("an owner is an agent who took a conversation that had none", freely_taken)
  proved require kept_freely_taken
}
