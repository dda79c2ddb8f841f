// Which agent is helping in each conversation. That's kept by the conversation's id, which is never
// used again, so the owner of one that has gone is never shown.

import error
import ./line { ConversationId }
import ./state { Owner, State }

pub fn take_on(edit state: State, id: ConversationId, agent: Owner) {
  claim succeeds
    == ((old state).has_conversation(id)
      and if (old state).owners.row(id) is some(owner) { owner.id == agent.id } else { true })

  claim if succeeds { state.owners.row(id)?.id == agent.id }
  claim state.owners.differs_only_at((old state).owners, id)

  if not state.has_conversation(id) { fail error.not_found() }
  owner = state.owners.get(id) else return state.owners.insert(id, agent)
  if owner.id != agent.id {
    fail error.conflict("another agent owns this conversation", code: "owned")
  }
}

pub fn clear(edit state: State, id: ConversationId) {
  claim succeeds == (old state).has_conversation(id)
  claim if succeeds { state.owners.row(id) is none }
  claim state.owners.differs_only_at((old state).owners, id)

  if not state.has_conversation(id) { fail error.not_found() }
  state.owners.remove(id)
}

pub fn clear_all_of(edit state: State, member_id: Str) {
  claim every id: ConversationId {
    was = (old state).owners.row(id)
    state.owners.row(id) == if was is some(owner) and owner.id == member_id { none } else { was }
  }

  owned = state.owners.all_with_key(it => it.member, member_id).keys()
  for done, id in owned {
    invariant every other: ConversationId {
      state.owners.row(other)
        == if owned[..done].has(other) { none } else { (old state).owners.row(other) }
    }

    state.owners.remove(id)
  }
}
