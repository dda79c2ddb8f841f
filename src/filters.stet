// Narrows a list of conversations by status or by owner.

import server/http
import ./line { ConversationId }
import ./state { State }
import ./status { Status }

// These are apart from a page's own fields, since an empty one is refused, and an empty cursor
// isn't.
pub data StatusWanted { status: Status? = none }
pub StatusWanted is http.Query { null_is_none = false }

pub data OwnerWanted { owner: Owned? = none }
pub OwnerWanted is http.Query { null_is_none = false }

pub type Owned = me | nobody
pub Owned is http.Query { nobody as "none" }

pub data Filter { status: Status? = none, owner: Owned? = none }

pub spec fn Filter.admits(self, state: State, viewer_id: Str, id: ConversationId) -> Bool {
  owner = state.owners.row(id)
  (if @status is some(wanted) { wanted.is_true_of(state, id) } else { true })
    and (if @owner is some(:me) { owner?.id == viewer_id } else { true })
    and (if @owner is some(:nobody) { owner is none } else { true })
}

pub fn Filter.passes(self, state: State, viewer_id: Str, id: ConversationId) -> Bool {
  claim result == @admits(state, viewer_id, id)

  has_owner_wanted = match @owner {
    none => true
    some(:me) => state.owners.get(id)?.id == viewer_id
    some(:nobody) => not state.owners.has(id)
  }

  has_owner_wanted and (@status is none or @status == status.of(state, id))
}
