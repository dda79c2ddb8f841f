// A placement as older releases stored it. Their data and backups are read through this, so leave
// it as it is.

import server/store
import ./closings { Closing }
import ./guess { Signal }
import ./line { ConversationId, LineNumber }

pub type BasisV1 = opening | guess(List<Signal>) | reply(LineNumber) | correction | own_split

pub data PlacementV1 {
  conversation: ConversationId,
  basis: BasisV1,
  closed_after: LineNumber? = none,
  past_closings: List<Closing> = [],
  split_after: LineNumber? = none,
} where split_after is none or basis is :own_split

pub PlacementV1 is store.Row
