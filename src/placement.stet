// All that can change about a line: where it is, and when it has been closed. closings.stet has
// everything about the second.
part closings

import server/store
import ./guess { Signal }
import ./line { ConversationId, LineNumber }

// Why a line is in its conversation.
pub type Basis =
  | opening  // It was guessed to start one.
  | guess(List<Signal>)
  | reply(LineNumber)
  | correction
  | own_split  // Its author split it off, as an employee.

pub fn Basis.is_guess(self) -> Bool { self is :opening | :guess(_) }

// Where a line is, and why. A guess, a reply, a move and a split each decide just this.
pub data Place {
  conversation: ConversationId,
  basis: Basis,
  // The channel's latest line at the time when its author split this one off. Older releases didn't
  // record that.
  split_after: LineNumber? = none,
} where split_after is none or basis is :own_split

// A line's Place and Closings, as they're stored. Only this module can write the fields, so neither
// half is changed along with the other. They aren't nested records, since a new layout would make
// each start slower, and rule out going back to an older release.
pub type Placement {
  pub readonly conversation: ConversationId,
  pub readonly basis: Basis,
  closed_after: LineNumber? = none,
  past_closings: List<Closing> = [],
  pub readonly split_after: LineNumber? = none,
} where split_after is none or basis is :own_split

pub Placement is store.Row
pub Placement is Equal

// A new line is open.
pub fn Placement.new(take place: Place) -> Placement {
  Place { conversation, basis, split_after } = take place
  Placement { conversation, basis, split_after }
}

pub fn Placement.place(self) -> Place {
  Place { conversation: @conversation, basis: @basis, split_after: @split_after }
}

pub fn Placement.with_place(take self, take place: Place) -> Placement {
  Place { conversation, basis, split_after } = take place
  Placement { ..self, conversation, basis, split_after }
}

// The rules ask this of every edited row, so it copies nothing.
pub fn is_same_place(one: Placement?, other: Placement?) -> Bool {
  claim result == (one?.place() == other?.place())

  one?.conversation == other?.conversation
    and one?.basis == other?.basis
    and one?.split_after == other?.split_after
}

pub data PlacementIndexes {
  conversation: store.Index<ConversationId>,
  follows: store.Index<LineNumber>,
  split_into: store.Index<ConversationId>,  // This has just the lines with a `split_after`.
  is_open: store.Index<Bool>,               // Closed lines are left out.
}

pub PlacementIndexes is store.Indexes<LineNumber, Placement> {
  fn add_keys(edit self, _number: LineNumber, placement: Placement) {
    @conversation.add(placement.conversation)
    if placement.basis is :reply(parent) { @follows.add(parent) }
    if placement.split_after is not none { @split_into.add(placement.conversation) }
    if placement.is_open() { @is_open.add(true) }
  }
}
