// All that can change about a line: where it is, and when it has been closed.

import server/store
import ./closings { Closings }
import ./guess { Signal }
import ./line { ConversationId, LineNumber }
import ./placement_v1 { PlacementV1 }

// Why a line is in its conversation.
pub type Basis =
  | opening  // It was guessed to start one.
  | guess(List<Signal>)
  | reply(LineNumber)
  | correction
  // Its author split it off, as an employee, when this was the channel's latest line. Older
  // releases didn't record that.
  | own_split(LineNumber?)

pub fn Basis.is_guess(self) -> Bool { self is :opening | :guess(_) }

// Where a line is, and why. A guess, a reply, a move and a split each decide just this.
pub data Place { conversation: ConversationId, basis: Basis }

pub data Placement { place: Place, closings: Closings = Closings {} }

pub Placement is store.Row {
  version = 2
  fn upgrade(take old: PlacementV1) -> Placement {
    basis: Basis = match old.basis {
      :opening => :opening
      :guess(signals) => :guess(signals)
      :reply(parent) => :reply(parent)
      :correction => :correction
      :own_split => :own_split(old.split_after)
    }

    Placement {
      place: Place { conversation: old.conversation, basis },
      closings: Closings { closed_after: old.closed_after, past: old.past_closings },
    }
  }
}

pub data PlacementIndexes {
  conversation: store.Index<ConversationId>,
  follows: store.Index<LineNumber>,
  split_into: store.Index<ConversationId>,  // This has just the authors' splits that have a time.
  is_open: store.Index<Bool>,               // Closed lines are left out.
}

pub PlacementIndexes is store.Indexes<LineNumber, Placement> {
  fn add_keys(edit self, _number: LineNumber, placement: Placement) {
    place = placement.place
    @conversation.add(place.conversation)
    if place.basis is :reply(parent) { @follows.add(parent) }
    if place.basis is :own_split(some(_)) { @split_into.add(place.conversation) }
    if placement.closings.is_open() { @is_open.add(true) }
  }
}
