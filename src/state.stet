// The stored data. state_queries.stet looks things up in it, and the modules in rules/ say
// how it may change.
part state_queries

import server/saved_state { Tx }
import server/store
import ./grouping { Limits, stays_settled }
import ./line { Author, ConversationId, Line, LineNumber, is_oldest_first }
import ./placement { Basis, Closings, Place, Placement, PlacementIndexes, is_open_now }
import ./rules/closing
import ./rules/corrections
import ./rules/ids
import ./rules/lines
import ./rules/moves
import ./rules/own_splits
import ./rules/owners
import ./rules/reading
import ./rules/replies

pub data LineIndexes { author: store.Index<Text>, posted: store.Index<(Text, Moment)> }

pub LineIndexes is store.Indexes<LineNumber, Line> {
  fn add_keys(edit self, _number: LineNumber, line: Line) {
    @author.add(line.author.id)
    @posted.add((line.author.id, line.at))
  }
}

// A run of lines whose guesses have to be made again. Its key is the first of them.
pub data Review { through: LineNumber, due: Moment }

pub data ReviewIndexes { due: store.Due }

pub ReviewIndexes is store.Indexes<LineNumber, Review> {
  fn add_keys(edit self, _first: LineNumber, review: Review) { @due.add(review.due) }
}

// A request to move a line to a conversation, or split it off into one. `serial` tells it from an
// earlier one that asked for the same.
pub data Move { serial: Int, line: LineNumber, conversation: ConversationId }

// The agent who has taken on a conversation.
pub data Owner { id: Text, name: Text }

pub data OwnerIndexes { member: store.Index<Text> }

pub OwnerIndexes is store.Indexes<ConversationId, Owner> {
  fn add_keys(edit self, _conversation: ConversationId, owner: Owner) { @member.add(owner.id) }
}

// A conversation has no row of its own, apart from its owner's. It's the lines that are placed in
// it, in the channel's order.
pub type State {
  pub lines: store.Table<LineNumber, Line, store.InMemory, LineIndexes> = store.Table(),
  pub placements: store.Table<LineNumber, Placement, store.InMemory, PlacementIndexes> =
    store.Table(),
  pub read_at: store.Table<(Text, LineNumber), Moment> = store.Table(),  // by member id and line
  pub reviews: store.Table<LineNumber, Review, store.InMemory, ReviewIndexes> = store.Table(),
  pub owners: store.Table<ConversationId, Owner, store.InMemory, OwnerIndexes> = store.Table(),
  pub conversations_started: Int = 0,
  // This tells the rules which line a change was asked to move, if any.
  pub readonly last_move: Move? = none,
}

pub State is store.Tables

pub const database = saved_state.Database<State>.new()

pub fn State.new() -> State { State {} }

// Gives a line another place. That never opens or closes it.
pub fn State.set_place(edit self, number: LineNumber, place: Place) {
  @placements.put(number, @placement(number).with_place(place))
}

pub fn State.record_move(edit self, line: LineNumber, conversation: ConversationId) {
  @last_move = Move { serial: (@last_move?.serial else 0) + 1, line, conversation }
}

// The move or the split that the change since `before` was asked to make, if any.
pub fn State.move_since(self, before: State) -> Move? {
  if @last_move == before.last_move { none } else { @last_move }
}

pub fn State.new_conversation(edit self) -> ConversationId {
  @conversations_started += 1
  ConversationId(@conversations_started)
}

pub State is saved_state.Stored {
  keeps_members = true

  fn rules(before: State, after: State, edit tx: Tx) {
    // A new table won't compile until it's listed here. Give it a rule, unless it needs none.
    State {
      lines: _,
      placements: _,
      read_at: _,
      reviews: _,
      owners: _,
      conversations_started: _,
      last_move: _,
    } = after

    // These are checked at each change, and proved for every route.
    lines.enforce(before, after, edit tx)
    replies.enforce(before, after, edit tx)
    ids.enforce(before, after, edit tx)
    corrections.enforce(before, after, edit tx)
    own_splits.enforce(before, after, edit tx)
    moves.enforce(before, after, edit tx)
    closing.enforce(before, after, edit tx)
    owners.enforce(before, after, edit tx)
    reading.enforce(before, after, edit tx)

    // These are only proved, since they're about every row and not just the edited ones.
    if not tx.skips_proof {
      proved require if lines.is_numbered(before) { lines.is_numbered(after) }
      proved require if replies.replies_follow(before) { replies.replies_follow(after) }
      proved require if ids.is_well_grouped(before) { ids.is_well_grouped(after) }
      proved require own_splits.new_splits_wait(before, after)
      proved require if closing.next_guess_sees_present(before) {
        closing.next_guess_sees_present(after)
      }

      proved require closing.keeps_past(before, after)
      proved require reading.only_caller_reads_more(before, after, tx.user_id)
      proved require stays_settled(after, before, Limits {})
    }
  }
}
