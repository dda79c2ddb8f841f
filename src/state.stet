// The stored data, and the rules that every change to it has to pass.

import server/saved_state { Tx }
import server/store
import ./closings { Closings, counts_as_closed, shows_present }
import ./grouping { Limits, stays_settled }
import ./line { Author, ConversationId, Line, LineNumber, is_oldest_first }
import ./placement { Basis, Place, Placement, PlacementIndexes }
import ./reading { is_read }
import ./roles
import ./status { waits_in }

pub data LineIndexes { author: store.Index<Text>, posted: store.Index<(Text, Moment)> }

pub LineIndexes is store.Indexes<LineNumber, Line> {
  fn add_keys(edit self, _number: LineNumber, line: Line) {
    @author.add(line.author.id)
    @posted.add((line.author.id, line.at))
  }
}

// A run of lines whose guesses have to be made again. Its key is the first of them.
pub data Review { through: LineNumber, due: Moment }

pub data ReviewIndexes { due: store.Due }

pub ReviewIndexes is store.Indexes<LineNumber, Review> {
  fn add_keys(edit self, _first: LineNumber, review: Review) { @due.add(review.due) }
}

// A request to move a line to a conversation, or split it off into one. `serial` tells it from an
// earlier one that asked for the same.
pub data Move { serial: Int, line: LineNumber, conversation: ConversationId }

// The agent who has taken on a conversation.
pub data Owner { id: Text, name: Text }

pub data OwnerIndexes { member: store.Index<Text> }

pub OwnerIndexes is store.Indexes<ConversationId, Owner> {
  fn add_keys(edit self, _conversation: ConversationId, owner: Owner) { @member.add(owner.id) }
}

// A conversation has no row of its own, apart from its owner's. It's the lines that are placed in
// it, in the channel's order.
pub type State {
  pub lines: store.Table<LineNumber, Line, store.InMemory, LineIndexes> = store.Table(),
  pub placements: store.Table<LineNumber, Placement, store.InMemory, PlacementIndexes> =
    store.Table(),
  pub read_at: store.Table<(Text, LineNumber), Moment> = store.Table(),  // by member id and line
  pub reviews: store.Table<LineNumber, Review, store.InMemory, ReviewIndexes> = store.Table(),
  pub owners: store.Table<ConversationId, Owner, store.InMemory, OwnerIndexes> = store.Table(),
  pub conversations_started: Int = 0,
  // This tells the rules which line a change was asked to move, if any.
  pub readonly last_move: Move? = none,
}

pub State is store.Tables

pub const database = saved_state.Database<State>.new()

pub fn State.new() -> State { State {} }

// Returns a line that's known to exist. Check a client's number first.
pub fn State.line(self, number: LineNumber) -> Line {
  @lines.get(number) else panic("a line is never removed")
}

// The same for its placement.
pub fn State.placement(self, number: LineNumber) -> Placement {
  @placements.get(number) else panic("every line is in a conversation")
}

// The same for its author, without copying its text.
pub fn State.author(self, number: LineNumber) -> Author {
  @lines.read(number, line => line.author) else panic("a line is never removed")
}

pub spec fn State.place_of(self, number: LineNumber) -> Place? { @placements.row(number)?.place }

pub spec fn State.conversation_of(self, number: LineNumber) -> ConversationId? {
  @place_of(number)?.conversation
}

pub spec fn State.basis_of(self, number: LineNumber) -> Basis? { @place_of(number)?.basis }

pub spec fn State.closings_of(self, number: LineNumber) -> Closings? {
  @placements.row(number)?.closings
}

pub spec fn State.is_from_agent(self, number: LineNumber) -> Bool {
  @lines.row(number) is some(line) and line.author.is_agent
}

pub spec fn State.is_by(self, number: LineNumber, member_id: Str) -> Bool {
  @lines.row(number) is some(line) and line.author.id == member_id
}

pub spec fn State.is_in(self, number: LineNumber, id: ConversationId) -> Bool {
  @placements.row(number) is some(placement) and placement.place.conversation == id
}

pub spec fn State.is_open(self, number: LineNumber) -> Bool {
  @placements.row(number) is some(placement) and placement.closings.closed_after is none
}

pub fn State.has_conversation(self, id: ConversationId) -> Bool {
  claim result == any number: LineNumber { @is_in(number, id) }

  @placements.count_by(it => it.conversation, id) > 0
}

// The lines of a conversation, in the channel's order.
pub fn State.lines_in(self, id: ConversationId) -> List<LineNumber> {
  claim every number: LineNumber { result.has(number) == @is_in(number, id) }
  claim is_oldest_first(result)

  @placements.all_with_key(it => it.conversation, id).keys()
}

pub fn State.first_line_in(self, id: ConversationId) -> LineNumber? {
  claim if result is some(first) { @is_in(first, id) }
  claim every number: LineNumber {
    if @is_in(number, id) { result is some(first) and first <= number }
  }

  @placements.all_with_key(it => it.conversation, id).limit(1).keys().first()
}

// Whether this line is in the conversation, and isn't there as a reply.
pub spec fn State.stands_in(self, number: LineNumber, id: ConversationId) -> Bool {
  @is_in(number, id) and @basis_of(number) is not some(:reply(_))
}

// Whether `first` begins its conversation, and `next` is the earliest line there that wouldn't go
// along with it. Any lines between them are replies to it, or to each other.
pub spec fn State.leaves_behind(self, first: LineNumber, next: LineNumber) -> Bool {
  id = @conversation_of(first) else return false
  first < next and @stands_in(next, id) and every other: LineNumber {
    if other < first {
      not @is_in(other, id)
    } else {
      not (first < other < next and @stands_in(other, id))
    }
  }
}

// The line that's fixed where it is if this one is split off.
pub fn State.left_behind_by(self, number: LineNumber) -> LineNumber? {
  claim every next: LineNumber { (result == next) == @leaves_behind(number, next) }

  // With none, either the line isn't the first, or only replies follow it.
  claim if result is none and @conversation_of(number) is some(own) {
    (any earlier: LineNumber { earlier < number and @is_in(earlier, own) })
      or every later: LineNumber { later <= number or not @stands_in(later, own) }
  }

  id = try @placements.get(number)?.place.conversation
  if @first_line_in(id) != number { return none }
  for row in @placements.all_with_key(it => it.conversation, id).after(number) {
    invariant every other: LineNumber {
      if number < other and @stands_in(other, id) { _rest.rows_left().has(other) }
    }

    if row.value().place.basis is not :reply(_) { return row.key() }
  }

  none
}

// Gives a line another place. That never opens or closes it.
pub fn State.set_place(edit self, number: LineNumber, place: Place) {
  @placements.put(number, Placement { ..@placement(number), place })
}

// The time of a closing or a split that happens now.
pub fn State.latest_line(self) -> LineNumber { LineNumber(@lines.size()) }

pub fn State.record_move(edit self, line: LineNumber, conversation: ConversationId) {
  @last_move = Move { serial: (@last_move?.serial else 0) + 1, line, conversation }
}

pub fn State.new_conversation(edit self) -> ConversationId {
  @conversations_started += 1
  ConversationId(@conversations_started)
}

// Every line that's placed as a reply is in the same conversation as the earlier line that it
// answers.
pub spec fn replies_follow(state: State) -> Bool { replies_follow_except_to(state, []) }

pub spec fn replies_follow_except_to(state: State, parents: [LineNumber]) -> Bool {
  every number: LineNumber {
    if state.placements.row(number) is some(reply) and reply.place.basis is :reply(parent) {
      parent < number
        and state.placements.row(parent) is some(answered)
        and (answered.place.conversation == reply.place.conversation or parents.has(parent))
    }
  }
}

// Every conversation has an id that has been counted, so the next one's is new.
pub spec fn ids_are_counted(state: State) -> Bool {
  every number: LineNumber {
    if state.placements.row(number) is some(placement) {
      Int(placement.place.conversation) <= state.conversations_started
    }
  }
}

// A line that was guessed to start a conversation has no earlier line with it.
pub spec fn openings_lead(state: State) -> Bool {
  every number: LineNumber {
    if state.placements.row(number) is some(placement) and placement.place.basis is :opening {
      every earlier: LineNumber {
        number <= earlier or not state.is_in(earlier, placement.place.conversation)
      }
    }
  }
}

pub spec fn is_well_grouped(state: State) -> Bool {
  replies_follow(state) and ids_are_counted(state) and openings_lead(state)
}

pub proof fn is_well_grouped_at_first() { claim is_well_grouped(State {}) }

// No line has a higher number than the count of lines.
spec fn is_numbered(state: State) -> Bool {
  every number: LineNumber {
    state.lines.row(number) is none or Int(number) <= state.lines.size()
  }
}

pub proof fn is_numbered_at_first() { claim is_numbered(State {}) }

// To a guess about any line that's still to come, just the lines that are closed now count as
// closed.
spec fn next_guess_sees_present(state: State) -> Bool {
  every guessed: LineNumber {
    every number: LineNumber {
      if state.lines.size() < Int(guessed) and state.placements.row(number) is some(placement) {
        shows_present(placement.closings, guessed)
      }
    }
  }
}

pub proof fn first_guess_sees_present() { claim next_guess_sees_present(State {}) }

// The part of `replies_follow` that a change to one line can break.
fn State.is_with_parent_and_replies(self, number: LineNumber, placement: Placement) -> Bool {
  conversation = placement.place.conversation
  if placement.place.basis is :reply(parent)
      and @placements.get(parent)?.place.conversation != conversation {
    return false
  }

  replies = @placements.all_with_key(it => it.follows, number).values()
  replies.all(reply => reply.place.conversation == conversation)
}

pub State is saved_state.Stored {
  keeps_members = true

  fn rules(before: State, after: State, edit tx: Tx) {
    // A new table won't compile until it's listed here. Give it a rule, or write `name: _`.
    State { lines, placements, read_at, reviews: _, owners, conversations_started, last_move } =
      after

    lines_are_fixed = lines.all_old_rows(before.lines, _ => false)
    kept_lines_are_fixed = tx.keeps_rule("a line is never edited or removed", lines_are_fixed)
    proved require kept_lines_are_fixed

    added_at_the_end = lines.all_changes(before.lines, (number, _, _) => {
      before.lines.size() < Int(number) <= lines.size()
    })

    kept_added_at_the_end =
      tx.keeps_rule("a new line goes at the end of the channel", added_at_the_end)
    proved require kept_added_at_the_end

    true_author = lines.all_new_values(before.lines, line => line.author.id, id => id == tx.user_id)
    kept_true_author = tx.keeps_rule("a line's author is the member who posted it", true_author)
    proved require kept_true_author

    no_line_unplaced = lines.all_changes(before.lines, (number, _, _) => placements.has(number))
    is_placed = no_line_unplaced
      and placements.all_changes(before.placements, (number, old_row, new_row) => {
        if old_row is none { lines.has(number) } else { new_row is not none }
      })

    kept_is_placed = tx.keeps_rule("every line is in exactly one conversation", is_placed)
    proved require kept_is_placed

    replies_win = placements.all_changes(before.placements, (number, old_row, new_row) => {
      match (old_row?.place.basis, lines.get(number)?.reply_to) {
        (none, some(parent)) => new_row?.place.basis == :reply(parent)
        (some(:reply(_)), _) =>
          new_row?.place.basis == old_row?.place.basis or new_row?.place.basis == :correction
        else => true
      }
    })

    kept_replies_win = tx.keeps_rule("a reply is never placed by a guess", replies_win)
    proved require kept_replies_win

    replies_are_real = placements.all_changes(before.placements, (number, old_row, new_row) => {
      some(:reply(parent)) = new_row?.place.basis else return true
      old_row?.place.basis == :reply(parent) or lines.get(number)?.reply_to == parent
    })

    kept_replies_are_real = tx.keeps_rule("only a reply is placed as one", replies_are_real)
    proved require kept_replies_are_real

    replies_together = placements.all_changes(before.placements, (number, _, new_row) => {
      new_row is some(placement) and after.is_with_parent_and_replies(number, placement)
    })

    tx.guard_rule("a reply stays with the line that it answers", replies_together)
    if not tx.skips_proof {
      proved require if replies_follow(before) { replies_follow(after) }
    }

    kept_ids_counted = tx.keeps_rule(
      "the count of conversations never goes down",
      conversations_started >= before.conversations_started,
    )
    proved require kept_ids_counted

    ids_are_new = placements.all_changes(before.placements, (_, old_row, new_row) => {
      placement = new_row else return true
      is_new =
        before.conversations_started < Int(placement.place.conversation) <= conversations_started
      is_new
        or new_row?.place == old_row?.place
        or (placement.place.basis is not :opening
          and before.has_conversation(placement.place.conversation))
    })

    kept_ids_are_new = tx.keeps_rule("a new conversation has an id of its own", ids_are_new)
    proved require kept_ids_are_new
    if not tx.skips_proof {
      proved require if is_well_grouped(before) { is_well_grouped(after) }
    }

    corrections_stand = placements.all_changes(before.placements, (_, old_row, new_row) => {
      if new_row?.place.basis is some(:correction) {
        roles.is_agent(tx.role) or new_row?.place == old_row?.place
      } else {
        old_row?.place.basis is not some(:correction)
      }
    })

    kept_corrections_stand =
      tx.keeps_rule("only an agent makes or changes a correction", corrections_stand)
    proved require kept_corrections_stand

    move = if last_move == before.last_move { none } else { last_move }
    split_by_author = placements.all_changes(before.placements, (number, old_row, new_row) => {
      if new_row is some(placement) and placement.place.basis is :own_split(_) {
        new_row?.place == old_row?.place
          or (number == move?.line
            and before.lines.get(number)?.author.id == tx.user_id
            and Int(placement.place.conversation) > before.conversations_started)
      } else {
        true
      }
    })

    kept_split_by_author = tx.keeps_rule(
      "an employee splits off only their own line, and into a new conversation",
      split_by_author,
    )
    proved require kept_split_by_author

    own_splits_stand = placements.all_changes(before.placements, (_, old_row, new_row) => {
      old_row?.place.basis is not some(:own_split(_))
        or new_row?.place == old_row?.place
        or new_row?.place.basis is some(:correction)
    })

    kept_own_splits_stand =
      tx.keeps_rule("only a correction changes a line that its author split off", own_splits_stand)
    proved require kept_own_splits_stand

    left_behind = if move is some(split)
        and Int(split.conversation) > before.conversations_started {
      before.left_behind_by(split.line)
    } else {
      none
    }

    as_asked = placements.all_changes(before.placements, (number, old_row, new_row) => {
      if move is some(asked) and number == asked.line {
        basis: Basis = if roles.is_agent(tx.role) {
          :correction
        } else {
          :own_split(LineNumber(lines.size()))
        }

        new_row?.place == Place { conversation: asked.conversation, basis }
      } else if old_row?.place.basis is some(:correction) {
        new_row?.place == old_row?.place
      } else if new_row is some(placement) and placement.place.basis is :correction {
        is_target_first = placement.place.conversation == move?.conversation
          and before.first_line_in(placement.place.conversation) == number
        is_target_first
          or (number == left_behind and placement.place.conversation == old_row?.place.conversation)
      } else {
        true
      }
    })

    kept_as_asked = tx.keeps_rule(
      "a move corrects only its line, and its target's first or the one that a split leaves",
      as_asked,
    )
    proved require kept_as_asked

    earlier_lines_stay = placements.all_changes(before.placements, (number, old_row, new_row) => {
      if move is some(asked) and number < asked.line {
        new_row?.place.conversation == old_row?.place.conversation
      } else {
        true
      }
    })

    tx.guard_rule("a move leaves the lines before it where they were", earlier_lines_stay)
    if not tx.skips_proof {
      proved require if replies_follow(before) { earlier_lines_stay }
    }

    closed_by_reader = placements.all_changes(before.placements, (number, old_row, new_row) => {
      if old_row?.closings.closed_after is none and new_row?.closings.closed_after is some(latest) {
        Int(latest) == lines.size()
          and (before.read_at.has((tx.user_id, number))
            or before.lines.get(number)?.author.id == tx.user_id)
      } else {
        true
      }
    })

    kept_closed_by_reader = tx.keeps_rule(
      "a line is closed by someone who has read it, and as of the latest line",
      closed_by_reader,
    )
    proved require kept_closed_by_reader

    stays_closed = placements.all_changes(before.placements, (number, old_row, new_row) => {
      if number == move?.line and new_row?.place.conversation != old_row?.place.conversation {
        new_row?.closings.closed_after is none
      } else {
        old_row?.closings.closed_after is none
          or new_row?.closings.closed_after == old_row?.closings.closed_after
      }
    })

    kept_stays_closed = tx.keeps_rule(
      "a closed line opens just when it's moved or split into another conversation",
      stays_closed,
    )
    proved require kept_stays_closed

    // A guess about a new line sees the others as open or closed just as they are, and no later
    // change makes it see one of them otherwise.
    if not tx.skips_proof {
      proved require if next_guess_sees_present(before) { next_guess_sees_present(after) }
      proved require every guessed: LineNumber {
        every number: LineNumber {
          if Int(guessed) <= before.lines.size() {
            counts_as_closed(after.closings_of(number), guessed)
              == counts_as_closed(before.closings_of(number), guessed)
          }
        }
      }
    }

    // Whichever lines go along with it, a line that its author has just split off is waiting.
    if not tx.skips_proof {
      proved require if is_numbered(before) { is_numbered(after) }
      proved require every number: LineNumber {
        if is_numbered(before)
            and ids_are_counted(before)
            and placements.row(number) is some(placement)
            and placement.place.basis is :own_split(_)
            and before.basis_of(number) is not some(:own_split(_)) {
          waits_in(after, number, placement.place.conversation)
        }
      }
    }

    freely_taken = owners.all_changes(before.owners, (id, old_row, new_row) => {
      owner = new_row else return true
      old_row is none
        and before.has_conversation(id)
        and owner.id == tx.user_id
        and roles.is_agent(tx.role)
    })

    kept_freely_taken =
      tx.keeps_rule("an owner is an agent who took a conversation that had none", freely_taken)
    proved require kept_freely_taken

    // Checking this at each change would mean making every guess again, so it's only proved.
    if not tx.skips_proof {
      proved require stays_settled(after, before, Limits {})
    }

    stays_read = read_at.all_old_rows(before.read_at, _ => false)
    kept_stays_read = tx.keeps_rule("a line that was read stays read", stays_read)
    proved require kept_stays_read

    own_reading = read_at.all_changes(before.read_at, ((reader, _), _, _) => reader == tx.user_id)
    kept_own_reading =
      tx.keeps_rule("a member marks lines as read only for themselves", own_reading)
    proved require kept_own_reading

    // What those rules mean for the `is_read` that a member is shown.
    if not tx.skips_proof {
      proved require every member_id: Text {
        every number: LineNumber {
          if is_read(before, member_id, number) {
            is_read(after, member_id, number)
          } else {
            member_id == tx.user_id or not is_read(after, member_id, number)
          }
        }
      }
    }
  }
}
