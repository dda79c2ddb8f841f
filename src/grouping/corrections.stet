// An agent's move or split.
part of grouping

// An agent who moves a line to a conversation means it to be with what's there. So the first line
// there becomes a correction too, or a new guess or its author could take the rest away and leave
// the moved line alone.
pub fn move_line(
  edit state: State,
  number: LineNumber,
  target: ConversationId,
  limits: Limits = Limits {},
) {
  claim succeeds == ((old state).lines.has(number) and (old state).has_conversation(target))
  claim if succeeds {
    corrected_to(state, number) == target and records_move(state, old state, number)
  }

  // The only other new correction is the target's first line.
  claim every other: LineNumber {
    if succeeds and other != number {
      corrected_to(state, other)
        == if is_unfixed_first_line(old state, other, target) {
          some(target)
        } else {
          corrected_to(old state, other)
        }
    }
  }

  claim corrects(state, old state, number, limits)

  if not state.lines.has(number) { fail error.not_found() }
  first = state.first_line_in(target)
    else fail error.conflict("that conversation has no lines", code: "no_such_conversation")

  if state.placement(first).basis is :opening | :guess(_) | :own_split {
    fix_in_place(edit state, first)
  }

  proof same_guesses(state, old state, limits)
  carry_out(edit state, number, Place { conversation: target, basis: :correction }, limits)
}

// An agent who splits off a first line means to part it from the rest. So the next line becomes a
// correction too, or a new guess could take the rest along.
pub fn split_line(edit state: State, number: LineNumber, limits: Limits = Limits {}) {
  claim succeeds == (old state).lines.has(number)
  claim if succeeds {
    corrected_to(state, number) is some(id)
      and Int(id) > (old state).conversations_started
      and records_move(state, old state, number)
  }

  // A split parts something: unless only replies were with the line, its old conversation lives on
  // without it.
  claim every id: ConversationId {
    if succeeds and is_well_grouped(old state) and has_company(old state, number, id) {
      state.has_conversation(id) and not state.is_in(number, id)
    }
  }

  // The only other new correction is the line that's left behind.
  claim every other: LineNumber {
    if succeeds and other != number {
      corrected_to(state, other)
        == if (old state).leaves_behind(number, other) {
          (old state).conversation_of(other)
        } else {
          corrected_to(old state, other)
        }
    }
  }

  claim corrects(state, old state, number, limits)

  if not state.lines.has(number) { fail error.not_found() }
  if state.left_behind_by(number) is some(next) { fix_in_place(edit state, next) }
  proof same_guesses(state, old state, limits)
  place = Place { conversation: state.new_conversation(), basis: :correction }
  carry_out(edit state, number, place, limits)
}

// Keeps a line where it is, as if an agent had put it there.
fn fix_in_place(edit state: State, number: LineNumber) {
  conversation = state.placement(number).conversation
  state.set_place(number, Place { conversation, basis: :correction })
}

// The rest is for claims.

// What an agent's move and split of this line have in common. Every other correction stands, and so
// does every author's split, unless its line has become a correction.
spec fn corrects(state: State, was: State, number: LineNumber, limits: Limits) -> Bool {
  corrections_stand = every other: LineNumber {
    if other != number and corrected_to(was, other) is some(id) { corrected_to(state, other) == id }
  }

  own_splits_stand = every other: LineNumber {
    split_to(state, other)
      == if corrected_to(state, other) is none { split_to(was, other) } else { none }
  }

  corrections_stand
    and own_splits_stand
    and opens_just(state, was, number)
    and regroups_from(state, was, number, limits)
}

// Whether this line is in the conversation, along with another that isn't placed as a reply.
spec fn has_company(state: State, number: LineNumber, id: ConversationId) -> Bool {
  state.is_in(number, id)
    and any other: LineNumber { other != number and state.stands_in(other, id) }
}

spec fn is_unfixed_first_line(state: State, number: LineNumber, id: ConversationId) -> Bool {
  state.placements.row(number) is some(placement)
    and placement.conversation == id
    and placement.basis is :opening | :guess(_) | :own_split
    and is_first_line(state, number)
}
