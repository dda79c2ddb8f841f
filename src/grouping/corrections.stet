// An agent's move or split.
part of grouping

// An agent's correction. With no `target`, the line starts a conversation.
pub fn move_line(
  edit state: State,
  number: LineNumber,
  target: ConversationId?,
  limits: Limits = Limits {},
) {
  claim if succeeds and target is none {
    corrected_to(state, number) is some(id) and Int(id) > (old state).conversations_started
  }

  claim if succeeds {
    corrected_to(state, number) is some(id) and (target is none or target == id)
  }

  claim succeeds
    == ((old state).lines.has(number)
      and if target is some(id) { (old state).has_conversation(id) } else { true })

  // A split parts something: unless only replies were with the line, its old conversation lives on
  // without it.
  claim every id: ConversationId {
    if succeeds
        and target is none
        and is_well_grouped(old state)
        and has_company(old state, number, id) {
      state.has_conversation(id) and not state.is_in(number, id)
    }
  }

  // Every other correction stands, and the only new one is the target's first line, or the line
  // that a split leaves behind.
  claim every other: LineNumber {
    if succeeds and other != number {
      corrected_to(state, other)
        == if target is some(id) and is_unfixed_first_line(old state, other, id) {
          target
        } else if target is none and (old state).leaves_behind(number, other) {
          (old state).conversation_of(other)
        } else {
          corrected_to(old state, other)
        }
    }
  }

  claim every other: LineNumber {
    if other != number and corrected_to(old state, other) is some(id) {
      corrected_to(state, other) == id
    }
  }

  // So does every author's split, unless the line has become a correction.
  claim every other: LineNumber {
    split_to(state, other)
      == if corrected_to(state, other) is none { split_to(old state, other) } else { none }
  }

  claim opens_just(state, old state, number)
  claim regroups_from(state, old state, number, limits)
  claim if succeeds { records_move(state, old state, number) }

  if not state.lines.has(number) { fail error.not_found() }
  if target is some(existing) {
    hold_first_line(edit state, existing)
  } else {
    hold_line_behind(edit state, number)
  }

  proof same_guesses(state, old state, limits)
  conversation = target else state.new_conversation()
  carry_out(edit state, number, Place { conversation, basis: :correction }, limits)
}

// An agent who moves a line to a conversation means it to be with what's there. So its first line
// becomes a correction, or a new guess or its author could take the rest away and leave the moved
// line alone.
fn hold_first_line(edit state: State, conversation: ConversationId) {
  first = state.first_line_in(conversation)
    else fail error.conflict("that conversation has no lines", code: "no_such_conversation")

  if state.placement(first).place.basis is :opening | :guess(_) | :own_split(_) {
    fix_in_place(edit state, first)
  }
}

// An agent who splits off a first line means to part it from the rest. So the next line stops being
// a guess, or a new guess could take the rest along.
fn hold_line_behind(edit state: State, number: LineNumber) {
  if state.left_behind_by(number) is some(next) { fix_in_place(edit state, next) }
}

// Keeps a line where it is, as if an agent had put it there.
fn fix_in_place(edit state: State, number: LineNumber) {
  state.set_place(number, Place { ..state.placement(number).place, basis: :correction })
}

// The rest is for claims.

// Whether this line is in the conversation, along with another that isn't placed as a reply.
spec fn has_company(state: State, number: LineNumber, id: ConversationId) -> Bool {
  state.is_in(number, id)
    and any other: LineNumber { other != number and state.stands_in(other, id) }
}

spec fn is_unfixed_first_line(state: State, number: LineNumber, id: ConversationId) -> Bool {
  state.placements.row(number) is some(placement)
    and placement.place.conversation == id
    and placement.place.basis is :opening | :guess(_) | :own_split(_)
    and is_first_line(state, number)
}
