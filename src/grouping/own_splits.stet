// An employee's split.
part of grouping

// An employee's split of a line that they wrote. Returns false if it was already the first in its
// conversation, and then nothing changes.
pub fn split_own_line(
  edit state: State,
  number: LineNumber,
  member_id: Str,
  limits: Limits = Limits {},
) -> Bool {
  claim succeeds
    == ((old state).is_by(number, member_id)
      and (is_first_line(old state, number)
        or (old state).basis_of(number) is some(:opening | :guess(_))))
  claim if succeeds { result == not is_first_line(old state, number) }
  claim if fails or not result { identical(state, old state) }
  claim if succeeds and result {
    split_to(state, number) is some((id, some(latest)))
      and Int(latest) == state.lines.size()
      and Int(id) > (old state).conversations_started
      and records_move(state, old state, number)
  }

  // So asking again changes nothing.
  claim if succeeds and is_well_grouped(old state) { is_first_line(state, number) }

  // No correction is made or undone, and no other line is fixed.
  claim every other: LineNumber { corrected_to(state, other) == corrected_to(old state, other) }
  claim every other: LineNumber { other == number or is_fixed_alike(state, old state, other) }
  claim opens_just(state, old state, number)
  claim regroups_from(state, old state, number, limits)

  if not state.lines.has(number) { fail error.not_found() }
  if state.author(number).id != member_id { fail error.forbidden() }
  current = state.placement(number)
  if state.first_line_in(current.conversation) == number { return false }
  if not current.basis.is_guess() {
    fail error.conflict(
      "only an agent can split off a reply, or a line that an agent placed",
      code: "needs_agent",
    )
  }

  place = Place {
    conversation: state.new_conversation(),
    basis: :own_split,
    split_after: state.latest_line(),
  }

  carry_out(edit state, number, place, limits)
  true
}
