// Puts each line in a conversation, and regroups the channel after a correction or a split.
//
// A guess looks at a fixed number of lines before it. So when a line changes conversation, just
// that many lines after it need a review. Any of those that change extend the review in turn.
part settled

import error
import unicode
import ./closings { counts_as_closed, is_reopening }
import ./clues { WholeName }
import ./guess { Earlier }
import ./line { Author, ConversationId, Line, LineNumber, LineText }
import ./placement { Basis, Place, Placement }
import ./rules/ids { is_well_grouped }
import ./rules/replies { replies_follow, replies_follow_except_to }
import ./state { Review, State }

// Tests pass smaller limits than these.
pub data Limits {
  // How many lines a guess looks back at.
  recent_lines: u16 = 200,
  // A conversation this long takes no more replies, since they all have to move in one change.
  conversation_lines: Int = 10_000,
  // About how many lines one change reviews or moves, since other writers wait for it.
  batch_lines: Int = 100,
}

// How far back a guess looks in time.
const recent_time = 24h

// Where an agent put this line, if one did.
spec fn corrected_to(state: State, number: LineNumber) -> ConversationId? {
  place = try state.place_of(number)
  if place.basis is :correction { place.conversation } else { none }
}

// Where this line's author split it off to, and after which line, if they did and no agent has
// placed it since.
spec fn split_to(state: State, number: LineNumber) -> (ConversationId, LineNumber?)? {
  place = try state.place_of(number)
  if place.basis is :own_split(latest) { (place.conversation, latest) } else { none }
}

// Whether this line is open if it went to another conversation, and no other has opened or closed.
spec fn opens_just(state: State, was: State, number: LineNumber) -> Bool {
  every other: LineNumber {
    is_elsewhere = state.conversation_of(other) != was.conversation_of(other)
    if other == number and is_elsewhere {
      is_reopening(state.closings_of(other), was.closings_of(other), was.lines.size())
    } else {
      state.closings_of(other) == was.closings_of(other)
    }
  }
}

// Whether the same lines are placed, and the same ones as replies, apart from corrections.
spec fn keeps_replies(state: State, was: State) -> Bool {
  every number: LineNumber {
    match (was.basis_of(number), state.basis_of(number)) {
      (some(:reply(parent)), some(basis)) => basis == :reply(parent) or basis is :correction
      (some(_), some(basis)) => basis is not :reply(_)
      (old_basis, basis) => old_basis is none and basis is none
    }
  }
}

// Whether each line that was placed since `was` either joined a conversation that had lines then,
// or is in one that was started since. A new opening line is always in a new one.
spec fn uses_new_ids(state: State, was: State) -> Bool {
  was.conversations_started <= state.conversations_started and every number: LineNumber {
    if state.place_of(number) is some(place) and place != was.place_of(number) {
      id = place.conversation
      was.conversations_started < Int(id) <= state.conversations_started
        or (place.basis is not :opening and any other: LineNumber { was.is_in(other, id) })
    }
  }
}

pub data Draft { author: Author, at: Moment, text: LineText, reply_to: LineNumber? = none }

// Whether this line exists, and its conversation has room for another reply.
spec fn takes_replies(state: State, parent: LineNumber, limits: Limits) -> Bool {
  Int(parent) <= state.lines.size()
    and state.placements.row(parent) is some(answered)
    and state.placements.count_by(it => it.conversation, answered.place.conversation)
      < limits.conversation_lines
}

pub fn add_line(
  edit state: State,
  draft: Draft,
  limits: Limits = Limits {},
  whole_names: [WholeName] = [],
) -> LineNumber {
  claim fails == (draft.reply_to is some(parent) and not takes_replies(old state, parent, limits))
  claim if succeeds {
    Int(result) == (old state).lines.size() + 1
      and (old state).lines.row(result) is none
      and state.lines.row(result) is some(line)
      and Draft { author: line.author, at: line.at, text: line.text, reply_to: line.reply_to }
        == draft
  }

  // No other line is touched.
  claim if succeeds {
    state.lines.differs_only_at((old state).lines, result)
      and state.placements.differs_only_at((old state).placements, result)
  }

  claim uses_new_ids(state, old state)
  claim stays_settled(state, old state, limits)
  claim if is_well_grouped(old state) { is_well_grouped(state) }
  claim if replies_follow(old state) { replies_follow(state) }
  claim every other: LineNumber { corrected_to(state, other) == corrected_to(old state, other) }
  claim every other: LineNumber { split_to(state, other) == split_to(old state, other) }

  Draft { author, at, text, reply_to } = draft
  number = LineNumber(state.lines.size() + 1)
  recent = recent_lines(state, number, at, limits)
  speakers = Set.of(recent.map(earlier => unicode.name_key(earlier.line.author.name)))
  line = Line {
    author,
    at,
    text,
    reply_to,
    clues: clues.find(text, author.name, speakers, whole_names),
  }

  place = if reply_to is some(parent) {
    as_reply(state, number, parent, limits)
  } else {
    as_guess(line, recent) else as_opening(edit state)
  }

  state.lines.insert(number, line)
  state.placements.insert(number, Placement { place })
  proof same_guesses(state, old state, limits)
  number
}

// An agent's correction. With no `target`, the line starts a conversation.
pub fn move_line(
  edit state: State,
  number: LineNumber,
  target: ConversationId?,
  limits: Limits = Limits {},
) {
  claim uses_new_ids(state, old state)
  claim stays_settled(state, old state, limits)
  claim if is_well_grouped(old state) { is_well_grouped(state) }
  claim if replies_follow(old state) { replies_follow(state) }
  claim keeps_replies(state, old state)
  claim if succeeds and target is none {
    corrected_to(state, number) is some(id) and Int(id) > (old state).conversations_started
  }

  claim if succeeds {
    corrected_to(state, number) is some(id) and (target is none or target == id)
  }

  claim succeeds
    == ((old state).lines.has(number)
      and if target is some(id) { (old state).has_conversation(id) } else { true })

  // A split parts something: unless only replies were with the line, its old conversation lives on
  // without it.
  claim every id: ConversationId {
    if succeeds
        and target is none
        and is_well_grouped(old state)
        and has_company(old state, number, id) {
      state.has_conversation(id) and not state.is_in(number, id)
    }
  }

  // Every other correction stands, and the only new one is the target's first line, or the line
  // that a split leaves behind.
  claim every other: LineNumber {
    if succeeds and other != number {
      corrected_to(state, other)
        == if target is some(id) and is_unfixed_first_line(old state, other, id) {
          target
        } else if target is none and (old state).leaves_behind(number, other) {
          (old state).conversation_of(other)
        } else {
          corrected_to(old state, other)
        }
    }
  }

  claim every other: LineNumber {
    if other != number and corrected_to(old state, other) is some(id) {
      corrected_to(state, other) == id
    }
  }

  // So does every author's split, unless the line has become a correction.
  claim every other: LineNumber {
    split_to(state, other)
      == if corrected_to(state, other) is none { split_to(old state, other) } else { none }
  }

  claim opens_just(state, old state, number)
  claim if replies_follow(old state) { same_before(state, old state, number) }
  claim if succeeds {
    state.last_move is some(move)
      and move != (old state).last_move
      and move.line == number
      and corrected_to(state, number) == move.conversation
  }

  if not state.lines.has(number) { fail error.not_found() }
  if target is some(existing) {
    hold_first_line(edit state, existing)
  } else {
    hold_line_behind(edit state, number)
  }

  proof same_guesses(state, old state, limits)
  conversation = target else state.new_conversation()
  carry_out(edit state, number, Place { conversation, basis: :correction }, limits)
}

// Puts a line where a move or a split asks, and starts on the guesses after it.
fn carry_out(edit state: State, number: LineNumber, place: Place, limits: Limits) {
  proved require place.basis is :correction | :own_split(_)

  state.record_move(number, place.conversation)

  // A line that goes to another conversation is open again. Those that follow it stay as they are.
  var placement = state.placement(number)
  if placement.place.conversation != place.conversation {
    placement.closings.reopen(state.latest_line())
    state.placements.put(number, placement)
  }

  proof same_guesses(state, old state, limits)
  _ = relocate(edit state, number, place, limits)
  review_batch(edit state, number, limits)
}

spec fn is_first_line(state: State, number: LineNumber) -> Bool {
  state.placements.row(number) is some(placement) and every earlier: LineNumber {
    number <= earlier or not state.is_in(earlier, placement.place.conversation)
  }
}

// An employee's split of a line that they wrote. Returns false if it was already the first in its
// conversation, and then nothing changes.
pub fn split_own_line(
  edit state: State,
  number: LineNumber,
  member_id: Str,
  limits: Limits = Limits {},
) -> Bool {
  claim succeeds
    == ((old state).is_by(number, member_id)
      and (is_first_line(old state, number)
        or (old state).basis_of(number) is some(:opening | :guess(_))))
  claim if succeeds { result == not is_first_line(old state, number) }
  claim if fails or not result { identical(state, old state) }
  claim if succeeds and result {
    split_to(state, number) is some((id, some(latest)))
      and Int(latest) == state.lines.size()
      and Int(id) > (old state).conversations_started
      and state.last_move is some(move)
      and move != (old state).last_move
      and (move.line, move.conversation) == (number, id)
  }

  // So asking again changes nothing.
  claim if succeeds and is_well_grouped(old state) { is_first_line(state, number) }

  // No correction is made or undone, no reply is parted, and no other line is fixed.
  claim every other: LineNumber { corrected_to(state, other) == corrected_to(old state, other) }
  claim keeps_replies(state, old state)
  claim every other: LineNumber {
    other == number or split_to(state, other) == split_to(old state, other)
  }

  claim opens_just(state, old state, number)
  claim uses_new_ids(state, old state)
  claim stays_settled(state, old state, limits)
  claim if is_well_grouped(old state) { is_well_grouped(state) }
  claim if replies_follow(old state) { replies_follow(state) }
  claim if replies_follow(old state) { same_before(state, old state, number) }

  if not state.lines.has(number) { fail error.not_found() }
  if state.author(number).id != member_id { fail error.forbidden() }
  current = state.placement(number).place
  if state.first_line_in(current.conversation) == number { return false }
  if not current.basis.is_guess() {
    fail error.conflict(
      "only an agent can split off a reply, or a line that an agent placed",
      code: "needs_agent",
    )
  }

  place = Place { conversation: state.new_conversation(), basis: :own_split(state.latest_line()) }
  carry_out(edit state, number, place, limits)
  true
}

// Whether this line is in the conversation, along with another that isn't placed as a reply.
spec fn has_company(state: State, number: LineNumber, id: ConversationId) -> Bool {
  state.is_in(number, id)
    and any other: LineNumber { other != number and state.stands_in(other, id) }
}

spec fn is_unfixed_first_line(state: State, number: LineNumber, id: ConversationId) -> Bool {
  state.placements.row(number) is some(placement)
    and placement.place.conversation == id
    and placement.place.basis is :opening | :guess(_) | :own_split(_)
    and is_first_line(state, number)
}

// Whether each line before `end` is in the conversation that it was in.
spec fn same_before(state: State, was: State, end: LineNumber) -> Bool {
  every number: LineNumber {
    if number < end { state.conversation_of(number) == was.conversation_of(number) }
  }
}

// An agent who moves a line to a conversation means it to be with what's there. So its first line
// becomes a correction, or a new guess or its author could take the rest away and leave the moved
// line alone.
fn hold_first_line(edit state: State, conversation: ConversationId) {
  first = state.first_line_in(conversation)
    else fail error.conflict("that conversation has no lines", code: "no_such_conversation")

  if state.placement(first).place.basis is :opening | :guess(_) | :own_split(_) {
    fix_in_place(edit state, first)
  }
}

// An agent who splits off a first line means to part it from the rest. So the next line stops being
// a guess, or a new guess could take the rest along.
fn hold_line_behind(edit state: State, number: LineNumber) {
  if state.left_behind_by(number) is some(next) { fix_in_place(edit state, next) }
}

// Keeps a line where it is, as if an agent had put it there.
fn fix_in_place(edit state: State, number: LineNumber) {
  state.set_place(number, Place { ..state.placement(number).place, basis: :correction })
}

spec fn same_reviews_before(state: State, was: State, end: LineNumber) -> Bool {
  every number: LineNumber {
    if number < end { state.reviews.row(number) == was.reviews.row(number) }
  }
}

// Does one change's worth of the reviews that start at `first` or later. The rest stay saved.
pub fn review_batch(edit state: State, first: LineNumber, limits: Limits = Limits {}) {
  claim uses_new_ids(state, old state)
  claim stays_settled(state, old state, limits)
  claim if is_well_grouped(old state) { is_well_grouped(state) }
  claim if replies_follow(old state) { replies_follow(state) }
  claim every other: LineNumber { corrected_to(state, other) == corrected_to(old state, other) }
  claim every other: LineNumber { split_to(state, other) == split_to(old state, other) }
  claim every other: LineNumber { state.closings_of(other) == (old state).closings_of(other) }
  claim keeps_replies(state, old state)
  claim if replies_follow(old state) { same_before(state, old state, first) }

  // Each batch gets further: its first review is done, and it leaves new ones only for later lines.
  claim if replies_follow(old state) and limits.batch_lines > 0 {
    state.reviews.row(first) is none and same_reviews_before(state, old state, first)
  }

  var work = 0
  while work < limits.batch_lines {
    invariant if replies_follow(old state) {
      (work == 0 or state.reviews.row(first) is none)
        and same_reviews_before(state, old state, first)
    }

    invariant uses_new_ids(state, old state)
    invariant keeps_replies(state, old state)
    invariant stays_settled(state, old state, limits)
    invariant if is_well_grouped(old state) { is_well_grouped(state) }
    invariant if replies_follow(old state) { replies_follow(state) }
    invariant if replies_follow(old state) { same_before(state, old state, first) }
    invariant every other: LineNumber { state.closings_of(other) == (old state).closings_of(other) }
    invariant every other: LineNumber { split_to(state, other) == split_to(old state, other) }
    invariant every other: LineNumber {
      corrected_to(state, other) == corrected_to(old state, other)
    }

    [(number, review)] = state.reviews.all().from(first).limit(1).to_list() else return
    prove first <= number  // The proof is much slower without this.
    state.reviews.remove(number)
    review_after(edit state, number, review.through)
    work += 1
    if new_guess(edit state, number, limits) is some(place) {
      work += relocate(edit state, number, place, limits)
    }
  }
}

// Returns none if the line wasn't placed by a guess, or if the guess is the same as before.
fn new_guess(edit state: State, number: LineNumber, limits: Limits) -> Place? {
  claim identical(state.placements, old state.placements)
  claim if result is some(place) {
    place.basis.is_guess()
      and corrected_to(state, number) is none
      and split_to(state, number) is none
  }

  claim if result is some(place) and place.basis is :opening {
    Int(place.conversation) == state.conversations_started == (old state).conversations_started + 1
  } else {
    state.conversations_started == (old state).conversations_started
  }

  claim if result is some(place) and place.basis is not :opening {
    any earlier: LineNumber {
      earlier < number and state.is_in(earlier, place.conversation)
    }
  }

  // So a line that still starts a conversation keeps that conversation's id.
  claim (result is none) == is_up_to_date(old state, number, limits)
  claim if result is some(place) {
    match guess_for(state, number, limits) {
      some(guessed) => place == guessed
      none => place.basis is :opening
    }
  }

  current = state.placement(number).place
  if not current.basis.is_guess() { return none }

  line = state.line(number)
  match as_guess(line, recent_lines(state, number, line.at, limits)) {
    some(place) => if place == current { none } else { place }
    none => if current.basis is :opening { none } else { as_opening(edit state) }
  }
}

// Whether every line but this one is as it was, or is a reply that has gone to `conversation`.
spec fn only_replies_went_along(
  state: State,
  was: State,
  number: LineNumber,
  conversation: ConversationId,
) -> Bool {
  every other: LineNumber {
    other == number
      or state.placements.row(other) == was.placements.row(other)
      or (was.basis_of(other) is some(:reply(_))
        and state.placements.row(other) == taken_along(was, other, conversation))
  }
}

// Returns how many lines changed conversation, and leaves a review after each.
fn relocate(edit state: State, number: LineNumber, place: Place, limits: Limits) -> Size {
  proved require place.basis is not :reply(_)
  claim if replies_follow(old state) { replies_follow(state) }
  claim if replies_follow(old state) { same_before(state, old state, number) }
  claim state.place_of(number) == place
  claim state.closings_of(number) == (old state).closings_of(number)
  claim only_replies_went_along(state, old state, number, place.conversation)
  claim if replies_follow(old state) {
    every other: LineNumber {
      if other <= number { state.reviews.row(other) == (old state).reviews.row(other) }
    }
  }

  // A line whose guess may have changed is waiting, and so is one that was before.
  claim every other: LineNumber {
    if is_in_channel(state, other) and not is_waiting(state, other) {
      not is_waiting(old state, other)
        and guess_for(state, other, limits) == guess_for(old state, other, limits)
    }
  }

  moved = place_with_replies(edit state, number, place)
  for done, changed in moved {
    invariant if replies_follow(old state) {
      every other: LineNumber {
        if other <= number { state.reviews.row(other) == (old state).reviews.row(other) }
      }
    }

    invariant every other: LineNumber {
      if is_in_channel(state, other) and not is_waiting(state, other) {
        not is_waiting(old state, other) and every earlier in moved[..done] {
          not (Int(earlier) < Int(other) <= Int(earlier) + limits.recent_lines)
        }
      }
    }

    review_after(edit state, changed, changed.plus(limits.recent_lines))
  }

  proof same_guesses(state, old state, limits)
  moved.size
}

fn review_after(edit state: State, number: LineNumber, through: LineNumber) {
  claim every other: LineNumber {
    if is_waiting(old state, other) or (number < other <= through and is_in_channel(state, other)) {
      is_waiting(state, other)
    }
  }

  (first, last) = (number.plus(1), min(through, LineNumber(state.lines.size())))
  is_covered = state.reviews.get(first) is some(review) and review.through >= last
  if first <= last and not is_covered {
    // It's due at once. With the present time here, it would wait if the clock were set back.
    state.reviews.put(first, Review { through: last, due: Moment.epoch() })
  }
}

// Places a line, and takes along its replies, their replies, and so on. Returns the lines that
// changed conversation.
fn place_with_replies(edit state: State, number: LineNumber, place: Place) -> List<LineNumber> {
  proved require place.basis is not :reply(_)
  claim if replies_follow(old state) { replies_follow(state) }
  claim if replies_follow(old state) { same_before(state, old state, number) }
  claim state.place_of(number) == place
  claim state.closings_of(number) == (old state).closings_of(number)
  claim only_replies_went_along(state, old state, number, place.conversation)
  claim if replies_follow(old state) {
    every changed in result { number <= changed }
  }

  claim every other: LineNumber {
    result.has(other) or state.conversation_of(other) == (old state).conversation_of(other)
  }

  conversation = place.conversation
  stays = state.placement(number).place.conversation == conversation
  state.set_place(number, place)
  if stays { return [] }

  var parents: List<LineNumber> = [number], moved = List<LineNumber>()
  while parents.pop() is some(parent) {
    invariant if replies_follow(old state) { replies_follow_except_to(state, parents) }
    invariant every waiting in parents { state.conversation_of(waiting) == conversation }

    invariant if replies_follow(old state) {
      same_before(state, old state, number) and every waiting in parents { number <= waiting }
    }

    invariant if replies_follow(old state) {
      every changed in moved { number <= changed }
    }

    invariant state.place_of(number) == place
    invariant state.closings_of(number) == (old state).closings_of(number)
    invariant only_replies_went_along(state, old state, number, conversation)
    invariant every other: LineNumber {
      moved.has(other)
        or parents.has(other)
        or state.placements.row(other) == (old state).placements.row(other)
    }

    moved.push(parent)
    parents.append(move_direct_replies(edit state, parent, conversation))
  }

  moved
}

spec fn taken_along(state: State, number: LineNumber, conversation: ConversationId) -> Placement? {
  row = try state.placements.row(number)
  Placement { ..row, place: Place { ..row.place, conversation } }
}

fn move_direct_replies(
  edit state: State,
  parent: LineNumber,
  conversation: ConversationId,
) -> List<LineNumber> {
  claim every other: LineNumber {
    result.has(other) == ((old state).basis_of(other) == :reply(parent))
  }

  claim every other: LineNumber {
    state.placements.row(other)
      == if result.has(other) {
        taken_along(old state, other, conversation)
      } else {
        (old state).placements.row(other)
      }
  }

  replies = state.placements.all_with_key(it => it.follows, parent).keys()
  for done, reply in replies {
    invariant every other: LineNumber {
      state.placements.row(other)
        == if replies[..done].has(other) {
          taken_along(old state, other, conversation)
        } else {
          (old state).placements.row(other)
        }
    }

    state.set_place(reply, Place { conversation, basis: :reply(parent) })
  }

  replies
}

fn as_opening(edit state: State) -> Place {
  Place { conversation: state.new_conversation(), basis: :opening }
}

fn as_reply(state: State, number: LineNumber, parent: LineNumber, limits: Limits) -> Place {
  answered = if parent < number { state.placements.get(parent) } else { none }
  conversation = error.check_field("reply_to", answered, "isn't an earlier line").place.conversation
  if state.placements.count_by(it => it.conversation, conversation) >= limits.conversation_lines {
    fail error.conflict("this conversation is too long for more replies", code: "too_long")
  }

  Place { conversation, basis: :reply(parent) }
}

fn as_guess(line: Line, recent: [Earlier]) -> Place? {
  claim if result is some(place) {
    place.basis is :guess(_) and guess.is_among(place.conversation, recent)
  }

  best = try guess.best(line, recent)
  Place { conversation: best.conversation, basis: :guess(best.signals) }
}

// The lines that a guess about this one looks at.
fn recent_lines(state: State, number: LineNumber, at: Moment, limits: Limits) -> List<Earlier> {
  claim every earlier in result {
    any other: LineNumber { other < number and state.is_in(other, earlier.conversation) }
  }

  claim result == lines_between(state, Int(number) - limits.recent_lines, number, at, number)

  first = Int(number) - limits.recent_lines
  var recent = List<Earlier>()
  for other in max(first, 1)..Int(number) {
    line = state.line(LineNumber(other))
    if at - line.at <= recent_time {
      placement = state.placement(LineNumber(other))
      is_closed = placement.closings.was_closed_at(number)
      recent.push(Earlier { line, conversation: placement.place.conversation, is_closed })
    }
  }

  recent
}
