// Puts each line in a conversation.

import error
import unicode
import ./clues
import ./guess { Earlier }
import ./line { Author, ConversationId, Line, LineNumber, LineText }
import ./state { Placement, State }

// Tests pass smaller limits than these.
pub data Limits {
  // How many lines a guess looks back at.
  recent_lines: Int = 200,
  // A conversation this long takes no more replies, since they all have to move in one change.
  conversation_lines: Int = 10_000,
}

// How far back a guess looks in time.
const recent_time = 24h

pub data Draft { author: Author, at: Moment, text: LineText, reply_to: LineNumber? = none }

pub fn add_line(edit state: State, draft: Draft, limits: Limits = Limits {}) -> LineNumber {
  Draft { author, at, text, reply_to } = draft
  number = LineNumber(state.lines.size() + 1)
  recent = recent_lines(state, number, at, limits)
  speakers = Set.of(recent.map(earlier => unicode.name_key(earlier.line.author.name)))
  line = Line { author, at, text, reply_to, clues: clues.find(text, speakers) }
  placement = if reply_to is some(parent) {
    place_reply(state, parent, limits)
  } else {
    place_by_guess(line, recent)
      else Placement { conversation: state.new_conversation(), basis: :opening }
  }

  state.lines.insert(number, line)
  state.placements.insert(number, placement)
  number
}

// An agent's correction. With no `target`, the line starts a conversation.
pub fn move_line(edit state: State, number: LineNumber, target: ConversationId?) {
  if not state.lines.has(number) { fail error.not_found() }
  if target is some(existing) { hold_first_line(edit state, existing) }
  conversation = target else state.new_conversation()
  place_with_replies(edit state, number, Placement { conversation, basis: :correction })
}

// An agent who moves a line to a conversation means it to be with what's there. So its first line
// stops being a guess, or a new guess could take the rest away and leave the moved line alone.
fn hold_first_line(edit state: State, conversation: ConversationId) {
  [first] = state.placements.all_with_key(it => it.conversation, conversation).limit(1).keys()
    else fail error.conflict("that conversation has no lines", code: "no_such_conversation")

  if state.placement(first).basis.is_guess() {
    state.placements.put(first, Placement { conversation, basis: :correction })
  }
}

// Places a line, and takes along its replies, their replies, and so on.
fn place_with_replies(edit state: State, number: LineNumber, placement: Placement) {
  conversation = placement.conversation
  state.placements.put(number, placement)
  var parents: List<LineNumber> = [number]
  while parents.pop() is some(parent) {
    for reply in state.placements.all_with_key(it => it.follows, parent).keys() {
      state.placements.put(reply, Placement { conversation, basis: :reply(parent) })
      parents.push(reply)
    }
  }
}

fn place_reply(state: State, parent: LineNumber, limits: Limits) -> Placement {
  conversation =
    error.check_field("reply_to", state.placements.get(parent), "isn't a line").conversation
  if state.placements.count_by(it => it.conversation, conversation) >= limits.conversation_lines {
    fail error.conflict("this conversation is too long for more replies", code: "too_long")
  }

  Placement { conversation, basis: :reply(parent) }
}

fn place_by_guess(line: Line, recent: [Earlier]) -> Placement? {
  best = try guess.best(line, recent)
  Placement { conversation: best.conversation, basis: :guess(best.signals) }
}

// The lines that a guess about this one looks at.
fn recent_lines(state: State, number: LineNumber, at: Moment, limits: Limits) -> List<Earlier> {
  var recent = List<Earlier>()
  for row in state.lines.all().from(LineNumber(Int(number) - limits.recent_lines)).before(number) {
    line = row.value()
    if at - line.at <= recent_time {
      recent.push(Earlier { line, conversation: state.placement(row.key()).conversation })
    }
  }

  recent
}
