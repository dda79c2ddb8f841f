// Puts each line in a conversation.

import error
import unicode
import ./clues
import ./guess { Earlier }
import ./line { Author, Line, LineNumber, LineText }
import ./state { Placement, State }

// Tests pass smaller limits than these.
pub data Limits {
  // How many lines a guess looks back at.
  recent_lines: Int = 200,
  // A conversation this long takes no more replies, since they all have to move in one change.
  conversation_lines: Int = 10_000,
}

// How far back a guess looks in time.
const recent_time = 24h

pub data Draft { author: Author, at: Moment, text: LineText, reply_to: LineNumber? = none }

pub fn add_line(edit state: State, draft: Draft, limits: Limits = Limits {}) -> LineNumber {
  Draft { author, at, text, reply_to } = draft
  number = LineNumber(state.lines.size() + 1)
  recent = recent_lines(state, number, at, limits)
  speakers = Set.of(recent.map(earlier => unicode.name_key(earlier.line.author.name)))
  line = Line { author, at, text, reply_to, clues: clues.find(text, speakers) }
  placement = if reply_to is some(parent) {
    place_reply(state, parent, limits)
  } else {
    place_by_guess(line, recent)
      else Placement { conversation: state.new_conversation(), basis: :opening }
  }

  state.lines.insert(number, line)
  state.placements.insert(number, placement)
  number
}

fn place_reply(state: State, parent: LineNumber, limits: Limits) -> Placement {
  conversation =
    error.check_field("reply_to", state.placements.get(parent), "isn't a line").conversation
  if state.placements.count_by(it => it.conversation, conversation) >= limits.conversation_lines {
    fail error.conflict("this conversation is too long for more replies", code: "too_long")
  }

  Placement { conversation, basis: :reply(parent) }
}

fn place_by_guess(line: Line, recent: [Earlier]) -> Placement? {
  best = try guess.best(line, recent)
  Placement { conversation: best.conversation, basis: :guess(best.signals) }
}

// The lines that a guess about this one looks at.
fn recent_lines(state: State, number: LineNumber, at: Moment, limits: Limits) -> List<Earlier> {
  var recent = List<Earlier>()
  for row in state.lines.all().from(LineNumber(Int(number) - limits.recent_lines)).before(number) {
    line = row.value()
    if at - line.at <= recent_time {
      recent.push(Earlier { line, conversation: state.placement(row.key()).conversation })
    }
  }

  recent
}
