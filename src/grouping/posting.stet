// Adding a line to the channel.
part of grouping

pub data Draft { author: Author, at: Moment, text: LineText, reply_to: LineNumber? = none }

pub fn add_line(
  edit state: State,
  draft: Draft,
  limits: Limits = Limits {},
  whole_names: [WholeName] = [],
) -> LineNumber {
  claim fails == (draft.reply_to is some(parent) and not takes_replies(old state, parent, limits))
  claim if succeeds {
    Int(result) == (old state).lines.size() + 1
      and (old state).lines.row(result) is none
      and state.lines.row(result) is some(line)
      and Draft { author: line.author, at: line.at, text: line.text, reply_to: line.reply_to }
        == draft
  }

  // No other line is touched.
  claim if succeeds {
    state.lines.differs_only_at((old state).lines, result)
      and state.placements.differs_only_at((old state).placements, result)
  }

  claim keeps_fixed_lines(state, old state)
  claim stays_sound(state, old state, limits)

  Draft { author, at, text, reply_to } = draft
  number = LineNumber(state.lines.size() + 1)
  recent = recent_lines(state, number, at, limits)
  speakers = Set.of(recent.map(earlier => unicode.name_key(earlier.line.author.name)))
  line = Line {
    author,
    at,
    text,
    reply_to,
    clues: clues.find(text, author.name, speakers, whole_names),
  }

  place = if reply_to is some(parent) {
    as_reply(state, number, parent, limits)
  } else {
    as_guess(line, recent) else as_opening(edit state)
  }

  state.lines.insert(number, line)
  state.placements.insert(number, Placement(place))
  proof same_guesses(state, old state, limits)
  number
}

fn as_reply(state: State, number: LineNumber, parent: LineNumber, limits: Limits) -> Place {
  answered = if parent < number { state.placements.get(parent) } else { none }
  conversation = error.check_field("reply_to", answered, "isn't an earlier line").conversation
  if state.placements.count_by(it => it.conversation, conversation) >= limits.conversation_lines {
    fail error.conflict("this conversation is too long for more replies", code: "too_long")
  }

  Place { conversation, basis: :reply(parent) }
}

// The rest is for claims.

// Whether this line exists, and its conversation has room for another reply.
spec fn takes_replies(state: State, parent: LineNumber, limits: Limits) -> Bool {
  Int(parent) <= state.lines.size()
    and state.placements.row(parent) is some(answered)
    and state.placements.count_by(it => it.conversation, answered.conversation)
      < limits.conversation_lines
}
