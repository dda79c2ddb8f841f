// Looks up lines and conversations. The spec functions are the words that claims use for them.
part of state

// Returns a line that's known to exist. Check a client's number first.
pub fn State.line(self, number: LineNumber) -> Line {
  @lines.get(number) else panic("a line is never removed")
}

// The same for its placement.
pub fn State.placement(self, number: LineNumber) -> Placement {
  @placements.get(number) else panic("every line is in a conversation")
}

// The same for its author, without copying its text.
pub fn State.author(self, number: LineNumber) -> Author {
  @lines.read(number, line => line.author) else panic("a line is never removed")
}

// The time of a closing or a split that happens now.
pub fn State.latest_line(self) -> LineNumber { LineNumber(@lines.size()) }

pub spec fn State.place_of(self, number: LineNumber) -> Place? { @placements.row(number)?.place() }

pub spec fn State.conversation_of(self, number: LineNumber) -> ConversationId? {
  @placements.row(number)?.conversation
}

pub spec fn State.basis_of(self, number: LineNumber) -> Basis? { @placements.row(number)?.basis }

pub spec fn State.closings_of(self, number: LineNumber) -> Closings? {
  @placements.row(number)?.closings()
}

pub spec fn State.is_from_agent(self, number: LineNumber) -> Bool {
  @lines.row(number) is some(line) and line.author.is_agent
}

pub spec fn State.is_by(self, number: LineNumber, member_id: Str) -> Bool {
  @lines.row(number) is some(line) and line.author.id == member_id
}

pub spec fn State.is_in(self, number: LineNumber, id: ConversationId) -> Bool {
  @placements.row(number) is some(placement) and placement.conversation == id
}

pub spec fn State.is_open(self, number: LineNumber) -> Bool { is_open_now(@closings_of(number)) }

pub fn State.has_conversation(self, id: ConversationId) -> Bool {
  claim result == any number: LineNumber { @is_in(number, id) }

  @placements.count_by(it => it.conversation, id) > 0
}

// The lines of a conversation, in the channel's order.
pub fn State.lines_in(self, id: ConversationId) -> List<LineNumber> {
  claim every number: LineNumber { result.has(number) == @is_in(number, id) }
  claim is_oldest_first(result)

  @placements.all_with_key(it => it.conversation, id).keys()
}

pub fn State.first_line_in(self, id: ConversationId) -> LineNumber? {
  claim if result is some(first) { @is_in(first, id) }
  claim every number: LineNumber {
    if @is_in(number, id) { result is some(first) and first <= number }
  }

  @placements.all_with_key(it => it.conversation, id).limit(1).keys().first()
}

// Whether this line is in the conversation, and isn't there as a reply.
pub spec fn State.stands_in(self, number: LineNumber, id: ConversationId) -> Bool {
  @is_in(number, id) and @basis_of(number) is not some(:reply(_))
}

// Whether `first` begins its conversation, and `next` is the earliest line there that wouldn't go
// along with it. Any lines between them are replies to it, or to each other.
pub spec fn State.leaves_behind(self, first: LineNumber, next: LineNumber) -> Bool {
  id = @conversation_of(first) else return false
  first < next and @stands_in(next, id) and every other: LineNumber {
    if other < first {
      not @is_in(other, id)
    } else {
      not (first < other < next and @stands_in(other, id))
    }
  }
}

// The line that's fixed where it is if this one is split off.
pub fn State.left_behind_by(self, number: LineNumber) -> LineNumber? {
  claim every next: LineNumber { (result == next) == @leaves_behind(number, next) }

  // With none, either the line isn't the first, or only replies follow it.
  claim if result is none and @conversation_of(number) is some(own) {
    (any earlier: LineNumber { earlier < number and @is_in(earlier, own) })
      or every later: LineNumber { later <= number or not @stands_in(later, own) }
  }

  id = try @placements.get(number)?.conversation
  if @first_line_in(id) != number { return none }
  for row in @placements.all_with_key(it => it.conversation, id).after(number) {
    invariant every other: LineNumber {
      if number < other and @stands_in(other, id) { _rest.rows_left().has(other) }
    }

    if row.value().basis is not :reply(_) { return row.key() }
  }

  none
}
