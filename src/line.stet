// A line of the channel, as it was written.

import unicode
import ./clues { Clues }

// A line's position in the channel. The first line is number 1.
pub type LineNumber = distinct Int

pub fn LineNumber.plus(self, lines: Int) -> LineNumber { LineNumber(Int(self) + lines) }

// Whether these are in the channel's order, with none twice.
pub spec fn is_oldest_first(numbers: [LineNumber]) -> Bool {
  every later in 0..numbers.size {
    every earlier in 0..later { numbers[earlier] < numbers[later] }
  }
}

pub spec fn is_newest_first(numbers: [LineNumber]) -> Bool {
  every later in 0..numbers.size {
    every earlier in 0..later { numbers[earlier] > numbers[later] }
  }
}

pub type ConversationId = distinct Int

pub type LineText = Text
  where it.size <= 4_000 and not unicode.trim(it).is_empty(),
    "must be 1 to 4,000 bytes, and not blank"

// Who wrote a line, as they were at the time.
pub data Author { id: Text, name: Text, is_agent: Bool }

pub data Line {
  author: Author,
  at: Moment,
  text: LineText,
  reply_to: LineNumber? = none,
  clues: Clues,
}
