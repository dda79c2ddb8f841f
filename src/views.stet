// What clients are sent. These are separate from the stored rows, so that a new stored field isn't
// sent by accident.

import json { Json }
import server/http
import ./guess { Signal }
import ./line { ConversationId, LineNumber }
import ./reading
import ./state { State }

pub type PageSize = Int where 1 <= it <= 200

pub data LinesWanted is http.Query { after: LineNumber? = none, limit: PageSize = 50 }

pub type PlacedBy = guess | reply | agent

pub data LineView is Json {
  number: LineNumber,
  author: Text,
  is_from_agent: Bool,
  at: Moment,
  text: Text,
  reply_to: LineNumber?,
  conversation: ConversationId,
  placed_by: PlacedBy,
  signals: List<Signal>,
  is_read: Bool,
}

// `next` is the `after` that asks for the following page, if there is one.
pub data LinePage is Json { lines: List<LineView>, next: LineNumber? }

pub fn line_view(state: State, viewer_id: Str, number: LineNumber) -> LineView {
  line = state.line(number)
  placement = state.placement(number)
  LineView {
    number,
    author: line.author.name,
    is_from_agent: line.author.is_agent,
    at: line.at,
    text: line.text,
    reply_to: line.reply_to,
    conversation: placement.conversation,
    placed_by: match placement.basis {
      :opening | :guess(_) => :guess
      :reply(_) => :reply
      :correction => :agent
    },
    signals: if placement.basis is :guess(signals) { signals } else { [] },
    is_read: reading.has_read(state, viewer_id, number),
  }
}

// Returns a page's numbers and its `next`. Pass one more number than `limit` if there is one, to
// show that another page follows.
pub fn cut_page(numbers: [LineNumber], limit: PageSize) -> ([LineNumber], LineNumber?) {
  if numbers.size > limit { (numbers[..limit], numbers[limit - 1]) } else { (numbers, none) }
}

pub fn line_page(state: State, viewer_id: Str, numbers: [LineNumber], limit: PageSize) -> LinePage {
  (shown, next) = cut_page(numbers, limit)
  LinePage { lines: shown.map(number => line_view(state, viewer_id, number)), next }
}
