// What clients are sent. These are separate from the stored rows, so that a new stored field isn't
// sent by accident.

import json { Json }
import ./guess { Signal }
import ./line { ConversationId, LineNumber, is_oldest_first }
import ./paging { PageAfter }
import ./reading
import ./state { State }

pub type PlacedBy = guess | reply | agent | author

pub data LineView is Json {
  number: LineNumber,
  author: Text,
  is_from_agent: Bool,
  at: Moment,
  text: Text,
  reply_to: LineNumber?,
  conversation: ConversationId,
  placed_by: PlacedBy,
  signals: List<Signal>,
  is_read: Bool,
}

// `stopped_at` is this page's last line, if another page follows.
pub data LinePage { lines: List<LineView>, stopped_at: LineNumber? }
pub LinePage is Json { stopped_at as "next" }

// Whether this view shows its line as it's stored, and as read just if the viewer has read it.
pub spec fn LineView.is_true_of(self, state: State, viewer_id: Str) -> Bool {
  state.lines.row(@number) is some(line)
    and state.placements.row(@number) is some(placement)
    and @author == line.author.name
    and @is_from_agent == line.author.is_agent
    and @at == line.at
    and @text == line.text
    and @reply_to == line.reply_to
    and @conversation == placement.conversation
    and (@placed_by is :agent) == (placement.basis is :correction)
    and (@placed_by is :author) == (placement.basis is :own_split)
    and (@placed_by is :reply) == (placement.basis is :reply(_))
    and @is_read == reading.is_read(state, viewer_id, @number)
}

pub fn line_view(state: State, viewer_id: Str, number: LineNumber) -> LineView {
  claim result.number == number and result.is_true_of(state, viewer_id)

  line = state.line(number)
  placement = state.placement(number)
  LineView {
    number,
    author: line.author.name,
    is_from_agent: line.author.is_agent,
    at: line.at,
    text: line.text,
    reply_to: line.reply_to,
    conversation: placement.conversation,
    placed_by: match placement.basis {
      :opening | :guess(_) => :guess
      :reply(_) => :reply
      :correction => :agent
      :own_split => :author
    },
    signals: if placement.basis is :guess(signals) { signals } else { [] },
    is_read: reading.has_read(state, viewer_id, number),
  }
}

// Whether the line is in the conversation `only`, or with none in the channel, and past the cursor.
pub spec fn is_listed(
  state: State,
  only: ConversationId?,
  after: LineNumber?,
  number: LineNumber,
) -> Bool {
  (if only is some(id) { state.is_in(number, id) } else { state.lines.row(number) is not none })
    and (if after is some(cursor) { cursor < number } else { true })
}

// Whether this page has the listed lines and no others, in the channel's order. It stops short of
// the last one only if it's full, and then says where.
pub spec fn LinePage.is_true_of(
  self,
  state: State,
  viewer_id: Str,
  only: ConversationId?,
  wanted: PageAfter,
) -> Bool {
  are_right = every view in @lines {
    is_listed(state, only, wanted.after, view.number) and view.is_true_of(state, viewer_id)
  }

  are_in_order = every later in 0..@lines.size {
    every earlier in 0..later { @lines[earlier].number < @lines[later].number }
  }

  misses_none = every number: LineNumber {
    if is_listed(state, only, wanted.after, number) {
      (@stopped_at is some(last) and last < number) or any view in @lines { view.number == number }
    }
  }

  ends_right = if @stopped_at is some(last) {
    @lines.size == wanted.limit and @lines[wanted.limit - 1].number == last
  } else {
    @lines.size <= wanted.limit
  }

  are_right and are_in_order and misses_none and ends_right
}

// A page of the conversation `only`, or with none of the whole channel.
pub fn line_page(
  state: State,
  viewer_id: Str,
  only: ConversationId?,
  wanted: PageAfter,
) -> LinePage {
  claim result.is_true_of(state, viewer_id, only, wanted)

  numbers = first_listed(state, only, wanted.after, wanted.limit + 1)
  (shown, stopped_at) = paging.cut(numbers, wanted.limit)
  LinePage { lines: shown.map(number => line_view(state, viewer_id, number)), stopped_at }
}

fn first_listed(
  state: State,
  only: ConversationId?,
  after: LineNumber?,
  count: Int,
) -> List<LineNumber> {
  proved require 1 <= count <= 201
  claim result.size <= count
  claim every number in result { is_listed(state, only, after, number) }
  claim is_oldest_first(result)
  claim every number: LineNumber {
    if is_listed(state, only, after, number) {
      result.has(number) or (result.size == count and result[count - 1] < number)
    }
  }

  match only {
    some(id) =>
      state.placements.all_with_key(it => it.conversation, id).after(after).limit(count).keys()
    none => state.lines.all().after(after).limit(count).keys()
  }
}

// A page of the conversation that has this member's latest line.
pub fn own_page(state: State, member_id: Str, wanted: PageAfter) -> LinePage {
  claim every latest: LineNumber {
    if state.is_by(latest, member_id)
        and every number: LineNumber { number <= latest or not state.is_by(number, member_id) } {
      state.placements.row(latest) is some(placement)
        and result.is_true_of(state, member_id, placement.conversation, wanted)
    }
  }

  claim result.lines.is_empty() or any number: LineNumber { state.is_by(number, member_id) }

  [latest] = state.lines.all_with_key(it => it.author, member_id).reversed().limit(1).keys()
    else return LinePage { lines: [], stopped_at: none }

  line_page(state, member_id, state.placement(latest).conversation, wanted)
}
