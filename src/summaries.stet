// The lists of conversations, each with its unread count and its status.

import json { Json }
import ./filters { Filter }
import ./line { ConversationId, LineNumber, is_newest_first }
import ./paging { PageBefore, PageSize }
import ./reading
import ./state { State }
import ./status { Status }
import ./views { LineView }

pub data Summary {
  id: ConversationId,
  status: Status,
  waiting_since: Moment?,
  owner: Text?,
  line_count: Int,
  unread: Int,
  first_line: LineView,
  last_line: LineView,
}

pub Summary is Json { writes_null = true }

// Whether this summary counts each line of its conversation once, and as unread just if the viewer
// hasn't read it, and has the true owner, status and time of waiting.
spec fn Summary.is_true_of(self, state: State, viewer_id: Str) -> Bool {
  numbers = state.lines_in(@id)
  @line_count == numbers.size
    and @unread == numbers.count(number => not reading.is_read(state, viewer_id, number))
    and numbers.first() == @first_line.number
    and numbers.last() == @last_line.number
    and @first_line.is_true_of(state, viewer_id)
    and @last_line.is_true_of(state, viewer_id)
    and @owner == state.owners.row(@id)?.name
    and @status.is_true_of(state, @id)
    and (@waiting_since is none) == (@status is not :waiting)
    and every number: LineNumber {
      if status.waits_longest(state, number, @id) { @waiting_since == state.lines.row(number)?.at }
    }
}

pub fn summary(state: State, viewer_id: Str, id: ConversationId) -> Summary {
  claim result.id == id and result.is_true_of(state, viewer_id)

  numbers = state.lines_in(id)
  Summary {
    id,
    status: status.of(state, id),
    waiting_since: status.first_waiting(state, id).map(number => state.line(number).at),
    owner: state.owners.get(id)?.name,
    line_count: numbers.size,
    unread: numbers.count(number => not reading.has_read(state, viewer_id, number)),
    first_line: views.line_view(state, viewer_id, numbers[0]),
    last_line: views.line_view(state, viewer_id, numbers[numbers.size - 1]),
  }
}

// `stopped_at` is the line at which this page's last conversation is listed, if another page
// follows.
pub data SummaryPage { conversations: List<Summary>, stopped_at: LineNumber? }
pub SummaryPage is Json { stopped_at as "next" }

// Whose lines decide which conversations are listed, and in what order. That's anyone's in the
// conversations that a filter admits, or one member's.
pub type Whose = anyone(Filter) | member(Text)

spec fn counts(state: State, whose: Whose, number: LineNumber) -> Bool {
  match whose {
    :anyone(filter) => state.placements.row(number) is some(placement)
      and filter.admits(state, placement.place.conversation)
    :member(id) => state.is_by(number, id)
  }
}

// Whether this is the latest line that counts in its conversation.
spec fn is_latest(state: State, whose: Whose, number: LineNumber) -> Bool {
  counts(state, whose, number)
    and state.placements.row(number) is some(placement)
    and every later: LineNumber {
      if number < later and state.is_in(later, placement.place.conversation) {
        not counts(state, whose, later)
      }
    }
}

// A conversation is listed where that line is, so it's on this page or a later one if the line is
// before the cursor.
spec fn is_listed(state: State, whose: Whose, before: LineNumber?, number: LineNumber) -> Bool {
  is_latest(state, whose, number) and if before is some(cursor) { number < cursor } else { true }
}

// Whether `numbers` are the listed lines, newest first, with none left out but those beyond `last`.
spec fn are_listed_through(
  state: State,
  whose: Whose,
  before: LineNumber?,
  numbers: [LineNumber],
  last: LineNumber?,
) -> Bool {
  are_right = every number in numbers { is_listed(state, whose, before, number) }
  misses_none = every number: LineNumber {
    if is_listed(state, whose, before, number) {
      numbers.has(number) or (last is some(end) and number < end)
    }
  }

  are_right and is_newest_first(numbers) and misses_none
}

// Whether this page has a summary for the conversation of each of these lines. It says where it
// stopped only if it's full.
pub spec fn SummaryPage.summarizes(
  self,
  state: State,
  viewer_id: Str,
  numbers: [LineNumber],
  limit: PageSize,
) -> Bool {
  numbers.size == @conversations.size <= limit
    and (@stopped_at is none or (numbers.size == limit and @stopped_at == numbers.last()))
    and every at, summary in @conversations {
      state.is_in(numbers[at], summary.id) and summary.is_true_of(state, viewer_id)
    }
}

// A page of the conversations that these lines are in. Pass one more than `limit` if there is one.
pub fn page_at(state: State, viewer_id: Str, found: [LineNumber], limit: PageSize) -> SummaryPage {
  claim result.summarizes(state, viewer_id, found.first_items(limit), limit)
  claim (result.stopped_at is none) == (found.size <= limit)

  (shown, stopped_at) = paging.cut(found, limit)
  SummaryPage {
    conversations: shown.map(
      number => summary(state, viewer_id, state.placement(number).place.conversation)
    ),
    stopped_at,
  }
}

pub fn page(state: State, viewer_id: Str, whose: Whose, wanted: PageBefore) -> SummaryPage {
  claim any shown: List<LineNumber> {
    are_listed_through(state, whose, wanted.before, shown, result.stopped_at)
      and result.summarizes(state, viewer_id, shown, wanted.limit)
  }

  found = match whose {
    :anyone(filter) => latest_of_anyone(state, filter, wanted)
    :member(id) => latest_of_member(state, id, wanted)
  }

  page_at(state, viewer_id, found, wanted.limit)
}

// Returns one more than a page's worth, if there are that many.
fn latest_of_anyone(state: State, filter: Filter, wanted: PageBefore) -> List<LineNumber> {
  claim is_enough_for(state, :anyone(filter), wanted, result)

  whose = Whose.anyone(filter)
  var found = List<LineNumber>()
  for row in state.placements.all().before(wanted.before).reversed() {
    invariant is_found_so_far(state, whose, wanted, found, _rest.rows_left())

    if not is_followed(state, whose, row.key())
        and filter.passes(state, row.value().place.conversation) {
      found.push(row.key())
    }

    if found.size > wanted.limit { break }
  }

  found
}

// The same, going by one member's lines alone.
fn latest_of_member(state: State, id: Str, wanted: PageBefore) -> List<LineNumber> {
  claim is_enough_for(state, :member(id), wanted, result)

  whose = Whose.member(id)
  var found = List<LineNumber>()
  for row in state.lines.all_with_key(it => it.author, id).before(wanted.before).reversed() {
    invariant is_found_so_far(state, whose, wanted, found, _rest.rows_left())

    prove state.is_by(row.key(), id)
    prove if wanted.before is some(cursor) { row.key() < cursor }
    if not is_followed(state, whose, row.key()) { found.push(row.key()) }
    if found.size > wanted.limit { break }
  }

  found
}

spec fn is_enough_for(state: State, whose: Whose, wanted: PageBefore, found: [LineNumber]) -> Bool {
  last = if found.size > wanted.limit { found.last() } else { none }
  are_listed_through(state, whose, wanted.before, found, last)
}

// Whether `found` has the listed lines that a backward walk has passed, with `rest` still to come.
spec fn is_found_so_far<V>(
  state: State,
  whose: Whose,
  wanted: PageBefore,
  found: [LineNumber],
  rest: SpecMap<LineNumber, V>,
) -> Bool {
  are_right = every number in found { is_listed(state, whose, wanted.before, number) }
  misses_none = every number: LineNumber {
    if rest.has(number) {
      (whose is :anyone(_) or counts(state, whose, number))
        and (if wanted.before is some(cursor) { number < cursor } else { true })
        and every done in found { number < done }
    } else {
      found.has(number) or not is_listed(state, whose, wanted.before, number)
    }
  }

  found.size <= wanted.limit and are_right and is_newest_first(found) and misses_none
}

// Whether a line that counts comes after this one in its conversation.
fn is_followed(state: State, whose: Whose, number: LineNumber) -> Bool {
  claim if counts(state, whose, number) { result == not is_latest(state, whose, number) }

  id = state.placement(number).place.conversation
  for row in state.placements.all_with_key(it => it.conversation, id).after(number) {
    invariant every later: LineNumber {
      if number < later and state.is_in(later, id) and counts(state, whose, later) {
        _rest.rows_left().has(later)
      }
    }

    match whose {
      :anyone(_) => return true
      :member(member_id) => if state.line(row.key()).author.id == member_id { return true }
    }
  }

  false
}
