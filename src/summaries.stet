// The lists of conversations, each with its unread count and its status.

import json { Json }
import ./filters { Filter }
import ./line { ConversationId, LineNumber, is_newest_first }
import ./paging { PageBefore, PageSize }
import ./reading
import ./state { State }
import ./status { Status }
import ./views { LineView }

pub data Summary {
  id: ConversationId,
  status: Status,
  waiting_since: Moment?,
  owner: Text?,
  line_count: Int,
  unread: Int,
  first_line: LineView,
  last_line: LineView,
}

pub Summary is Json { writes_null = true }

// Whether this summary counts each line of its conversation once, and as unread just if the viewer
// hasn't read it, and has the true owner, status and time of waiting.
spec fn Summary.is_true_of(self, state: State, viewer_id: Str) -> Bool {
  numbers = state.lines_in(@id)
  @line_count == numbers.size
    and @unread == numbers.count(number => not reading.is_read(state, viewer_id, number))
    and numbers.first() == @first_line.number
    and numbers.last() == @last_line.number
    and @first_line.is_true_of(state, viewer_id)
    and @last_line.is_true_of(state, viewer_id)
    and @owner == state.owners.row(@id)?.name
    and @status.is_true_of(state, @id)
    and (@waiting_since is none) == (@status is not :waiting)
    and every number: LineNumber {
      if status.waits_longest(state, number, @id) { @waiting_since == state.lines.row(number)?.at }
    }
}

pub fn summary(state: State, viewer_id: Str, id: ConversationId) -> Summary {
  claim result.id == id and result.is_true_of(state, viewer_id)

  numbers = state.lines_in(id)
  first_waiting = status.first_waiting(state, id)
  Summary {
    id,
    status: status.given(state, id, first_waiting),
    waiting_since: first_waiting.map(number => state.line(number).at),
    owner: state.owners.get(id)?.name,
    line_count: numbers.size,
    unread: numbers.count(number => not reading.has_read(state, viewer_id, number)),
    first_line: views.line_view(state, viewer_id, numbers[0]),
    last_line: views.line_view(state, viewer_id, numbers[numbers.size - 1]),
  }
}

// `stopped_at` is the line at which this page's last conversation is listed, if another page
// follows.
pub data SummaryPage { conversations: List<Summary>, stopped_at: LineNumber? }
pub SummaryPage is Json { stopped_at as "next" }

// Whose lines decide which conversations are listed, and in what order. That's anyone's in the
// conversations that a filter admits, or the viewer's own.
pub type Whose = anyone(Filter) | viewer

// One list, as one member sees it.
data Listing { viewer_id: Text, whose: Whose }

spec fn counts(state: State, listing: Listing, number: LineNumber) -> Bool {
  match listing.whose {
    :anyone(filter) => state.placements.row(number) is some(placement)
      and filter.admits(state, listing.viewer_id, placement.conversation)
    :viewer => state.is_by(number, listing.viewer_id)
  }
}

// Whether this is the latest line that counts in its conversation.
spec fn is_latest(state: State, listing: Listing, number: LineNumber) -> Bool {
  counts(state, listing, number)
    and state.placements.row(number) is some(placement)
    and every later: LineNumber {
      if number < later and state.is_in(later, placement.conversation) {
        not counts(state, listing, later)
      }
    }
}

// A conversation is listed where that line is, so it's on this page or a later one if the line is
// before the cursor.
spec fn is_listed(state: State, listing: Listing, before: LineNumber?, number: LineNumber) -> Bool {
  is_latest(state, listing, number) and is_before(number, before)
}

// Whether `numbers` are the listed lines, newest first, with none left out but those beyond `last`.
spec fn are_listed_through(
  state: State,
  listing: Listing,
  before: LineNumber?,
  numbers: [LineNumber],
  last: LineNumber?,
) -> Bool {
  are_right = every number in numbers { is_listed(state, listing, before, number) }
  misses_none = every number: LineNumber {
    if is_listed(state, listing, before, number) {
      numbers.has(number) or (last is some(end) and number < end)
    }
  }

  are_right and is_newest_first(numbers) and misses_none
}

// Whether this page has a summary for the conversation of each of these lines. It says where it
// stopped only if it's full.
pub spec fn SummaryPage.summarizes(
  self,
  state: State,
  viewer_id: Str,
  numbers: [LineNumber],
  limit: PageSize,
) -> Bool {
  numbers.size == @conversations.size <= limit
    and (@stopped_at is none or (numbers.size == limit and @stopped_at == numbers.last()))
    and every at, summary in @conversations {
      state.is_in(numbers[at], summary.id) and summary.is_true_of(state, viewer_id)
    }
}

// A page of the conversations that these lines are in. Pass one more than `limit` if there is one.
pub fn page_at(state: State, viewer_id: Str, found: [LineNumber], limit: PageSize) -> SummaryPage {
  claim result.summarizes(state, viewer_id, found.first_items(limit), limit)
  claim (result.stopped_at is none) == (found.size <= limit)

  (shown, stopped_at) = paging.cut(found, limit)
  SummaryPage {
    conversations: shown.map(
      number => summary(state, viewer_id, state.placement(number).conversation)
    ),
    stopped_at,
  }
}

pub fn page(state: State, viewer_id: Str, whose: Whose, wanted: PageBefore) -> SummaryPage {
  claim any shown: List<LineNumber> {
    are_listed_through(state, Listing { viewer_id, whose }, wanted.before, shown, result.stopped_at)
      and result.summarizes(state, viewer_id, shown, wanted.limit)
  }

  found = latest_lines(state, Listing { viewer_id, whose }, wanted)
  page_at(state, viewer_id, found, wanted.limit)
}

// The listed lines, newest first. Returns one more than a page's worth, if there are that many.
fn latest_lines(state: State, listing: Listing, wanted: PageBefore) -> List<LineNumber> {
  claim are_listed_through(
    state,
    listing,
    wanted.before,
    result,
    if result.size > wanted.limit { result.last() } else { none },
  )

  var found = List<LineNumber>(), cursor = wanted.before
  loop {
    invariant found.size <= wanted.limit
      and is_found_down_to(state, listing, wanted.before, found, cursor)

    batch = lines_before(state, listing, cursor)
    for done, number in batch {
      invariant found.size <= wanted.limit
        and is_found_down_to(state, listing, wanted.before, found, batch[..done].last() else cursor)

      if not is_followed(state, listing, number) and passes(state, listing, number) {
        found.push(number)
      }

      if found.size > wanted.limit { return found }
    }

    cursor = batch.last() else return found
  }
}

// How many lines are fetched at a time. Any number gives the same pages.
const batch_size = 64

// The next few lines that could count, newest first.
fn lines_before(state: State, listing: Listing, cursor: LineNumber?) -> List<LineNumber> {
  claim is_newest_first(result)
  claim every number in result {
    is_before(number, cursor) and (listing.whose is :anyone(_) or counts(state, listing, number))
  }

  claim every number: LineNumber {
    if counts(state, listing, number) and is_before(number, cursor) {
      result.has(number) or (result.last() is some(last) and number < last)
    }
  }

  match listing.whose {
    :anyone(_) => {
      rows = state.placements.all().before(cursor)
      prove every number: LineNumber {
        rows.plan.rows.has(number)
          == (state.placements.row(number) is not none and is_before(number, cursor))
      }

      rows.reversed().limit(batch_size).keys()
    }
    :viewer => {
      rows = state.lines.all_with_key(it => it.author, listing.viewer_id).before(cursor)
      prove every number: LineNumber {
        rows.plan.rows.has(number)
          == (state.is_by(number, listing.viewer_id) and is_before(number, cursor))
      }

      rows.reversed().limit(batch_size).keys()
    }
  }
}

fn passes(state: State, listing: Listing, number: LineNumber) -> Bool {
  match listing.whose {
    :anyone(filter) => filter.passes(state, listing.viewer_id, state.placement(number).conversation)
    :viewer => true
  }
}

spec fn is_before(number: LineNumber, cursor: LineNumber?) -> Bool {
  if cursor is some(end) { number < end } else { true }
}

// Whether `found` has just the listed lines that aren't before `cursor`, newest first.
spec fn is_found_down_to(
  state: State,
  listing: Listing,
  before: LineNumber?,
  found: [LineNumber],
  cursor: LineNumber?,
) -> Bool {
  are_right = every number in found {
    is_listed(state, listing, before, number) and not is_before(number, cursor)
  }

  misses_none = every number: LineNumber {
    if is_listed(state, listing, before, number) { found.has(number) or is_before(number, cursor) }
  }

  is_on_page = if before is some(start) { cursor is some(end) and end <= start } else { true }
  are_right and is_newest_first(found) and misses_none and is_on_page
}

// Whether a line that counts comes after this one in its conversation.
fn is_followed(state: State, listing: Listing, number: LineNumber) -> Bool {
  claim if counts(state, listing, number) { result == not is_latest(state, listing, number) }

  id = state.placement(number).conversation
  for row in state.placements.all_with_key(it => it.conversation, id).after(number) {
    invariant every later: LineNumber {
      if number < later and state.is_in(later, id) and counts(state, listing, later) {
        _rest.rows_left().has(later)
      }
    }

    match listing.whose {
      :anyone(_) => return true
      :viewer => if state.author(row.key()).id == listing.viewer_id { return true }
    }
  }

  false
}
