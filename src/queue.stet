// The conversations that are waiting for an agent, with the one that has waited longest first.

import ./filters { Filter }
import ./line { ConversationId, LineNumber, is_oldest_first }
import ./paging { PageAfter }
import ./state { State }
import ./status
import ./summaries { SummaryPage }

// A conversation is listed where its earliest waiting line is, so it's on this page or a later one
// if that line is past the cursor.
spec fn is_listed(
  state: State,
  viewer_id: Str,
  filter: Filter,
  after: LineNumber?,
  number: LineNumber,
) -> Bool {
  state.placements.row(number) is some(placement)
    and status.waits_longest(state, number, placement.conversation)
    and filter.admits(state, viewer_id, placement.conversation)
    and if after is some(cursor) { cursor < number } else { true }
}

// Whether `numbers` are the listed lines, oldest first, with none left out but those beyond `last`.
spec fn are_listed_through(
  state: State,
  viewer_id: Str,
  filter: Filter,
  after: LineNumber?,
  numbers: [LineNumber],
  last: LineNumber?,
) -> Bool {
  are_right = every number in numbers { is_listed(state, viewer_id, filter, after, number) }
  misses_none = every number: LineNumber {
    if is_listed(state, viewer_id, filter, after, number) {
      numbers.has(number) or (last is some(end) and end < number)
    }
  }

  are_right and is_oldest_first(numbers) and misses_none
}

pub fn page(state: State, viewer_id: Str, filter: Filter, wanted: PageAfter) -> SummaryPage {
  claim any shown: List<LineNumber> {
    are_listed_through(state, viewer_id, filter, wanted.after, shown, result.stopped_at)
      and result.summarizes(state, viewer_id, shown, wanted.limit)
  }

  // Nobody is shown who isn't waiting, and nobody is shown twice.
  claim every later, summary in result.conversations {
    summary.status is :waiting
      and every earlier in 0..later { result.conversations[earlier].id != summary.id }
  }

  summaries.page_at(
    state,
    viewer_id,
    longest_waiting(state, viewer_id, filter, wanted),
    wanted.limit,
  )
}

// Nobody is forgotten: a conversation that's shown as waiting has just one line to be listed at.
pub proof fn has_one_place(state: State, viewer_id: Text, id: ConversationId) {
  claim if status.of(state, id) returns shown {
    if status.first_waiting(state, id) returns first {
      (shown is :waiting) == (first is not none) and every number: LineNumber {
        (state.is_in(number, id) and is_listed(state, viewer_id, Filter {}, none, number))
          == (number == first)
      }
    }
  }
}

// Returns one more than a page's worth, if there are that many. It walks only the open lines, so
// it never meets a resolved conversation.
fn longest_waiting(
  state: State,
  viewer_id: Str,
  filter: Filter,
  wanted: PageAfter,
) -> List<LineNumber> {
  claim are_listed_through(
    state,
    viewer_id,
    filter,
    wanted.after,
    result,
    if result.size > wanted.limit { result.last() } else { none },
  )

  var found = List<LineNumber>(), waiting_since = Map<ConversationId, LineNumber?>()
  for row in state.placements.all_with_key(it => it.is_open, true).after(wanted.after) {
    invariant found.size <= wanted.limit and is_oldest_first(found)
    invariant every number in found { is_listed(state, viewer_id, filter, wanted.after, number) }
    invariant every number: LineNumber {
      if _rest.rows_left().has(number) {
        (if wanted.after is some(cursor) { cursor < number } else { true })
          and every done in found { done < number }
      } else {
        found.has(number) or not is_listed(state, viewer_id, filter, wanted.after, number)
      }
    }

    invariant every id: ConversationId {
      if waiting_since.get(id) is some(first) { status.is_first_waiting(state, id, first) }
    }

    id = row.value().conversation
    first = waiting_since.get_or_insert_by(id, () => status.first_waiting(state, id))
    if first == row.key() and filter.passes(state, viewer_id, id) { found.push(row.key()) }
    if found.size > wanted.limit { break }
  }

  found
}
