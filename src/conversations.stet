// The routes that show the channel one conversation at a time.

import error
import json { Json }
import server/http { Request, SignedIn }
import server/verbs { Verbs }
import ./line { ConversationId, LineNumber }
import ./reading
import ./roles { Agent }
import ./state { State, database }
import ./views { LinePage, LineView, LinesWanted, PageSize }

pub fn add_routes(edit router: http.Router<Text>) {
  router.read("GET /conversations", list_all)
  router.read("GET /conversations/:id", show)
  router.read("GET /me/conversations", list_own)
  router.read("GET /me/conversation", show_own)
}

fn show(
  caller: SignedIn<Text>,
  request: Request,
  id: ConversationId,
  wanted: LinesWanted,
) -> LinePage {
  database.read(request, state => {
    if not state.has_conversation(id) { fail error.not_found() }
    lines_of(state, caller.id, id, wanted)
  })
}

// The conversation that has the caller's latest line.
fn show_own(caller: SignedIn<Text>, request: Request, wanted: LinesWanted) -> LinePage {
  database.read(request, state => {
    [latest] = state.lines.all_with_key(it => it.author, caller.id).reversed().limit(1).keys()
      else return LinePage { lines: [], next: none }

    lines_of(state, caller.id, state.placement(latest).conversation, wanted)
  })
}

fn lines_of(state: State, viewer_id: Str, id: ConversationId, wanted: LinesWanted) -> LinePage {
  lines = state.placements.all_with_key(it => it.conversation, id)
  numbers = lines.after(wanted.after).limit(wanted.limit + 1).keys()
  views.line_page(state, viewer_id, numbers, wanted.limit)
}

data SummariesWanted is http.Query { before: LineNumber? = none, limit: PageSize = 50 }

data Summary is Json {
  id: ConversationId,
  line_count: Int,
  unread: Int,
  first_line: LineView,
  last_line: LineView,
}

// `next` is the `before` that asks for the following page, if there is one.
data SummaryPage is Json { conversations: List<Summary>, next: LineNumber? }

// Lists each conversation where its latest line is, newest first.
fn list_all(agent: Agent, request: Request, wanted: SummariesWanted) -> SummaryPage {
  database.read(request, state => {
    var latest_lines = List<LineNumber>()
    for row in state.placements.all().before(wanted.before).reversed() {
      if not is_followed(state, row.key(), _ => true) { latest_lines.push(row.key()) }
      if latest_lines.size > wanted.limit { break }
    }

    summary_page(state, agent.caller.id, latest_lines, wanted.limit)
  })
}

// The same, going by the caller's lines alone.
fn list_own(caller: SignedIn<Text>, request: Request, wanted: SummariesWanted) -> SummaryPage {
  database.read(request, state => {
    var latest_lines = List<LineNumber>()
    for row in state.lines
        .all_with_key(it => it.author, caller.id)
        .before(wanted.before)
        .reversed() {
      if not is_followed(state, row.key(), later => state.line(later).author.id == caller.id) {
        latest_lines.push(row.key())
      }

      if latest_lines.size > wanted.limit { break }
    }

    summary_page(state, caller.id, latest_lines, wanted.limit)
  })
}

// Whether a line that `counts` comes after this one in its conversation.
fn is_followed(state: State, number: LineNumber, counts: fn(LineNumber) -> Bool) -> Bool {
  id = state.placement(number).conversation
  state.placements
    .all_with_key(it => it.conversation, id)
    .after(number)
    .any(row => counts(row.key()))
}

fn summary_page(
  state: State,
  viewer_id: Str,
  latest_lines: [LineNumber],
  limit: PageSize,
) -> SummaryPage {
  (shown, next) = views.cut_page(latest_lines, limit)
  ids = shown.map(number => state.placement(number).conversation)
  SummaryPage { conversations: ids.map(id => summary(state, viewer_id, id)), next }
}

fn summary(state: State, viewer_id: Str, id: ConversationId) -> Summary {
  numbers = state.placements.all_with_key(it => it.conversation, id).keys()
  Summary {
    id,
    line_count: numbers.size,
    unread: numbers.count(number => not reading.has_read(state, viewer_id, number)),
    first_line: views.line_view(state, viewer_id, numbers[0]),
    last_line: views.line_view(state, viewer_id, numbers[numbers.size - 1]),
  }
}
