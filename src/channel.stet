// The routes for the channel's lines.

import error
import json { Json }
import tasks
import server/http { Created, Reply, Request, Response, SignedIn }
import server/jobs
import server/saved_state
import server/verbs { Verbs }
import ./accounts
import ./clues { WholeName }
import ./grouping { Draft }
import ./line { Author, ConversationId, Line, LineNumber, LineText }
import ./paging { PageAfter }
import ./quota
import ./reading
import ./roles { Agent }
import ./state { State, database }
import ./views { LinePage, LineView }

pub fn add_routes(edit router: http.Router<Text>) {
  router.read("GET /lines", list)
  router.write("POST /lines", post)
  router.write("POST /lines/:number/move", move_line)
  router.write("POST /lines/:number/split", split_off)
  router.write("POST /read", mark_read)

  // This finishes any regrouping that was too long for its correction's own change.
  router.background(() => {
    jobs.when_due(
      database,
      state => state.reviews.times(it => it.due),
      (state, _, first) => { grouping.review_batch(edit state, first) },
    )
  })
}

fn list(caller: SignedIn<Text>, request: Request, wanted: PageAfter) -> LinePage {
  database.read(request, state => views.line_page(state, caller.id, none, wanted))
}

data NewLine is Json { text: LineText, reply_to: LineNumber? = none }

fn post(caller: SignedIn<Text>, request: Request, new: NewLine) -> Response {
  // Only the store can tell a retry from a new request, so nothing may refuse one ahead of it.
  claim saved_state.Database.write called

  whole_names = whole_names_in(new.text)
  database.write(request, caller, (state, tx) => {
    quota.check_room(state, tx.user_id, tx.now)
    member = error.found(tx.members.get(tx.user_id))
    author = Author { id: tx.user_id, name: member.name, is_agent: roles.is_agent(tx.role) }
    Created(save_post(edit state, author, tx.now, new, whole_names)).respond()
  })
}

// Each @ takes up to 64 lookups, and a line can have thousands. So this runs before the change,
// where other writers would wait for it, and it gives other requests their turns.
fn whole_names_in(text: Str) -> List<WholeName> {
  everyone = database.members()
  var lookups = 0
  clues.find_whole_names(text, name => {
    lookups += 1
    if lookups % 1_000 == 0 { _ = tasks.yield_now() }
    accounts.named(everyone, name) is some(member) and not member.disabled
  })
}

// The line is stored as it was sent, and the reply shows that line.
fn save_post(
  edit state: State,
  author: Author,
  now: Moment,
  new: NewLine,
  whole_names: [WholeName],
) -> LineView {
  claim if new.reply_to is none { succeeds }
  claim if succeeds {
    (old state).lines.row(result.number) is none
      and state.lines.row(result.number) is some(line)
      and (line.author, line.at, line.text, line.reply_to) == (author, now, new.text, new.reply_to)
      and result.is_true_of(state, author.id)
  }

  draft = Draft { author, at: now, text: new.text, reply_to: new.reply_to }
  number = grouping.add_line(edit state, draft, whole_names: whole_names)
  views.line_view(state, author.id, number)
}

data Target is Json { conversation: ConversationId }

fn move_line(agent: Agent, request: Request, number: LineNumber, target: Target) -> Response {
  claim saved_state.Database.write called

  database.write(request, agent.caller, (state, tx) => {
    // The route has checked this too, but the rules' proof only knows the change's own role.
    if not roles.is_agent(tx.role) { fail error.forbidden() }
    grouping.move_line(edit state, number, target.conversation)
    moved_line(state, tx.user_id, number)
  })
}

fn split_off(caller: SignedIn<Text>, request: Request, number: LineNumber) -> Response {
  claim saved_state.Database.write called

  database.write(request, caller, (state, tx) => {
    if roles.is_agent(tx.role) {
      grouping.split_line(edit state, number)
    } else if not grouping.split_own_line(edit state, number, tx.user_id) {
      // Nothing changed, so any reviews that are waiting aren't this request's.
      return http.json_of(200, views.line_view(state, tx.user_id, number))
    }

    moved_line(state, tx.user_id, number)
  })
}

// The answer to a move or a split, which says whether guesses are still being reconsidered.
fn moved_line(state: State, viewer_id: Str, number: LineNumber) -> Response {
  status: u16 = if state.reviews.size() == 0 { 200 } else { 202 }
  http.json_of(status, views.line_view(state, viewer_id, number))
}

type LineNumbers = List<LineNumber> where it.size <= 1_000

// The client names each line that it showed. "This conversation, up to here" would cover the wrong
// lines if it had been regrouped in the meantime.
data Seen is Json { lines: LineNumbers }

fn mark_read(caller: SignedIn<Text>, request: Request, seen: Seen) -> Response {
  claim saved_state.Database.write called

  database.write(request, caller, (state, tx) => {
    reading.mark_read(edit state, tx.user_id, seen.lines, tx.now)
    http.empty(204)
  })
}
