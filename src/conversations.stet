// The routes that take the channel one conversation at a time.

import error
import server/http { Request, Response, SignedIn }
import server/saved_state
import server/verbs { Verbs }
import ./line { ConversationId }
import ./resolving
import ./roles { Agent }
import ./state { database }
import ./summaries { SummariesWanted, SummaryPage }
import ./views { LinePage, LinesWanted }

pub fn add_routes(edit router: http.Router<Text>) {
  router.read("GET /conversations", list_all)
  router.read("GET /conversations/:id", show)
  router.read("GET /me/conversations", list_own)
  router.read("GET /me/conversation", show_own)
  router.write("POST /conversations/:id/resolve", resolve)
}

fn show(
  caller: SignedIn<Text>,
  request: Request,
  id: ConversationId,
  wanted: LinesWanted,
) -> LinePage {
  database.read(request, state => {
    if not state.has_conversation(id) { fail error.not_found() }
    views.line_page(state, caller.id, id, wanted)
  })
}

fn show_own(caller: SignedIn<Text>, request: Request, wanted: LinesWanted) -> LinePage {
  database.read(request, state => views.own_page(state, caller.id, wanted))
}

fn list_all(agent: Agent, request: Request, wanted: SummariesWanted) -> SummaryPage {
  database.read(request, state => summaries.page(state, agent.caller.id, :anyone, wanted))
}

fn list_own(caller: SignedIn<Text>, request: Request, wanted: SummariesWanted) -> SummaryPage {
  database.read(request, state => summaries.page(state, caller.id, :member(caller.id), wanted))
}

fn resolve(caller: SignedIn<Text>, request: Request, id: ConversationId) -> Response {
  claim saved_state.Database.write called

  database.write(request, caller, (state, tx) => {
    resolving.resolve(edit state, id, tx.user_id, roles.is_agent(tx.role))
    http.json_of(200, summaries.summary(state, tx.user_id, id))
  })
}
