// The routes that take the channel one conversation at a time.

import error
import server/http { Request, Response, SignedIn }
import server/saved_state
import server/verbs { Verbs }
import ./filters { Filter, OwnerWanted, StatusWanted }
import ./line { ConversationId }
import ./owners
import ./paging { PageAfter, PageBefore }
import ./queue
import ./resolving
import ./roles { Agent }
import ./state { Owner, database }
import ./summaries { SummaryPage }
import ./views { LinePage }

pub fn add_routes(edit router: http.Router<Text>) {
  router.read("GET /conversations", list_all)
  router.read("GET /conversations/:id", show)
  router.read("GET /me/conversations", list_own)
  router.read("GET /me/conversation", show_own)
  router.read("GET /queue", list_waiting)
  router.write("PUT /conversations/:id/owner", take_on)
  router.write("DELETE /conversations/:id/owner", clear_owner)

  // Guesses can make a conversation of any length, and all of its lines are closed in one change.
  router.with(http.Options { cpu: 20s }, group => {
    group.write("POST /conversations/:id/resolve", resolve)
  })
}

fn show(
  caller: SignedIn<Text>,
  request: Request,
  id: ConversationId,
  wanted: PageAfter,
) -> LinePage {
  database.read(request, state => {
    if not state.has_conversation(id) { fail error.not_found() }
    views.line_page(state, caller.id, id, wanted)
  })
}

fn show_own(caller: SignedIn<Text>, request: Request, wanted: PageAfter) -> LinePage {
  database.read(request, state => views.own_page(state, caller.id, wanted))
}

fn list_all(
  agent: Agent,
  request: Request,
  wanted: PageBefore,
  by_status: StatusWanted,
  by_owner: OwnerWanted,
) -> SummaryPage {
  filter = Filter { status: by_status.status, owner: by_owner.owner }
  database.read(request, state => summaries.page(state, agent.caller.id, :anyone(filter), wanted))
}

fn list_own(caller: SignedIn<Text>, request: Request, wanted: PageBefore) -> SummaryPage {
  database.read(request, state => summaries.page(state, caller.id, :viewer, wanted))
}

fn list_waiting(
  agent: Agent,
  request: Request,
  wanted: PageAfter,
  by_owner: OwnerWanted,
) -> SummaryPage {
  filter = Filter { owner: by_owner.owner }
  database.read(request, state => queue.page(state, agent.caller.id, filter, wanted))
}

fn resolve(caller: SignedIn<Text>, request: Request, id: ConversationId) -> Response {
  claim saved_state.Database.write called

  database.write(request, caller, (state, tx) => {
    resolving.resolve(edit state, id, tx.user_id, roles.is_agent(tx.role))
    http.json_of(200, summaries.summary(state, tx.user_id, id))
  })
}

fn take_on(agent: Agent, request: Request, id: ConversationId) -> Response {
  claim saved_state.Database.write called

  database.write(request, agent.caller, (state, tx) => {
    // The route has checked this too, but the rules' proof only knows the change's own role.
    if not roles.is_agent(tx.role) { fail error.forbidden() }
    member = error.found(tx.members.get(tx.user_id))
    owners.take_on(edit state, id, Owner { id: tx.user_id, name: member.name })
    http.empty(204)
  })
}

fn clear_owner(agent: Agent, request: Request, id: ConversationId) -> Response {
  claim saved_state.Database.write called

  database.write(request, agent.caller, (state, _) => {
    owners.clear(edit state, id)
    http.empty(204)
  })
}
