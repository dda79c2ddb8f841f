// Signing up, logging in, appointing agents and shutting members out.

import error
import server/http { Anyone, NoLimit, Request, Response, SignedIn, Staff }
import server/members { Member, Members }
import server/verbs { Verbs }
import ./owners
import ./roles
import ./state { database }

pub fn add_routes(edit router: http.Router<Text>) {
  router.write("POST /logout", log_out)
  router.write("PUT /agents/:name", appoint_agent)
  router.write("DELETE /agents/:name", dismiss_agent)
  router.write("PUT /disabled/:name", shut_out)
  router.write("DELETE /disabled/:name", let_back)

  // These hash a password, so they get a longer time limit.
  router.with(members.slow, group => {
    group.write("POST /join", join)
    group.write("POST /login", log_in)
  })
}

// server/members limits the rate of sign-ups and logins itself.
fn join(_: Anyone<NoLimit>, request: Request) -> Response {
  members.sign_up_by_name(request, database)
}

fn log_in(_: Anyone<NoLimit>, request: Request) -> Response {
  members.log_in_by_name(request, database)
}

fn log_out(caller: SignedIn<Text>, request: Request) -> Response {
  members.log_out(request, caller, database)
}

fn appoint_agent(admin: Staff<Text>, request: Request, name: Str) -> Response {
  set_role(admin, request, name, roles.agent)
}

fn dismiss_agent(admin: Staff<Text>, request: Request, name: Str) -> Response {
  set_role(admin, request, name, roles.employee)
}

fn set_role(admin: Staff<Text>, request: Request, name: Str, role: Int) -> Response {
  database.write(request, admin, (state, tx) => {
    member = error.found(named(tx.members, name))
    members.set_role(edit tx, member.id, role, members.as_staff(admin), database)
    if not roles.is_agent(role) { owners.clear_all_of(edit state, member.id) }
    http.empty(204)
  })
}

fn shut_out(admin: Staff<Text>, request: Request, name: Str) -> Response {
  database.write(request, admin, (state, tx) => {
    member = error.found(named(tx.members, name))
    members.disable(edit tx, member.id, over_access(admin, member), database)
    owners.clear_all_of(edit state, member.id)
    http.empty(204)
  })
}

fn let_back(admin: Staff<Text>, request: Request, name: Str) -> Response {
  database.write(request, admin, (_, tx) => {
    member = error.found(named(tx.members, name))
    members.enable(edit tx, member.id, over_access(admin, member), database)
    http.empty(204)
  })
}

// The permission to shut this member out, or let them back. `as_staff` refuses every admin, and
// here only the caller should be refused, so that one admin is always left.
fn over_access(admin: Staff<Text>, member: Member) -> members.Permission {
  is_other_admin = member.role == roles.admin and member.id != admin.id
  if is_other_admin { members.allowed_by_app() } else { members.as_staff(admin) }
}

// Finds a member by the name that they registered. `by_name` would miss any name with an @ in it,
// which it takes for an email address that hasn't been confirmed.
pub fn named(everyone: Members, name: Str) -> Member? { everyone.any_by_name(name) }
