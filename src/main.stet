// A chat service that separates one busy help channel into conversations. NOTES.md has the rules
// that must always hold, and the modules in rules/ enforce those that are about stored data.

import cores
import settings
import system
import server/auth
import server/config
import server/http
import server/members
import server/saved_state
import ./accounts
import ./channel
import ./conversations
import ./roles
import ./state { database }

// Only the routes for a move or a split can make or change a correction or an employee's split,
// since the rules allow neither without this call.
claim never uses state.State.record_move except [channel.move_line, channel.split_off]

fn add_routes(edit router: http.Router<Text>) {
  accounts.add_routes(edit router)
  channel.add_routes(edit router)
  conversations.add_routes(edit router)
  router.health("/healthz", () => true)
}

fn sign_in(request: http.SignInRequest) -> auth.SignIn<Text> {
  members.identify_caller(request, database.members())
}

fn main() {
  system.private_file_modes()  // so that this machine's other users can't read what it saves
  host = settings.host("HOST") else "127.0.0.1"
  port = settings.port("PORT") else 8080
  http_config = http.Config { max_body: 65_536, staff_role: roles.admin }

  // Check the settings first, since opening the data may upgrade it, and that can't be undone.
  http_config.validate(host)
  with saved_state.Store = database.open() {
    members.add_admin_from_env("ADMIN_NAME", "ADMIN_PASSWORD", database, role: roles.admin)
    cores.each(config.core_count(port), _ => {
      http.serve(
        host,
        port,
        http_config,
        sign_in,
        http.coded_errors,
        add_routes,
        store: database.upkeep(),
      )
    })
  }
}
