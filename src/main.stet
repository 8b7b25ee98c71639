// A pottery studio's queue, which learns from helpers' reports when pieces will be ready.
// NOTES.md lists the rules that must always hold, and README.md says what checks each of them.

import cores
import settings
import system
import server/auth
import server/config
import server/http
import server/members
import server/saved_state
import ./access
import ./accounts
import ./firing
import ./people
import ./piece { Piece }
import ./pieces
import ./queue
import ./rounds
import ./shelves
import ./state { database }
import ./studio
import ./work

// No other route makes up a report, such as the "fully dry" that puts a piece on the firing list.
claim before Piece.record(_, _, _, _) inside work.report { true }

// These two functions say who may set a password without the old one, and remove an account.
claim never uses members.set_password except [accounts.set_password]
claim never uses members.remove_account except [accounts.remove]

// An account goes by one of two routes: its owner's, which takes their password, or a manager's.
claim never uses accounts.remove except [accounts.leave, people.remove]

fn add_routes(edit router: http.Router<Text>) {
  accounts.add_routes(edit router)
  firing.add_routes(edit router)
  people.add_routes(edit router)
  pieces.add_routes(edit router)
  queue.add_routes(edit router)
  rounds.add_routes(edit router)
  shelves.add_routes(edit router)
  studio.add_routes(edit router)
  work.add_routes(edit router)
  router.health("/healthz", () => true)
}

fn sign_in(request: http.SignInRequest) -> auth.SignIn<Text> {
  members.identify_caller(request, database.members())
}

pub fn main() {
  system.private_file_modes()  // so that this machine's other users can't read what it saves
  host = settings.host("HOST") else "127.0.0.1"
  port = settings.port("PORT") else 8080
  http_config = http.Config { max_body: 65_536, logged_params: ["id"] }

  // Check the settings first, since opening the data may upgrade it, and that can't be undone.
  http_config.validate(host)
  with saved_state.Store = database.open() {
    members.add_admin_from_env(
      "MANAGER_NAME",
      "MANAGER_PASSWORD",
      database,
      access.Role.manager.rank,
    )
    cores.each(config.core_count(port), _ => {
      http.serve(
        host,
        port,
        http_config,
        sign_in,
        http.coded_errors,
        add_routes,
        store: database.upkeep(),
      )
    })
  }
}
