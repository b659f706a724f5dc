// A field guide for the static load test of a foundation pile. NOTES.md lists what must always
// hold.
//
// src/terms/ has the terms in which the claims state those rules. None of it is built into the
// program, and it shares no arithmetic with the code that it judges.

import cores
import semaphore
import settings
import system
import server/auth
import server/config
import server/http
import server/members
import server/private_rows
import server/saved_state
import server/saved_state_disk
import ./access
import ./accounts
import ./crew
import ./field
import ./planning
import ./privacy
import ./results
import ./room
import ./saving
import ./state { database }

// A stored test or entry can only be read with a pass from src/access.stet, and by a method that's
// proved to return rows of the pass's own test.
claim never uses private_rows.read_as except [access.to_read, access.to_write]

claim never uses private_rows.Private.read except [
  access.Pass.pile_test,
  access.Pass.seats,
  access.Pass.entry,
]

// An action is only saved on the test that the request's path names, and as its body gave it.
claim before saving.save_action(_, _, id, action) inside http.run_route {
  field.was_asked_for(id, action)
}

fn add_routes(edit router: http.Router<Text>) {
  accounts.add_routes(edit router)
  planning.add_routes(edit router)
  crew.add_routes(edit router)
  field.add_routes(edit router)
  results.add_routes(edit router)
  router.health("/healthz", () => true)
}

fn sign_in(request: http.SignInRequest) -> auth.SignIn<Text> {
  members.identify_caller(request, database.members())
}

// HOSTS lists the names that the server answers to, and DATA is the folder for its data.
fn main() {
  system.private_file_modes()  // so that this machine's other users can't read what it saves
  host = settings.host("HOST") else "127.0.0.1"
  port = settings.port("PORT") else 8080

  http_config = http.Config {
    max_body: 65_536,
    logged_params: ["id"],  // The log shows each write's :id, so it mustn't be a secret.
  }

  // Check the settings first, since opening the data may upgrade it, and that can't be undone.
  http_config.validate(host)
  options = saved_state.Options { members: members.Options { max_members: room.max_members() } }
  with saved_state.Store = saved_state_disk.open(database, options),
      room.Reads = semaphore.Semaphore.new(room.max_reads()) {
    cores.each(config.core_count(port), _ => {
      http.serve(
        host,
        port,
        http_config,
        sign_in,
        http.coded_errors,
        add_routes,
        store: database.upkeep(),
      )
    })
  }
}
