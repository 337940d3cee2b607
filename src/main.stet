// A drafting queue that works out which sheets have to be issued together. core/ has the decisions,
// as plain functions, state.stet has the stored data, and routes/ has the HTTP API. NOTES.md lists
// the rules that must always hold.

import cores
import settings
import system
import server/auth
import server/config
import server/http
import server/members
import server/saved_state
import ./join_key
import ./routes/accounts
import ./routes/people
import ./routes/projects
import ./routes/sheets
import ./routes/changes
import ./routes/queue
import ./routes/drafting
import ./routes/checking
import ./routes/issues
import ./routes/cut_offs
import ./state { database }

// No other route signs anyone up. package.stet rules out the library's other ways to.
claim never uses members.sign_up_and_log_in except [accounts.join]

fn add_routes(edit router: http.Router<Text>) {
  accounts.add_routes(edit router)
  projects.add_routes(edit router)
  people.add_routes(edit router)
  sheets.add_routes(edit router)
  changes.add_routes(edit router)
  drafting.add_routes(edit router)
  checking.add_routes(edit router)
  queue.add_routes(edit router)
  issues.add_routes(edit router)
  cut_offs.add_routes(edit router)
  router.health("/healthz", () => true)
}

fn sign_in(request: http.SignInRequest) -> auth.SignIn<Text> {
  members.identify_caller(request, database.members())
}

// HOSTS lists the names that the server answers to, DATA is the folder for its data, and JOIN_KEY
// is what it takes to join.
fn main() {
  system.private_file_modes()  // so that this machine's other users can't read what it saves
  host = settings.host("HOST") else "127.0.0.1"
  port = settings.port("PORT") else 8080

  http_config = http.Config { max_body: 65_536 }

  // Check the settings first, since opening the data may upgrade it, and that can't be undone.
  http_config.validate(host)
  key = join_key.from_environment()
  with settings.Given = settings.give(key), saved_state.Store = database.open() {
    // Up to four cores serve requests. They share what's provided above, and each has its own
    // copy of anything that's created inside this call.
    cores.each(config.core_count(port), _ => {
      http.serve(
        host,
        port,
        http_config,
        sign_in,
        http.coded_errors,
        add_routes,
        store: database.upkeep(),
      )
    })
  }
}
