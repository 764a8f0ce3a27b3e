// A service that merges edits to a locked shooting script, and sends replacement pages.
// NOTES.md lists the rules that must always hold, and README.md says how each is checked.

import cores
import settings
import system
import server/auth
import server/config
import server/http
import server/members
import server/private_rows
import server/saved_state
import ./access
import ./accounts
import ./clashes
import ./crew
import ./edits
import ./pages
import ./scripts
import ./sets
import ./state { database }

// A script's rows can only be read for someone on its crew. That takes this claim and the ones on
// `access.viewer_for`. The store's rules read rows too, but show them to nobody.
claim never uses private_rows.read_as except [access.viewer_for, state.State.rules]

fn add_routes(edit router: http.Router<Text>) {
  accounts.add_routes(edit router)
  clashes.add_routes(edit router)
  crew.add_routes(edit router)
  edits.add_routes(edit router)
  pages.add_routes(edit router)
  scripts.add_routes(edit router)
  sets.add_routes(edit router)
  router.health("/healthz", () => true)
}

fn sign_in(request: http.SignInRequest) -> auth.SignIn<Text> {
  members.identify_caller(request, database.members())
}

// HOSTS lists the names that the server answers to, and DATA is the folder for its data. If
// CREATE_KEY is set, only those who send it can create scripts.
fn main() {
  system.private_file_modes()  // so that this machine's other users can't read what it saves
  host = settings.host("HOST") else "127.0.0.1"
  port = settings.port("PORT") else 8080
  creators = access.Creators.from_settings()

  http_config = http.Config {
    max_body: 65_536,
    logged_params: ["id", "member", "clash", "set", "scene"],  // These can't be secrets.
  }

  // Check the settings first, since opening the data may upgrade it, and that can't be undone.
  http_config.validate(host)
  with settings.Given = settings.give(creators), saved_state.Store = database.open() {
    // Up to four cores serve requests. They share what's provided above, and each has its own
    // copy of anything that's created inside this call.
    cores.each(config.core_count(port), _ => {
      http.serve(
        host,
        port,
        http_config,
        sign_in,
        http.coded_errors,
        add_routes,
        store: database.upkeep(),
      )
    })
  }
}
