// The Invented Parish Registers: a genealogy game. README.md says how it's played, and NOTES.md
// lists the rules that must always hold.

import cores
import settings
import system
import server/auth
import server/config
import server/http
import server/members
import server/private_rows
import server/saved_state
import ./access
import ./accounts
import ./debrief_routes
import ./reading_room
import ./result_routes
import ./search_routes
import ./secrecy
import ./state { database }
import ./study_routes
import ./tree_routes

// Until a study's close, nothing can read its answers, and a desk can only be read for its owner.
// After it, a desk is also read for its points, and for a convener with whom it's shared. That
// takes this claim and those in access.stet.
claim never uses private_rows.read_as except [
  access.viewer_for,
  access.writer_for,
  access.answer_key,
  access.final_points,
  access.shared_desk,
  state.State.rules,
]

// Until then, an archive can only be read through reading_room.stet. secrecy.stet proves that its
// functions give nothing away, so add any new one there too.
claim never uses state.State.archive_of except [
  reading_room.catalog,
  reading_room.held_records,
  reading_room.warnings_for,
  reading_room.put_person,
  reading_room.order,
  access.whole_archive,
]

fn add_routes(edit router: http.Router<Text>) {
  accounts.add_routes(edit router)
  study_routes.add_routes(edit router)
  search_routes.add_routes(edit router)
  tree_routes.add_routes(edit router)
  result_routes.add_routes(edit router)
  debrief_routes.add_routes(edit router)
  router.health("/healthz", () => true)
}

fn sign_in(request: http.SignInRequest) -> auth.SignIn<Text> {
  members.identify_caller(request, database.members())
}

// HOSTS lists the names that the server answers to, and DATA is the folder for its data.
fn main() {
  system.private_file_modes()  // so that this machine's other users can't read what it saves
  host = settings.host("HOST") else "127.0.0.1"
  port = settings.port("PORT") else 8080

  http_config = http.Config {
    max_body: 65_536,
    logged_params: ["id"],  // The log shows each write's :id, so it mustn't be a secret.
  }

  // Check the settings first, since opening the data may upgrade it, and that can't be undone.
  http_config.validate(host)
  with saved_state.Store = database.open() {
    // Up to four cores serve requests. They share what's provided above, and each has its own
    // copy of anything that's created inside this call.
    cores.each(config.core_count(port), _ => {
      http.serve(
        host,
        port,
        http_config,
        sign_in,
        http.coded_errors,
        add_routes,
        store: database.upkeep(),
      )
    })
  }
}
