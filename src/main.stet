// One Shared Test Plate: a service that merges rival teams' sealed lists of compounds into one
// laboratory batch, and credits each team for the results. NOTES.md has its rules.

import cores
import settings
import system
import server/auth
import server/config
import server/http
import server/members
import server/private_rows
import server/saved_state
import server/saved_state_disk
import ./access
import ./closing
import ./organizers
import ./privacy
import ./round
import ./routes/accounts
import ./routes/announcing
import ./routes/closing_early
import ./routes/laboratory
import ./routes/lists
import ./routes/my_rounds
import ./routes/report
import ./routes/rounds
import ./state { database }

// A saved row can only be read for someone who takes part in its round, and through access.stet,
// apart from what the draft and the rules read.
claim never uses private_rows.read_as except [access.viewer_for, closing.close, state.State.rules]

// Only the draft reads a round's seed before the results are in.
claim never uses round.Terms.secret_seed except [access.seed, closing.close]

// Every batch, control and fate comes from the draft.
claim never uses state.State.save_draft except [closing.close]

fn add_routes(edit router: http.Router<Text>) {
  accounts.add_routes(edit router)
  announcing.add_routes(edit router)
  closing_early.add_routes(edit router)
  my_rounds.add_routes(edit router)
  rounds.add_routes(edit router)
  lists.add_routes(edit router)
  laboratory.add_routes(edit router)
  report.add_routes(edit router)
  router.background(closing.close_when_due)
  router.health("/healthz", () => true)
}

fn sign_in(request: http.SignInRequest) -> auth.SignIn<Text> {
  members.identify_caller(request, database.members())
}

// HOSTS lists the names that the server answers to, ORGANIZERS the members who may announce a
// round, and DATA is the folder for its data.
fn main() {
  system.private_file_modes()  // so that this machine's other users can't read what it saves
  host = settings.host("HOST") else "127.0.0.1"
  port = settings.port("PORT") else 8080
  chosen = organizers.from_settings()

  http_config = http.Config {
    max_body: 65_536,
    logged_params: ["id"],  // The log shows each write's :id, so it mustn't be a secret.
  }

  // Check the settings first, since opening the data may upgrade it, and that can't be undone.
  http_config.validate(host)
  with settings.Given = settings.give(chosen), saved_state.Store = saved_state_disk.open(database) {
    cores.each(config.core_count(port), _ => {
      http.serve(
        host,
        port,
        http_config,
        sign_in,
        http.coded_errors,
        add_routes,
        store: database.upkeep(),
      )
    })
  }
}
