// Before the Hard Winter: a dzud rehearsal for forecasters and herders. game/ has the rules of
// play, state.stet has the stored data, and the other modules have the routes. NOTES.md lists what
// must always hold, and README.md says what checks each of those rules.

import cores
import settings
import system
import server/auth
import server/config
import server/http
import server/members
import server/private_rows
import server/saved_state
import server/saved_state_disk
import ./access
import ./accounts
import ./aid
import ./exercises
import ./forecasting
import ./game/exercise { Exercise }
import ./game/weather
import ./herding
import ./players
import ./results
import ./state { database, State }

// An exercise's rows can only be read for someone who has a seat in it, and by the rules, which
// show them to nobody.
claim never uses private_rows.read_as except [access.viewer_for, access.writer_for, State.rules]

// These are the only ways to a coming winter. game/secrecy.stet proves that an exercise's other
// methods give nothing away.
claim never uses Exercise.secret_seed except [State.rules]
claim never uses Exercise.with_same_winters except [access.Viewer.copy_winters]
claim never uses Exercise.signs except [access.Viewer.signs]
claim never uses Exercise.advance except [access.Viewer.end_turn]
claim never uses weather.draw except [Exercise.signs, Exercise.advance]

// A new exercise has a seed that was drawn for it from 2^53, or is its facilitator's own copy.
claim before State.add_exercise(_, _, new) inside exercises.set_up {
  Random.below(1 << 53) returned new.secret_seed()
    or any access.Viewer.copy_winters(_) returned copied { identical(new, copied) }
}

claim never uses private_rows.Private.new except [
  State.add_exercise,
  access.Viewer.play,
  access.Viewer.end_turn,
]

// Only the clean-up after a deleted account gets the store's operator, or acts for another member.
// package.stet rules out the other ways to get that power.
claim never uses saved_state.Database.background except [accounts.add_clean_up]
claim never uses members.clean_up_removed except [accounts.add_clean_up]
claim never uses saved_state.Tx.act_for

fn add_routes(edit router: http.Router<Text>) {
  accounts.add_routes(edit router)
  exercises.add_routes(edit router)
  players.add_routes(edit router)
  forecasting.add_routes(edit router)
  herding.add_routes(edit router)
  results.add_routes(edit router)
  aid.add_routes(edit router)
  router.health("/healthz", () => true)
}

fn sign_in(request: http.SignInRequest) -> auth.SignIn<Text> {
  members.identify_caller(request, database.members())
}

// HOSTS lists the names that the server answers to, and DATA is the folder for its data.
fn main() {
  system.private_file_modes()  // so that this machine's other users can't read what it saves
  host = settings.host("HOST") else "127.0.0.1"
  port = settings.port("PORT") else 8080

  http_config = http.Config {
    max_body: 65_536,
    logged_params: ["id"],  // The log shows each write's :id, so it mustn't be a secret.
  }

  // Check the settings first, since opening the data may upgrade it, and that can't be undone.
  http_config.validate(host)
  with saved_state.Store = saved_state_disk.open(database) {
    // Up to four cores serve requests. They share what's provided above, and each has its own
    // copy of anything that's created inside this call.
    cores.each(config.core_count(port), _ => {
      http.serve(
        host,
        port,
        http_config,
        sign_in,
        http.coded_errors,
        add_routes,
        store: database.upkeep(),
      )
    })
  }
}
