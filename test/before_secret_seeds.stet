// An exercise that was saved when seeds could be chosen keeps its winters, and can be copied. It
// has no fund.
//
// The build of commit 9a5cce4 saved the store, in which Fay has played the first of two winters
// with seed 7. The JSON files are its replies for both winters, when it played on from there.
import error
import exec
import json
import web
import ./built_server { District, end_turn, exercise_ids, Identified, log_in, start_on }

const saved_files = embed "before_secret_seeds/store/"
const first_winter: [u8] = embed "before_secret_seeds/winter1.json"
const second_winter: [u8] = embed "before_secret_seeds/winter2.json"

fn check_both_winters(facilitator: web.Client, id: Str, first_turn: Int) {
  for turn in first_turn..=6 { end_turn(facilitator, id, turn) }
  for at, expected in [first_winter, second_winter] {
    shown = facilitator.get_json<json.Tree>("/exercises/{id}/winters/{at + 1}")
    if shown != json.decode<json.Tree>(expected) { panic("winter {at + 1} has changed") }
  }
}

fn check_no_aid(facilitator: web.Client, id: Str) {
  for shown in [
    facilitator.get_json<json.Tree>("/exercises/{id}/households/1"),
    facilitator.get_json<json.Tree>("/exercises/{id}/winters/1/replays"),
    facilitator.get_json<json.Tree>("/exercises/{id}/winters/1/replays/1"),
    facilitator.get_json<json.Tree>("/exercises/{id}/winters/2/replays/1"),
  ] {
    if json.encode(shown).contains("aid") { panic("a reply mentions aid") }
  }

  _ = facilitator.get_json<json.Tree>(
    "/exercises/{id}/aid"
  ) catch error.Error { cause: :missing, .. } {
    return
  }

  panic("the exercise has a fund")
}

fn main() {
  server = start_on(saved_files)
  fay = log_in("fay")
  [id] = exercise_ids(fay) else panic("the saved exercise is missing")
  districts: List<District> = [
    District { name: "Uvs", households: 2 },
    District { name: "Reserve", households: 0 },
  ]
  setup = json.object()
    .put("name", "Again")
    .put("districts", districts)
    .put("same_winters_as", id)
    .finish()
  copied = fay.post_json<Identified>("/exercises", setup).id
  check_both_winters(fay, id, 4)
  check_both_winters(fay, copied, 1)
  check_no_aid(fay, id)
  _ = exec.stop(server, :kill, 0s)
}
