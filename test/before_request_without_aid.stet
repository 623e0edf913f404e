// A household that was saved with the first version of `ThanksToAid` keeps its replay without aid.
//
// The build of commit 96809d8 saved the store, in November. All three households have had aid, and
// been let into the reserve. Only selling the aid paid for Bat's and Saran's treks, and Bat had
// been refused in September. replays.json is its debrief, when it played on from there.
import exec
import json
import ./built_server { end_turn, exercise_ids, log_in, start_on }

const saved_files = embed "before_request_without_aid/store/"
const debrief: [u8] = embed "before_request_without_aid/replays.json"

fn main() {
  server = start_on(saved_files)
  fay = log_in("fay")
  [id] = exercise_ids(fay) else panic("the saved exercise is missing")
  end_turn(fay, id, 3)

  if json.encode(fay.get_json<json.Tree>("/exercises/{id}/winters/1/replays")).bytes != debrief {
    panic("the debrief has changed")
  }

  statuses = [1, 2, 3].map(household => {
    replay = fay.get_json<json.Tree>("/exercises/{id}/winters/1/replays/{household}")
    request = replay.at("without_aid").at("preparations").at("pasture_request")
    request.at("status").as_text().map(status => copy status)
  })

  if statuses != ["refused", none, "granted"] { panic("a replay without aid has another request") }
  _ = exec.stop(server, :kill, 0s)
}
