// A herder can sell hay in an exercise that was saved before there were such sales.
//
// The build of commit 2b9ecfe saved the store, in the second October. Bat has traded and had aid in
// both autumns, and has 8,000 kg and 3,350,000. replay.json is its replay of his first winter.
import exec
import json
import ./built_server { end_turn, exercise_ids, log_in, start_on }

const saved_files = embed "before_hay_sales/store/"
const first_replay: [u8] = embed "before_hay_sales/replay.json"
const no_sales = `,"hay_sold_kg":0,"hay_income":0`

fn main() {
  server = start_on(saved_files)
  (fay, bat) = (log_in("fay"), log_in("bat"))
  [id] = exercise_ids(fay) else panic("the saved exercise is missing")
  sold = bat.post_json<json.Tree>("/exercises/{id}/hay-sales", `{"turn":5,"kg":8000}`)
  if sold.at("assets").at("cash").int() != 5_750_000 { panic("the sale fetched the wrong sum") }

  shown = json.encode(fay.get_json<json.Tree>("/exercises/{id}/winters/1/replays/1"))
  if shown.count(no_sales) != 3 or shown.replace(no_sales, "").bytes != first_replay {
    panic("the first winter has changed")
  }

  for turn in 5..=6 { end_turn(fay, id, turn) }
  replay = fay.get_json<json.Tree>("/exercises/{id}/winters/2/replays/1")
  if replay.at("without_aid").at("preparations").at("hay_sold_kg").int() != 2_000 {
    panic("the replay without aid doesn't sell just the hay that Bat bought")
  }

  _ = exec.stop(server, :kill, 0s)
}
