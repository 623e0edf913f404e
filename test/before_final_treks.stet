// Exercises that were saved when a trek could be called off follow today's rules, and their
// finished winters keep their numbers.
//
// The build of commit d613bdf saved the store. Two of its exercises are used here, which are named
// for the month of their second autumn.
// - September: in the first winter, Bat left Uvs and missed its aid. replay.json is d613bdf's
//   replay of it. Saran has now been let into the reserve.
// - October: in the first winter, Bat's last animal died in week 6. This autumn Uvs has been
//   warned, Saran has left it, and Tuya has had aid as its guest.
import exec
import json
import web
import ./built_server { end_turn, exercise_ids, log_in, start_on }

const saved_files = embed "before_final_treks/store/"
const first_replay: [u8] = embed "before_final_treks/replay.json"

fn id_of(facilitator: web.Client, name: Str) -> Text {
  for id in exercise_ids(facilitator) {
    if facilitator.get_json<json.Tree>("/exercises/{id}").at("name").text() == name { return id }
  }

  panic("a saved exercise is missing")
}

fn replay(facilitator: web.Client, id: Str, winter: Int, household: Int) -> json.Tree {
  facilitator.get_json<json.Tree>("/exercises/{id}/winters/{winter}/replays/{household}")
}

fn aid_without_preparations(facilitator: web.Client, id: Str) -> List<Int> {
  [1, 2, 3].map(household => {
    replay(facilitator, id, 2, household).at("without_preparations").at("aid_kg").int()
  })
}

fn check_september(fay: web.Client, id: Str) {
  if json.encode(replay(fay, id, 1, 1)).bytes != first_replay {
    panic("the first winter has changed")
  }

  withdrawal = web.Request { method: "POST", body: :json(`{"turn":4}`) }
  sent = log_in("saran").send("/exercises/{id}/pasture-withdrawals", withdrawal)
  :response(refused) = sent else panic("the withdrawal got no response")
  if refused.status != 409 or not refused.body.contains("already_granted") {
    panic("a granted trek wasn't final")
  }

  warning = `{"turn":4,"district":1,"percent":50,"warning":true}`
  _ = log_in("oyun").post_json<json.Tree>("/exercises/{id}/forecasts", warning)
  for turn in 4..=9 { end_turn(fay, id, turn) }
  if aid_without_preparations(fay, id) != [6_000, 6_000, 0] {
    panic("a replay lacks the aid of doing nothing")
  }
}

fn check_october(fay: web.Client, id: Str) {
  lived = fay.get_json<json.Tree>("/exercises/{id}/winters/1/households/1")
  if json.encode(lived).count("condition") != 6 { panic("a dead herd has a condition") }

  for turn in 5..=9 { end_turn(fay, id, turn) }
  if aid_without_preparations(fay, id) != [0, 0, 6_000] {
    panic("a replay lacks the aid that was given")
  }
}

fn main() {
  server = start_on(saved_files)
  fay = log_in("fay")
  check_september(fay, id_of(fay, "September"))
  check_october(fay, id_of(fay, "October"))
  _ = exec.stop(server, :kill, 0s)
}
