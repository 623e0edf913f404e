// Plays the largest exercise through the built server, and checks that it survives a kill.
import exec
import json
import unix
import web
import ./built_server {
  accept, create_largest, districts, end_turn, forecasters, invite, sign_up, start, winters,
}

fn seat_forecaster(facilitator: web.Client, id: Str, number: Int) -> web.Client {
  client = sign_up("forecaster{number}")
  accept(client, invite(facilitator, id, "forecaster", number))
  client
}

fn forecast_every_district(client: web.Client, id: Str, turn: Int) {
  for district in 1..=districts {
    body = json.object()
      .put("turn", turn)
      .put("district", district)
      .put("percent", 50)
      .put("warning", true)
      .finish()
    _ = client.post_json<json.Tree>("/exercises/{id}/forecasts", body)
  }
}

fn debrief(facilitator: web.Client, id: Str) -> List<json.Tree> {
  [
    facilitator.get_json<json.Tree>("/exercises/{id}/scores"),
    facilitator.get_json<json.Tree>("/exercises/{id}/winters/{winters}"),
    facilitator.get_json<json.Tree>("/exercises/{id}/winters/{winters}/replays"),
    facilitator.get_json<json.Tree>("/exercises/{id}/winters/{winters}/replays/60"),
    facilitator.get_json<json.Tree>("/exercises/{id}/aid"),
  ]
}

fn main() {
  var server = start()
  facilitator = sign_up("fay")
  id = create_largest(facilitator)
  desks = List.filled_by(forecasters, at => seat_forecaster(facilitator, id, at + 1))

  // Each forecast is synced to the disk, so only the last winter gets all 1,260 of its own.
  for turn in 1..=3 * winters {
    if turn > 3 * (winters - 1) {
      for desk in desks { forecast_every_district(desk, id, turn) }
    }

    end_turn(facilitator, id, turn)
  }

  before = debrief(facilitator, id)
  if before[0].at("scores").item(forecasters - 1).at("marks").items().count()
      != winters * districts {
    panic("a mark is missing")
  }

  if before[4].at("deliveries").item(0).at("warned_by").items().count() != forecasters {
    panic("a warning is missing")
  }

  _ = exec.stop(server, :kill, 0s)
  server = start()
  if debrief(facilitator, id) != before { panic("the results have changed") }

  // On Windows, :term is a kill.
  stopped = exec.stop(server, :term, 10s)
  if stopped is not :exited(0) and Process.system() is not :windows {
    panic("the server didn't stop cleanly")
  }
}
