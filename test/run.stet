// Plays the largest exercise through the built server, and checks that it survives a kill.
import exec
import json { Json }
import settings
import unix
import web

const winters = 10
const districts = 21
const forecasters = 20

data Login is Json { name: Text, password: Text }
data Joined is Json { token: Text }
data Identified is Json { id: Text }
data Code is Json { code: Text }
data District is Json { name: Text, households: Int }
data Setup is Json { name: Text, winters: Int, forecasters: Int, districts: List<District> }

// Starts the server, and waits until it says that it's ready.
fn start() -> exec.Child {
  program = settings.program("PROGRAM") else panic("PROGRAM isn't set")
  options = exec.Start { output: :pipe, error: :inherit, overrides: exec.any_environment() }
  :started(server) = exec.start(program, options) else panic("the server didn't start")
  if Exec.stream(server, :output)?.next() is none { panic("the server didn't start") }
  server
}

fn sign_up(url: Url, name: Str) -> web.Client {
  var client = web.Client { site: web.site(url) }
  login = Login { name, password: "a long password" }
  token = client.post_json<Joined>("/join", json.encode(login)).token
  client.auth = web.bearer_from_secret(copy token, url)
  client
}

// The first district has 40 of the 60 households.
fn largest_setup() -> Setup {
  Setup {
    name: "n".repeat(200),
    winters,
    forecasters,
    districts: List.filled_by(districts, at => District {
      name: "d".repeat(200),
      households: if at == 0 { 40 } else { 1 },
    }),
  }
}

fn seat_forecaster(url: Url, facilitator: web.Client, id: Str, number: Int) -> web.Client {
  seat = json.object().put("role", "forecaster").put("number", number).finish()
  code = facilitator.post_json<Code>("/exercises/{id}/invitations", seat)
  client = sign_up(url, "forecaster{number}")
  _ = client.post_json<Identified>("/seats", json.encode(code))
  client
}

fn forecast_every_district(client: web.Client, id: Str, turn: Int) {
  for district in 1..=districts {
    body = json.object().put("turn", turn).put("district", district).put("percent", 50).finish()
    _ = client.post_json<json.Tree>("/exercises/{id}/forecasts", body)
  }
}

fn debrief(facilitator: web.Client, id: Str) -> List<json.Tree> {
  [
    facilitator.get_json<json.Tree>("/exercises/{id}/scores"),
    facilitator.get_json<json.Tree>("/exercises/{id}/winters/{winters}"),
    facilitator.get_json<json.Tree>("/exercises/{id}/winters/{winters}/replays"),
    facilitator.get_json<json.Tree>("/exercises/{id}/winters/{winters}/replays/60"),
  ]
}

fn main() {
  url = settings.url("URL") else panic("URL isn't set")
  var server = start()
  facilitator = sign_up(url, "fay")
  id = facilitator.post_json<Identified>("/exercises", json.encode(largest_setup())).id
  desks = List.filled_by(forecasters, at => seat_forecaster(url, facilitator, id, at + 1))

  // Each forecast is synced to the disk, so only the last winter gets all 1,260 of its own.
  for turn in 1..=3 * winters {
    if turn > 3 * (winters - 1) {
      for desk in desks { forecast_every_district(desk, id, turn) }
    }

    _ = facilitator.post_json<Identified>(
      "/exercises/{id}/advance",
      json.object().put("turn", turn).finish(),
    )
  }

  before = debrief(facilitator, id)
  if before[0].at("scores").item(forecasters - 1).at("marks").items().count()
      != winters * districts {
    panic("a mark is missing")
  }

  _ = exec.stop(server, :kill, 0s)
  server = start()
  if debrief(facilitator, id) != before { panic("the results have changed") }

  // On Windows, :term is a kill.
  stopped = exec.stop(server, :term, 10s)
  if stopped is not :exited(0) and Process.system() is not :windows {
    panic("the server didn't stop cleanly")
  }
}
