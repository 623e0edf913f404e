// What the scripts share, to start the built server and play on it.
import exec
import io
import json { Json }
import settings
import web

pub const winters = 10
pub const districts = 21
pub const forecasters = 20

data Login is Json { name: Text, password: Text }
data Joined is Json { token: Text }
pub data Identified is Json { id: Text }
data ExerciseList is Json { exercises: List<Identified> }
pub data Code is Json { code: Text }
pub data District is Json { name: Text, households: Int }
data Aid is Json { fund: Int, hay_kg: Int }

data Setup is Json {
  name: Text,
  winters: Int,
  forecasters: Int,
  districts: List<District>,
  aid: Aid,
}

// Starts the server with these variables, and waits until it says that it's ready.
pub fn start(take variables: List<exec.EnvVar> = []) -> exec.Child {
  program = settings.program("PROGRAM") else panic("PROGRAM isn't set")
  options = exec.Start {
    output: :pipe,
    error: :inherit,
    settings: variables,
    overrides: exec.any_environment(),
  }

  :started(server) = exec.start(program, options) else panic("the server didn't start")
  if Exec.stream(server, :output)?.next() is none { panic("the server didn't start") }
  server
}

// Starts the server on a data folder that an earlier build saved, as `embed` lists its files.
pub fn start_on(saved_files: [(Str, [u8])]) -> exec.Child {
  folder: Path = "data"
  io.make_folders("{folder}/store")
  for (name, bytes) in saved_files { io.save(folder.inside(name) else panic("a bad name"), bytes) }
  start()
}

pub fn sign_up(name: Str) -> web.Client { signed_in("join", name) }

pub fn log_in(name: Str) -> web.Client { signed_in("login", name) }

fn signed_in(route: Str, name: Str) -> web.Client {
  url = settings.url("URL") else panic("URL isn't set")
  var client = web.Client { site: web.site(url) }
  login = Login { name, password: "a long password" }
  token = client.post_json<Joined>("/{route}", json.encode(login)).token
  client.auth = web.bearer_from_secret(copy token, url)
  client
}

// Returns the exercise's id. Its first district has 40 of the 60 households.
pub fn create_largest(facilitator: web.Client) -> Text {
  setup = Setup {
    name: "n".repeat(200),
    winters,
    forecasters,
    districts: List.filled_by(districts, at => District {
      name: "d".repeat(200),
      households: if at == 0 { 40 } else { 1 },
    }),
    aid: Aid { fund: 10_000_000_000, hay_kg: 50_000 },
  }

  facilitator.post_json<Identified>("/exercises", json.encode(setup)).id
}

pub fn exercise_ids(member: web.Client) -> List<Text> {
  member.get_json<ExerciseList>("/exercises").exercises.map(exercise => exercise.id)
}

pub fn invite(facilitator: web.Client, id: Str, role: Str, number: Int) -> Code {
  seat = json.object().put("role", role).put("number", number).finish()
  facilitator.post_json<Code>("/exercises/{id}/invitations", seat)
}

pub fn accept(player: web.Client, code: Code) {
  _ = player.post_json<Identified>("/seats", json.encode(code))
}

pub fn end_turn(facilitator: web.Client, id: Str, turn: Int) {
  body = json.object().put("turn", turn).finish()
  _ = facilitator.post_json<Identified>("/exercises/{id}/advance", body)
}
