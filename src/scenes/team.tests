// What the scenes share. A scene runs the real server on a simulated network, disk and clock.
import json
import server/scenarios { Reply, TestClient, anonymous, as_user }
import ../game/setup { District }
import ../game/weather
import ../main

pub fn with_server(scenario: fn()) { scenarios.run(main.main, scenario) }

pub fn sign_up(name: Str) -> TestClient {
  as_user(name).with_login(anonymous().post("/join", "name={name}&password={name}+password", :form))
}

pub const two_winters = """
  \{"name": "Drill", "winters": 2, "forecasters": 2, "districts": [
    \{"name": "Uvs", "households": 2},
    \{"name": "Khovd", "households": 1},
    \{"name": "Reserve", "households": 0}]}
  """

pub fn with_districts(districts: Str) -> Text { `{"name":"Drill","districts":[` + districts + "]}" }

// A setup with a district for each count of households. It's a copy if it has an original.
pub fn setup_of(winters: Int, households: [Int], original: Str? = none) -> Text {
  districts = households.map(count => District { name: "Uvs", households: count })
  body = json.object().put("name", "Drill").put("winters", winters).put("districts", districts)
  id = original else return body.finish()
  body.put("same_winters_as", id).finish()
}

pub const usual_aid = `{"fund": 15001000, "hay_kg": 6000}`

// `sent` is the JSON of the field `aid`, if there's to be one.
pub fn with_aid(setup: Str, sent: Str?) -> Text {
  setup.replace(`"districts"`, `"aid": ` + (sent else return setup) + `, "districts"`)
}

pub fn copy_with_aid(original: Str, sent: Str?) -> Text {
  copied = `"winters": 3, "same_winters_as": ` + json.quote(original)
  with_aid(two_winters.replace(`"winters": 2`, copied), sent)
}

// Returns the new exercise's id.
pub fn create(facilitator: TestClient, setup: Str) -> Text {
  created = facilitator.post("/exercises", setup)
  expect created.status() == 201
  created.text_at("id")
}

// Creates an exercise for which the server happens to draw this seed.
pub fn create_with_seed(facilitator: TestClient, setup: Str, seed: Int) -> Reply {
  Random.below.answer_next(seed)
  created = facilitator.post("/exercises", setup)
  expect facilitator.get("/exercises/{created.text_at("id")}/signs").json_at("districts.0.signs.0")
    == json.encode(weather.draw(seed, 1, 1)[0].signs[0])
  created
}

pub fn last_seed() -> Int {
  Random.below.calls.last()?.result else panic("no seed was drawn")
}

pub fn invite(facilitator: TestClient, path: Str, role: Str, number: Int) -> Reply {
  facilitator.post(
    "{path}/invitations",
    json.object().put("role", role).put("number", number).finish(),
  )
}

pub fn accept(client: TestClient, invitation: Reply) -> Reply {
  client.post("/seats", json.object().put("code", invitation.text_at("code")).finish())
}

pub fn at_turn(turn: Int) -> Text { json.object().put("turn", turn).finish() }

pub fn forecast(turn: Int, district: Int, percent: Int, warning: Bool = false) -> Text {
  json.object()
    .put("turn", turn)
    .put("district", district)
    .put("percent", percent)
    .put("warning", warning)
    .finish()
}

pub fn move(turn: Int, field: Str, value: Int) -> Text {
  json.object().put("turn", turn).put(field, value).finish()
}

pub fn answer(turn: Int, household: Int, district: Int, granted: Bool) -> Text {
  json.object()
    .put("turn", turn)
    .put("household", household)
    .put("district", district)
    .put("granted", granted)
    .finish()
}

// Fay facilitates, and Oyun has desk 1 of two. Bat and Saran herd households 1 and 2, in Uvs, and
// Tuya herds household 3, in Khovd. District 3 is a reserve.
pub data Team {
  path: Text,
  fay: TestClient,
  oyun: TestClient,
  bat: TestClient,
  saran: TestClient,
  tuya: TestClient,
}

// `prefix` keeps the names of two teams apart.
pub fn new_team(prefix: Str = "", setup: Str = two_winters) -> Team {
  fay = sign_up("{prefix}fay")
  created = create_with_seed(fay, setup.replace("Drill", "{prefix}Drill"), 7)
  seat_team(fay, created.text_at("id"), prefix)
}

// This team has seed 7's winters. The first is a dzud in Uvs and Khovd, the second nowhere, and the
// third in Uvs and the reserve.
pub fn aided_team(aid: Str? = usual_aid, prefix: Str = "") -> Team {
  fay = sign_up("{prefix}fay")
  original = create_with_seed(fay, two_winters, 7).text_at("id")
  seat_team(fay, create(fay, copy_with_aid(original, aid)), prefix)
}

// A team whose fund has this much, and gives 6,000 kg to each household.
pub fn team_with_fund(fund: Int) -> Team {
  aided_team(json.object().put("fund", fund).put("hay_kg", 6_000).finish())
}

pub fn seat_team(take fay: TestClient, id: Str, prefix: Str) -> Team {
  path = "/exercises/{id}"
  seats = [
    ("oyun", "forecaster", 1),
    ("bat", "herder", 1),
    ("saran", "herder", 2),
    ("tuya", "herder", 3),
  ]
  clients = seats.map(((name, role, number)) => {
    client = sign_up("{prefix}{name}")
    expect accept(client, invite(fay, path, role, number)).status() == 201
    client
  })

  Team { path, fay, oyun: clients[0], bat: clients[1], saran: clients[2], tuya: clients[3] }
}

// Fay gives a copy of this team's exercise to other players.
pub fn Team.copied(self, aid: Str?) -> Team {
  seat_team(@fay, create(@fay, copy_with_aid(@path.trim_prefix("/exercises/"), aid)), "next")
}

// The players are listed in the order of Team's fields.
pub fn Team.player_path(self, position: Int) -> Text {
  "{@path}/players/{@fay.get("{@path}/players").text_at("players.{position}.member")}"
}

// Ends each turn from `first` to `last`.
pub fn Team.advance(self, first: Int, last: Int) {
  for turn in first..=last {
    expect @fay.post("{@path}/advance", at_turn(turn)).status() == 200
  }
}

pub fn Team.warn(self, turn: Int, district: Int) {
  expect @oyun.post("{@path}/forecasts", forecast(turn, district, 50, warning: true)).status()
    == 201
}

// The household asks for this district, and Fay answers.
pub fn Team.ask_fay(self, turn: Int, household: Int, district: Int, granted: Bool) {
  herder = [@bat, @saran, @tuya][household - 1]
  expect herder.post("{@path}/pasture-requests", move(turn, "district", district)).status() == 200
  expect @fay.post("{@path}/pasture-answers", answer(turn, household, district, granted)).status()
    == 200
}

pub fn Team.fund(self) -> Reply { @fay.get("{@path}/aid") }

// This field of each household's view.
pub fn Team.of_households(self, field: Str) -> List<Int> {
  List.filled_by(3, at => @fay.get("{@path}/households/{at + 1}").int_at(field))
}
