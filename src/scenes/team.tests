// What the scenes share. A scene runs the real server on a simulated network, disk and clock.
import json { Json, RawJson }
import server/scenarios { Reply, TestClient, anonymous, as_user }
import ../game/weather
import ../main

pub fn with_server(scenario: fn()) { scenarios.run(main.main, scenario) }

pub fn sign_up(name: Str) -> TestClient {
  as_user(name).with_login(anonymous().post("/join", "name={name}&password={name}+password", :form))
}

// The body of `POST /exercises`. It has none of the server's limits, so that a scene can break
// them. A field that's none is left out.
pub data Setup is Json {
  name: Text = "Drill",
  winters: Int? = none,
  forecasters: Int? = none,
  districts: List<District> = [
    District { name: "Uvs", households: 2 },
    District { name: "Khovd", households: 1 },
    District { name: "Reserve", households: 0 },
  ],
  aid: RawJson? = none,
  same_winters_as: Text? = none,
}

pub data District is Json { name: Text, households: Int }

pub fn Setup.body(self) -> Text { json.encode(self) }

// A district for each count of households.
pub fn districts_of(households: [Int]) -> List<District> {
  households.map(count => District { name: "Uvs", households: count })
}

pub fn aid_of(fund: Int, hay_kg: Int = 6_000) -> RawJson {
  json.object().put("fund", fund).put("hay_kg", hay_kg).finish_raw()
}

// Returns the new exercise's id.
pub fn create(facilitator: TestClient, setup: Setup = Setup {}) -> Text {
  created = facilitator.post("/exercises", setup.body())
  expect created.status() == 201
  created.text_at("id")
}

// Creates an exercise for which the server happens to draw this seed.
pub fn create_with_seed(facilitator: TestClient, setup: Setup, seed: Int) -> Reply {
  Random.below.answer_next(seed)
  created = facilitator.post("/exercises", setup.body())
  expect facilitator.get("/exercises/{created.text_at("id")}/signs").json_at("districts.0.signs.0")
    == json.encode(weather.draw(seed, 1, 1)[0].signs[0])
  created
}

pub fn last_seed() -> Int {
  Random.below.calls.last()?.result else panic("no seed was drawn")
}

pub fn invite(facilitator: TestClient, path: Str, role: Str, number: Int) -> Reply {
  facilitator.post(
    "{path}/invitations",
    json.object().put("role", role).put("number", number).finish(),
  )
}

pub fn accept(client: TestClient, invitation: Reply) -> Reply {
  client.post("/seats", json.object().put("code", invitation.text_at("code")).finish())
}

pub fn at_turn(turn: Int) -> Text { json.object().put("turn", turn).finish() }

pub fn forecast(turn: Int, district: Int, percent: Int, warning: Bool = false) -> Text {
  json.object()
    .put("turn", turn)
    .put("district", district)
    .put("percent", percent)
    .put("warning", warning)
    .finish()
}

pub fn move(turn: Int, field: Str, value: Int) -> Text {
  json.object().put("turn", turn).put(field, value).finish()
}

pub fn answer(turn: Int, household: Int, district: Int, granted: Bool) -> Text {
  json.object()
    .put("turn", turn)
    .put("household", household)
    .put("district", district)
    .put("granted", granted)
    .finish()
}

// Fay facilitates, and Oyun has desk 1. Bat and Saran herd households 1 and 2, in Uvs, and Tuya
// herds household 3, in Khovd. District 3 is a reserve.
pub data Team {
  path: Text,
  fay: TestClient,
  oyun: TestClient,
  bat: TestClient,
  saran: TestClient,
  tuya: TestClient,
}

// The team has seed 7's winters. The first is a dzud in Uvs and Khovd, the second nowhere, and the
// third in Uvs and the reserve. `prefix` keeps the names of two teams apart.
pub fn new_team(setup: Setup = Setup {}, prefix: Str = "") -> Team {
  fay = sign_up("{prefix}fay")
  created = create_with_seed(fay, Setup { ..setup, name: "{prefix}{setup.name}" }, 7)
  seat_team(fay, created.text_at("id"), prefix)
}

// Signs up new players, and seats them in an exercise that Fay already runs.
pub fn seat_team(take fay: TestClient, id: Str, prefix: Str) -> Team {
  path = "/exercises/{id}"
  seats = [
    ("oyun", "forecaster", 1),
    ("bat", "herder", 1),
    ("saran", "herder", 2),
    ("tuya", "herder", 3),
  ]
  clients = seats.map(((name, role, number)) => {
    client = sign_up("{prefix}{name}")
    expect accept(client, invite(fay, path, role, number)).status() == 201
    client
  })

  Team { path, fay, oyun: clients[0], bat: clients[1], saran: clients[2], tuya: clients[3] }
}

pub fn Team.id(self) -> Text { @path.trim_prefix("/exercises/") }

// The players are listed in the order of Team's fields.
pub fn Team.player_path(self, position: Int) -> Text {
  "{@path}/players/{@fay.get("{@path}/players").text_at("players.{position}.member")}"
}

// Ends each turn from `first` to `last`.
pub fn Team.advance(self, first: Int, last: Int) {
  for turn in first..=last {
    expect @fay.post("{@path}/advance", at_turn(turn)).status() == 200
  }
}

pub fn Team.warn(self, turn: Int, district: Int) {
  expect @oyun.post("{@path}/forecasts", forecast(turn, district, 50, warning: true)).status()
    == 201
}

// The household asks for this district's pasture.
pub fn Team.ask(self, turn: Int, household: Int, district: Int) {
  herder = [@bat, @saran, @tuya][household - 1]
  expect herder.post("{@path}/pasture-requests", move(turn, "district", district)).status() == 200
}

// The household asks, and Fay answers.
pub fn Team.ask_fay(self, turn: Int, household: Int, district: Int, granted: Bool) {
  @ask(turn, household, district)
  expect @fay.post("{@path}/pasture-answers", answer(turn, household, district, granted)).status()
    == 200
}

pub fn Team.fund(self) -> Reply { @fay.get("{@path}/aid") }

// This field of each household's view.
pub fn Team.of_households(self, field: Str) -> List<Int> {
  List.filled_by(3, at => @fay.get("{@path}/households/{at + 1}").int_at(field))
}
