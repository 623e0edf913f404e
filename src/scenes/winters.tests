// What the players are shown of a finished winter.
import json
import server/scenarios
import ./team { answer, forecast, move, new_team, Team, with_server }

with scenarios

// The numbers of the weeks in which this household's winter shows a condition.
fn weeks_with_condition(outcome: Str) -> List<Int> {
  json.parse(outcome)
    .at("weeks")
    .items()
    .filter(week => week.at("herd").json().contains("condition"))
    .map(week => week.at("week").int())
}

test "a winter's results are hidden until it's played, and then carry into the next September" {
  with_server(() => {
    team = new_team()
    Team { path, fay, oyun, bat, saran, .. } = team
    expect oyun.post("{path}/forecasts", forecast(1, 1, 80)).status() == 201
    expect bat.post("{path}/sales", move(1, "animals", 30)).status() == 200
    team.advance(1, 2)
    expect fay.get("{path}/winters/1").status() == 404
    team.advance(3, 3)

    winter = saran.get("{path}/winters/1")
    expect winter.int_at("districts.0.animals") == 370
      and winter.int_at("districts.0.weeks.size") == 20
    expect winter.int_at("forecasts.0.percent") == 80

    outcome = bat.get("{path}/winters/1/households/1")
    expect outcome.int_at("animals.sold") == 30
    expect outcome.json_at("weeks.19.weather") == winter.json_at("districts.0.weeks.19.weather")
    now = bat.get("{path}/households/1")
    expect now.json_at("assets") == outcome.json_at("closing")
      and now.int_at("preparations.animals_sold") == 0

    for other in [saran, oyun] {
      expect other.get("{path}/winters/1/households/1").status() == 403
    }

    for number in [0, 4] {
      expect fay.get("{path}/winters/1/households/{number}").status() == 404
    }
  })
}

test "the grazing and deaths that are shown for a district add up from its households' own" {
  with_server(() => {
    team = new_team()
    Team { path, fay, bat, saran, tuya, .. } = team
    expect saran.post("{path}/sales", move(1, "animals", 7)).status() == 200
    team.ask(1, household: 1, district: 2)
    expect tuya.post("{path}/pasture-answers", answer(1, 1, 2, true)).status() == 200
    team.advance(1, 3)

    (winter, replays) = (bat.get("{path}/winters/1"), fay.get("{path}/winters/1/replays"))
    outcomes = [1, 2, 3].map(number => fay.get("{path}/winters/1/households/{number}"))
    expect winter.int_at("districts.1.died") > 0
    for at, outcome in outcomes {
      expect replays.int_at("households.{at}.died") == outcome.int_at("animals.died")
    }

    for at in 0..3 {
      campers = outcomes.filter(outcome => outcome.int_at("wintered_in") == at + 1)
      expect winter.int_at("districts.{at}.died")
        == campers.sum(camper => camper.int_at("animals.died"))
      for week in 0..20 {
        pasture = "districts.{at}.weeks.{week}.pasture"
        expect campers.sum(camper => camper.int_at("weeks.{week}.herd.grazed_kg"))
          == winter.int_at("{pasture}.eaten_kg")
          <= winter.int_at("{pasture}.reachable_kg")
      }
    }
  })
}

test "a herd has no condition once it has died out, or if it was all sold" {
  (sold, last_week) = each((199, 6), (200, 0))
  with_server(() => {
    team = new_team()
    Team { path, fay, bat, .. } = team
    expect bat.post("{path}/sales", move(1, "animals", sold)).status() == 200
    expect bat.post("{path}/hay-sales", move(1, "kg", 1_000)).status() == 200
    team.ask_fay(1, household: 3, district: 1, granted: true)
    team.advance(1, 3)

    (lived, replay) =
      (bat.get("{path}/winters/1/households/1"), fay.get("{path}/winters/1/replays/1"))
    expect weeks_with_condition(lived.body) == List.filled_by(last_week, at => at + 1)
    expect replay.json_at("with_preparations") == lived.body
    expect weeks_with_condition(replay.json_at("without_preparations")).size == 20
    expect lived.json_at("weeks.6.herd") == `{"grazed_kg":0,"hay_fed_kg":0,"died":0,"animals":0}`
    if sold == 199 {
      expect ["condition", "died", "animals"].map(field => lived.int_at("weeks.5.herd.{field}"))
        == [34, 1, 0]
    }
  })
}
