// Signs, forecasts and scores.
import json
import server/scenarios
import ../game/weather
import ./team { forecast, new_team, Setup, Team, with_server }

with scenarios

test "forecasters see the signs so far, and herders see none" {
  with_server(() => {
    team = new_team()
    Team { path, oyun, bat, .. } = team
    september = oyun.get("{path}/signs")
    expect september.int_at("districts.size") == 3
      and september.int_at("districts.0.signs.size") == 1
    expect bat.get("{path}/signs").status() == 403

    team.advance(1, 1)
    october = oyun.get("{path}/signs")
    expect october.int_at("districts.0.signs.size") == 2
    expect october.json_at("districts.0.signs.0") == september.json_at("districts.0.signs.0")
  })
}

test "the signs that are served for a district are those of the winter that's then played there" {
  with_server(() => {
    team = new_team()
    Team { path, oyun, .. } = team
    for winter in 1..=2 {
      seasons = weather.draw(7, winter, 3)
      for month in 1..=3 {
        served = oyun.get("{path}/signs")
        for at, season in seasons {
          expect served.int_at("districts.{at}.district") == at + 1
          expect served.json_at("districts.{at}.signs") == json.encode(season.signs[..month])
        }

        // Tuya leaves Khovd for the reserve, and her weeks have to show its weather.
        turn = 3 * (winter - 1) + month
        if month == 1 { team.ask_fay(turn, household: 3, district: 3, granted: true) }
        team.advance(turn, turn)
      }

      played = oyun.get("{path}/winters/{winter}")
      replay = team.fay.get("{path}/winters/{winter}/replays/3")
      for at, season in seasons {
        expect played.int_at("districts.{at}.grass_percent") == season.weather.grass_percent
        expect played.json_at("districts.{at}.was_dzud") == "{season.weather.is_dzud()}"
      }

      for week in 0..20 {
        weathers = seasons.map(season => json.encode(season.weather.weeks[week]))
        for at in 0..3 {
          expect played.json_at("districts.{at}.weeks.{week}.weather") == weathers[at]
        }

        expect replay.json_at("with_preparations.weeks.{week}.weather") == weathers[2]
        expect replay.json_at("without_preparations.weeks.{week}.weather") == weathers[1]
      }
    }
  })
}

test "a forecaster issues one forecast a month for a district, and herders see it" {
  with_server(() => {
    team = new_team()
    Team { fay, oyun, bat, .. } = team
    path = "{team.path}/forecasts"
    for other in [fay, bat] { expect other.post(path, forecast(1, 1, 50)).status() == 403 }
    for body in [forecast(1, 0, 50), forecast(1, 4, 50), forecast(1, 1, -1), forecast(1, 1, 101)] {
      expect oyun.post(path, body).status() == 400
    }

    expect oyun.post(path, forecast(1, 1, 80, warning: true)).status() == 201
    expect oyun.post(path, forecast(1, 1, 20)).text_at("error") == "already_issued"
    expect oyun.post(path, forecast(1, 2, 20)).status() == 201
    team.advance(1, 1)
    expect oyun.post(path, forecast(1, 3, 20)).text_at("error") == "wrong_turn"
    expect oyun.post(path, forecast(2, 1, 20)).status() == 201

    seen = bat.get(path)
    expect seen.int_at("forecasts.size") == 3
    expect seen.json_at("forecasts.0")
      == `{"forecaster":1,"district":1,"month":"september","percent":80,"warning":true}`
    team.advance(2, 3)
    expect bat.get(path).int_at("forecasts.size") == 0
  })
}

test "the facilitator sees every score, and a forecaster sees their own" {
  with_server(() => {
    team = new_team(Setup { winters: 2, forecasters: 2 })
    Team { path, fay, oyun, bat, .. } = team
    expect oyun.post("{path}/forecasts", forecast(1, 1, 90, warning: true)).status() == 201
    expect fay.get("{path}/scores").json_at("scores.0.brier") == "null"
    team.advance(1, 5)
    expect oyun.post("{path}/forecasts", forecast(6, 3, 60, warning: true)).status() == 201
    team.advance(6, 6)

    // Of 18 errors, Oyun's has three of 0.1², three of 0.7², one of 0.6² and eleven of 0.3².
    scores = fay.get("{path}/scores")
    expect scores.json_at("scores.0.brier") == "0.15833333"
      and scores.json_at("scores.0.silent_brier") == "0.22333333"
    expect scores.json_at("scores.1.brier") == "0.22333333"
    for count in ["dzuds_warned", "dzuds_missed", "false_alarms"] {
      expect scores.int_at("scores.0.{count}") == 1
    }

    expect oyun.get("{path}/scores").json_at("scores") == "[{scores.json_at("scores.0")}]"
    expect bat.get("{path}/scores").status() == 403
  })
}
