// Taking and leaving seats.
import tasks
import server/scenarios
import ./team {
  accept, create, forecast, invite, move, new_team, Setup, sign_up, Team, with_server,
}

with scenarios

test "a seat holds one member, and a member holds one seat" {
  with_server(() => {
    Team { path, fay, bat, .. } = new_team(Setup { forecasters: 2 })
    dorj = sign_up("dorj")
    expect dorj.get("{path}/players").status() == 404
    expect invite(bat, path, "forecaster", 2).status() == 403
    expect invite(fay, path, "herder", 1).text_at("error") == "seat_taken"
    for (role, number) in [("herder", 0), ("herder", 4), ("forecaster", 3)] {
      expect invite(fay, path, role, number).text_at("error") == "no_such_seat"
    }

    (replaced, invitation) =
      (invite(fay, path, "forecaster", 2), invite(fay, path, "forecaster", 2))
    expect accept(dorj, replaced).status() == 404
    for seated in [fay, bat] {
      expect accept(seated, invitation).text_at("error") == "already_seated"
    }

    expect accept(dorj, invitation).status() == 201
    expect dorj.get("/exercises").text_at("exercises.0.role") == "forecaster"
  })
}

test "when two members use one invitation at once, only one is seated" {
  with_server(() => {
    fay = sign_up("fay")
    path = "/exercises/{create(fay)}"
    (invitation, rivals) = (invite(fay, path, "herder", 1), [sign_up("bat"), sign_up("dorj")])
    statuses =
      simulate(only: [], () => tasks.map_index(2, i => accept(rivals[i], invitation).status()))
    expect statuses.sorted() == [201, 404]
  })
}

test "players may leave or be unseated, and the facilitator may only delete the exercise" {
  with_server(() => {
    team = new_team()
    Team { path, fay, oyun, bat, saran, .. } = team
    expect saran.delete(team.player_path(2)).status() == 403
    expect bat.delete(team.player_path(2)).status() == 204
    expect fay.delete(team.player_path(1)).status() == 204
    for gone in [bat, oyun] { expect gone.get("{path}/players").status() == 404 }

    expect fay.delete(team.player_path(0)).status() == 409
    expect saran.delete(path).status() == 403
    expect fay.delete(path).status() == 204
    expect saran.get("/exercises").int_at("exercises.size") == 0
  })
}

test "whoever takes a seat next has its household, or its forecasts and score" {
  with_server(() => {
    team = new_team()
    Team { path, fay, oyun, bat, .. } = team
    expect bat.post("{path}/sales", move(1, "animals", 40)).status() == 200
    expect oyun.post("{path}/forecasts", forecast(1, 1, 90, warning: true)).status() == 201
    for player in [team.player_path(1), team.player_path(2)] {
      expect fay.delete(player).status() == 204
    }

    (dorj, ann) = (sign_up("dorj"), sign_up("ann"))
    expect accept(dorj, invite(fay, path, "herder", 1)).status() == 201
    expect dorj.get("{path}/households/1").json_at("assets")
      == `{"animals":160,"hay_kg":1000,"cash":6800000}`
    expect accept(ann, invite(fay, path, "forecaster", 1)).status() == 201
    refused = ann.post("{path}/forecasts", forecast(1, 1, 20))
    expect refused.status() == 409 and refused.text_at("error") == "already_issued"

    team.advance(1, 3)
    scores = ann.get("{path}/scores")
    fields: List<Text> = ["brier", "silent_brier", "dzuds_warned", "dzuds_missed", "false_alarms"]
    expect fields.map(field => scores.json_at("scores.0.{field}"))
      == ["0.19666667", "0.35666667", "1", "1", "0"]
  })
}
