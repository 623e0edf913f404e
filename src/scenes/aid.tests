// The fund, and the hay that warnings release from it.
import json { RawJson }
import tasks
import server/scenarios
import ./team {
  accept, aid_of, answer, at_turn, create, forecast, invite, move, new_team, seat_team, Setup,
  sign_up, Team, with_server,
}

with scenarios

// Uvs had aid in September, when Bat also bought hay. Saran and Tuya then wintered in the reserve,
// for which Tuya had aid in November. The fund has 4,201,000 left.
pub fn team_after_an_aided_winter() -> Team {
  team = new_team(Setup { aid: aid_of(fund: 15_001_000) })
  team.warn(1, district: 1)
  expect team.bat.post("{team.path}/hay", move(1, "kg", 4_000)).status() == 200
  team.advance(1, 2)
  team.warn(3, district: 3)
  for household in [2, 3] { team.ask_fay(3, household, district: 3, granted: true) }
  team.advance(3, 3)
  team
}

test "aid needs a fund of 1 to 10,000,000,000, and 1 to 50,000 kg of hay" {
  with_server(() => {
    fay = sign_up("fay")
    original = create(fay)
    for sent in [
      `{"fund": 0, "hay_kg": 6000}`,
      `{"fund": 10000000001, "hay_kg": 6000}`,
      `{"fund": 1000.5, "hay_kg": 6000}`,
      `{"fund": 15001000, "hay_kg": 0}`,
      `{"fund": 15001000, "hay_kg": 50001}`,
      `{"fund": 15001000, "hay_kg": null}`,
      `{"fund": 15001000}`,
      `{"hay_kg": 6000}`,
      `{}`,
    ] {
      setup = Setup { aid: json.decode<RawJson>(sent), same_winters_as: original }
      expect fay.post("/exercises", setup.body()).status() == 400
    }

    expect fay.get("/exercises").int_at("exercises.size") == 1
    for (fund, hay_kg) in [(1, 1), (10_000_000_000, 50_000)] {
      setup = Setup { aid: aid_of(fund, hay_kg), same_winters_as: original }
      shown = fay.get("/exercises/{create(fay, setup)}/aid")
      expect ["fund", "hay_kg", "spent", "left"].map(field => shown.int_at(field))
        == [fund, hay_kg, 0, fund]
    }
  })
}

test "an exercise without aid has no fund, even if its original has one" {
  sent: RawJson? = each(none, json.decode<RawJson>("null"))
  with_server(() => {
    first = new_team(Setup { aid: aid_of(fund: 15_001_000) })
    copied = create(first.fay, Setup { aid: sent, same_winters_as: first.id() })
    team = seat_team(first.fay, copied, "next")
    team.warn(1, district: 1)
    team.advance(1, 2)
    expect team.of_households("assets.hay_kg") == [1_000, 1_000, 1_000]
    team.advance(3, 3)
    expect team.fund().status() == 404 and team.fund().text_at("error") == "not_found"
    for page in [
      "", "/households/1", "/winters/1", "/winters/1/households/1", "/winters/1/replays",
      "/winters/1/replays/1",
    ] {
      shown = team.fay.get("{team.path}{page}")
      expect shown.status() == 200
      for field in [`"aid"`, "aid_kg", "aid_effect", "without_aid"] {
        expect not shown.contains(field)
      }
    }
  })
}

test "as a turn ends, a warning sends aid to the households that are to winter there" {
  with_server(() => {
    team = new_team(Setup { forecasters: 2, aid: aid_of(fund: 15_001_000) })
    Team { path, fay, oyun, bat, .. } = team
    dorj = sign_up("dorj")
    expect accept(dorj, invite(fay, path, "forecaster", 2)).status() == 201

    // Only the warning counts, and it sends nothing until the turn ends.
    expect oyun.post("{path}/forecasts", forecast(1, 1, 5, warning: true)).status() == 201
    expect dorj.post("{path}/forecasts", forecast(1, 1, 90, warning: true)).status() == 201
    expect oyun.post("{path}/forecasts", forecast(1, 2, 100)).status() == 201
    expect bat.post("{path}/hay", move(1, "kg", 4_000)).int_at("aid_kg") == 0
    expect team.fund().int_at("spent") == 0
    team.advance(1, 1)
    expect team.of_households("aid_kg") == [6_000, 6_000, 0]
    expect team.of_households("assets.hay_kg") == [11_000, 7_000, 1_000]
    expect team.of_households("assets.cash") == [0, 2_000_000, 2_000_000]
    expect team.of_households("preparations.hay_bought_kg") == [4_000, 0, 0]
    expect team.fund().int_at("left") == 9_001_000 and team.fund().json_at("winters") == "[]"
    expect team.fund().json_at("deliveries")
      == `[{"winter":1,"month":"september","district":1,"warned_by":[1,2],`
        + `"households":2,"kg_each":6000,"cost":6000000}]`

    // A household is due a reserve's aid once it has been let in, unless it has had aid already.
    expect dorj.post("{path}/forecasts", forecast(2, 3, 50, warning: true)).status() == 201
    team.ask(2, household: 3, district: 3)
    team.advance(2, 2)
    expect team.fund().int_at("left") == 9_001_000 and team.fund().int_at("deliveries.size") == 1
    team.ask_fay(3, household: 2, district: 3, granted: true)
    expect fay.post("{path}/pasture-answers", answer(3, 3, 3, true)).status() == 200
    team.advance(3, 3)
    expect team.fund().int_at("left") == 4_201_000 and team.fund().int_at("deliveries.size") == 2
    expect team.fund().json_at("deliveries.1")
      == `{"winter":1,"month":"november","district":3,"warned_by":[2],`
        + `"households":1,"kg_each":6000,"cost":4800000}`
    expect team.of_households("aid_kg") == [0, 0, 0]
    expect team.of_households("assets.hay_kg")[1..] == [3_196, 3_196]
    expect team.fund().json_at("winters")
      == `[{"winter":1,"spent":10800000,"spent_on_false_alarms":4800000,`
        + `"households_missed":0,"deaths_avoided":30}]`
  })
}

test "warnings release aid until the fund runs out, and every player sees the same account" {
  with_server(() => {
    team = team_after_an_aided_winter()
    Team { path, fay, oyun, bat, .. } = team

    // In the second autumn, the fund can't cover 6,000 kg each.
    team.advance(4, 4)
    expect team.fund().int_at("left") == 4_201_000
    for district in [2, 1] { team.warn(5, district) }
    team.advance(5, 5)
    expect team.of_households("aid_kg") == [2_240, 2_240, 2_240]
    team.advance(6, 6)
    expect team.fund().int_at("left") == 1_000 and team.fund().int_at("deliveries.size") == 4
    expect team.fund().json_at("deliveries.2")
      == `{"winter":2,"month":"october","district":1,"warned_by":[1],`
        + `"households":2,"kg_each":2240,"cost":2800000}`
    expect team.fund().json_at("deliveries.3")
      == `{"winter":2,"month":"october","district":2,"warned_by":[1],`
        + `"households":1,"kg_each":2240,"cost":1400000}`
    expect team.fund().json_at("winters.1")
      == `{"winter":2,"spent":4200000,"spent_on_false_alarms":4200000,`
        + `"households_missed":0,"deaths_avoided":0}`

    // In the third, it can't cover a kilogram each.
    for district in [1, 2] { team.warn(7, district) }
    for turn in 7..=9 {
      team.advance(turn, turn)
      expect team.of_households("aid_kg") == [0, 0, 0]
      expect ["spent", "left", "deliveries.size"].map(field => team.fund().int_at(field))
        == [15_000_000, 1_000, 4]
    }

    expect team.fund().json_at("winters.2")
      == `{"winter":3,"spent":0,"spent_on_false_alarms":0,"households_missed":2,"deaths_avoided":0}`
    replays = [1, 2, 3].map(number => fay.get("{path}/winters/3/replays/{number}"))
    expect replays[..2].map(replay => replay.int_at("with_preparations.animals.died")) == [71, 146]
    for replay in replays {
      expect replay.json_at("without_aid") == replay.json_at("with_preparations")
    }

    expect fay.get("{path}/scores").int_at("scores.0.dzuds_warned") == 2

    for player in [oyun, bat] { expect player.get("{path}/aid").body == team.fund().body }
    refused = sign_up("ann").get("{path}/aid")
    expect refused.status() == 404 and refused.text_at("error") == "not_found"
  })
}

test "a household whose share came to zero is still due aid in the next month" {
  with_server(() => {
    team = new_team(Setup { aid: aid_of(fund: 999) })
    team.warn(1, district: 1)
    team.advance(1, 1)
    expect team.bat.post("{team.path}/sales", move(2, "animals", 200)).status() == 200
    team.advance(2, 2)
    expect team.of_households("aid_kg") == [0, 1, 0] and team.fund().int_at("left") == 374
  })
}

test "households in two districts stay due after a share of zero" {
  with_server(() => {
    team = new_team(Setup { aid: aid_of(fund: 1_400) })
    for district in [1, 2] { team.warn(1, district) }
    team.advance(1, 1)
    expect team.of_households("aid_kg") == [0, 0, 0] and team.fund().int_at("left") == 1_400
    expect team.tuya.post("{team.path}/sales", move(2, "animals", 200)).status() == 200
    team.advance(2, 2)
    expect team.of_households("aid_kg") == [1, 1, 0] and team.fund().int_at("left") == 150
  })
}

test "a copy's fund is full, and a household with no animals is neither aided nor missed" {
  with_server(() => {
    first = team_after_an_aided_winter()
    copied = create(first.fay, Setup { aid: aid_of(fund: 15_001_000), same_winters_as: first.id() })
    team = seat_team(first.fay, copied, "next")
    expect team.fund().body
      == `{"fund":15001000,"hay_kg":6000,"spent":0,"left":15001000,"deliveries":[],"winters":[]}`
    expect team.bat.post("{team.path}/sales", move(1, "animals", 200)).status() == 200
    team.warn(1, district: 1)
    team.advance(1, 1)
    expect team.of_households("aid_kg") == [0, 6_000, 0]
    team.advance(2, 3)

    replay = team.fay.get("{team.path}/winters/1/replays/2")
    expect replay.int_at("with_preparations.animals.died") == 115
    expect replay.int_at("without_aid.animals.died") == 143
    expect team.fund().json_at("winters")
      == `[{"winter":1,"spent":3000000,"spent_on_false_alarms":0,`
        + `"households_missed":1,"deaths_avoided":28}]`
    expect first.fund().int_at("left") == 4_201_000
  })
}

// The reserve has no dzud in the first winter.
test "aid that's carried out of a dzud is no false alarm, and a household that left isn't missed" {
  with_server(() => {
    team = new_team(Setup { aid: aid_of(fund: 15_001_000) })
    team.warn(1, district: 1)
    team.advance(1, 1)
    for household in [1, 3] { team.ask_fay(2, household, district: 3, granted: true) }
    expect team.of_households("assets.hay_kg") == [7_000, 7_000, 1_000]
    team.advance(2, 3)
    expect team.fund().int_at("winters.0.spent") == 6_000_000
    expect team.fund().int_at("winters.0.spent_on_false_alarms") == 0
    expect team.fund().int_at("winters.0.households_missed") == 0
  })
}

test "the fund, this autumn's aid and the replays outlast a restart" {
  with_server(() => {
    team = team_after_an_aided_winter()
    team.warn(4, district: 2)
    team.advance(4, 4)
    pages = ["aid", "households/2", "households/3", "winters/1/replays", "winters/1/replays/1"]
    shown = pages.map(page => team.fay.get("{team.path}/{page}").body)
    scenarios.kill()
    scenarios.start([])
    expect pages.map(page => team.fay.get("{team.path}/{page}").body) == shown
  })
}

// This runs many times, with a crash, a power loss or a disk fault at each write in turn.
test "whatever fails, a warning and a sale that race the winter leave the fund's account whole" {
  with_server(() => {
    team = new_team(Setup { aid: aid_of(fund: 4_000_000) })
    Team { path, fay, oyun, bat, .. } = team
    team.advance(1, 2)
    _ = simulate(() => tasks.map_index(3, i => match i {
      0 => oyun.post("{path}/forecasts", forecast(3, 1, 50, warning: true))
      1 => bat.post("{path}/sales", move(3, "animals", 200))
      else => fay.post("{path}/advance", at_turn(3))
    }))

    _ = fay.post("{path}/advance", at_turn(3))
    outcomes = [1, 2].map(number => fay.get("{path}/winters/1/households/{number}"))
    was_warned = fay.get("{path}/winters/1").int_at("forecasts.size") == 1
    (aid_kg, spent) = match (was_warned, outcomes[0].int_at("animals.sold")) {
      (false, _) => ([0, 0], 0)
      (true, 0) => ([2_500, 2_500], 4_000_000)
      (true, _) => ([0, 5_000], 4_000_000)
    }

    expect outcomes.map(outcome => outcome.int_at("aid_kg")) == aid_kg
    expect team.fund().int_at("spent") == spent and team.fund().int_at("winters.0.spent") == spent
  })
}
