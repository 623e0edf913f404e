// The debrief's replay of a winter in which nobody got that autumn's aid.
import server/scenarios
import ./aid { team_after_an_aided_winter }
import ./team { aid_of, answer, at_turn, move, new_team, Setup, Team, with_server }

with scenarios

// Bat is refused in September. In November he asks again, with money from selling his aid.
fn Team.ask_again_with_aid(self, granted: Bool) {
  @warn(1, district: 1)
  @ask_fay(1, household: 1, district: 3, granted: false)
  @advance(1, 2)
  expect @bat.post("{@path}/hay", move(3, "kg", 2_500)).status() == 200
  expect @bat.post("{@path}/hay-sales", move(3, "kg", 5_000)).status() == 200
  @ask_fay(3, household: 1, district: 3, granted)
}

test "the facilitator sees what the aid did for each household" {
  with_server(() => {
    team = team_after_an_aided_winter()
    summary = team.fay.get("{team.path}/winters/1/replays")
    replays = [1, 2, 3].map(number => team.fay.get("{team.path}/winters/1/replays/{number}"))
    expect replays[0].int_at("without_aid.animals.died") == 125
    for at, effect in [
      `{"deaths_avoided":30,"worth_gained":4650000}`,
      `{"deaths_avoided":0,"worth_gained":1200000}`,
      `{"deaths_avoided":0,"worth_gained":1200000}`,
    ] {
      expect replays[at].json_at("aid_effect") == effect
      expect summary.json_at("households.{at}.aid_effect") == effect
      expect replays[at].int_at("without_aid.aid_kg") == 0
    }
  })
}

// Both teams have hay left from the second autumn's aid, and only one is warned in the third.
test "the replay without aid is exactly the winter of a team that got none in that autumn" {
  with_server(() => {
    setup = Setup { aid: aid_of(fund: 15_001_000) }
    (warned, unwarned) = (new_team(setup, prefix: "a"), new_team(setup, prefix: "b"))
    for team in [warned, unwarned] {
      Team { path, bat, saran, .. } = team
      team.advance(1, 3)
      team.warn(4, district: 1)
      team.advance(4, 6)
      expect bat.post("{path}/sales", move(7, "animals", 5)).status() == 200
      expect saran.post("{path}/hay", move(7, "kg", 100)).status() == 200
      team.ask(7, household: 2, district: 2)
      team.ask_fay(7, household: 3, district: 1, granted: true)
    }

    warned.warn(7, district: 1)
    for team in [warned, unwarned] { team.advance(7, 9) }
    for number in 1..=3 {
      replay = warned.fay.get("{warned.path}/winters/3/replays/{number}")
      expect replay.int_at("with_preparations.aid_kg") == 6_000
      expect replay.json_at("without_aid")
        == unwarned.fay.get("{unwarned.path}/winters/3/households/{number}").body
    }
  })
}

test "aid can be sold, isn't given again, and fetches nothing in the replay without it" {
  with_server(() => {
    team = new_team(Setup { aid: aid_of(fund: 15_001_000) })
    Team { path, fay, bat, .. } = team
    team.warn(1, district: 1)
    team.advance(1, 1)
    expect bat.post("{path}/hay-sales", move(2, "kg", 7_001)).text_at("error") == "too_little_hay"
    expect bat.post("{path}/hay-sales", move(2, "kg", 7_000)).int_at("assets.cash") == 4_100_000
    team.advance(2, 3)
    expect team.fund().int_at("spent") == 6_000_000

    replay = fay.get("{path}/winters/1/replays/1")
    expect replay.int_at("with_preparations.aid_kg") == 6_000
    expect replay.int_at("without_aid.preparations.hay_sold_kg") == 1_000
    expect replay.int_at("without_aid.preparations.hay_income") == 300_000
    expect replay.json_at("aid_effect") == `{"deaths_avoided":0,"worth_gained":1800000}`
  })
}

// Both teams sell all their hay in October, and buy some back. Only the one that had aid can then
// pay for Saran's trek. Tuya pays with animals, so she buys as much in both.
test "the replay without aid leaves out what only the sale of aid paid for" {
  with_server(() => {
    setup = Setup { aid: aid_of(fund: 15_001_000) }
    (warned, unwarned) = (new_team(setup, prefix: "a"), new_team(setup, prefix: "b"))
    for district in [1, 2] { warned.warn(1, district) }
    for (team, hay_kg, bats_kg, trek_status) in [
      (warned, 7_000, 6_560, 200),
      (unwarned, 1_000, 3_680, 409),
    ] {
      Team { path, bat, saran, tuya, .. } = team
      team.advance(1, 1)
      expect tuya.post("{path}/sales", move(2, "animals", 50)).status() == 200
      for (herder, bought_kg) in [(bat, bats_kg), (saran, 2_000), (tuya, 8_000)] {
        expect herder.post("{path}/hay-sales", move(2, "kg", hay_kg)).int_at("assets.hay_kg") == 0
        expect herder.post("{path}/hay", move(2, "kg", bought_kg)).status() == 200
      }

      expect team.of_households("assets.cash")[0] == 0
      expect saran.post("{path}/pasture-requests", move(2, "district", 2)).status() == trek_status
      expect tuya.post("{path}/pasture-answers", answer(2, 2, 2, true)).status() == trek_status
    }

    scenarios.kill()
    scenarios.start([])
    for team in [warned, unwarned] { team.advance(2, 3) }
    for number in 1..=3 {
      expect warned.fay.get("{warned.path}/winters/1/replays/{number}").json_at("without_aid")
        == unwarned.fay.get("{unwarned.path}/winters/1/households/{number}").body
    }
  })
}

test "aid is shown as a loss, if its sale paid for a trek that wasn't needed" {
  with_server(() => {
    team = new_team(Setup { aid: aid_of(fund: 9_000_000) })
    Team { path, fay, bat, .. } = team
    team.advance(1, 3)
    team.warn(4, district: 1)
    team.advance(4, 5)
    expect bat.post("{path}/hay", move(6, "kg", 2_500)).status() == 200
    expect bat.post("{path}/hay-sales", move(6, "kg", 5_000)).status() == 200
    team.ask_fay(6, household: 1, district: 3, granted: true)
    team.advance(6, 6)

    replay = fay.get("{path}/winters/2/replays/1")
    expect replay.json_at("aid_effect") == `{"deaths_avoided":0,"worth_gained":-200000}`
    fields: List<Text> = ["wintered_in", "preparations.hay_bought_kg", "preparations.hay_sold_kg"]
    expect fields.map(field => replay.int_at("without_aid.{field}")) == [1, 2_500, 2_500]
    expect not replay.json_at("without_aid").contains("pasture_request")
  })
}

test "the replay without aid keeps a refused request, if only aid paid for the next one" {
  with_server(() => {
    team = new_team(Setup { aid: aid_of(fund: 9_000_000) })
    team.ask_again_with_aid(granted: true)
    team.advance(3, 3)
    replay = team.fay.get("{team.path}/winters/1/replays/1")
    fields: List<Text> = ["wintered_in", "preparations.hay_sold_kg", "animals.died", "closing.cash"]
    expect fields.map(field => replay.int_at("without_aid.{field}")) == [1, 3_500, 153, 1_285_000]
    expect replay.json_at("without_aid.preparations.pasture_request")
      == `{"district":3,"trek_cost":800000,"status":"refused"}`
  })
}

test "in the replay without aid, a withdrawal removes the refused request too" {
  with_server(() => {
    team = new_team(Setup { aid: aid_of(fund: 9_000_000) })
    team.ask_again_with_aid(granted: false)
    expect team.bat.post("{team.path}/pasture-withdrawals", at_turn(3)).status() == 200
    team.advance(3, 3)
    expect not team.fay.get("{team.path}/winters/1/replays/1").contains("pasture_request")
  })
}
