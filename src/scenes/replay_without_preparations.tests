// The debrief's replay of a household that did nothing, and the aid that it has there.
import server/scenarios
import ./aid { team_after_an_aided_winter }
import ./team { aid_of, move, new_team, Setup, Team, with_server }

with scenarios

// Bat's aid and deaths in the first winter's replay without preparations, and then their effect.
fn Team.bats_debrief(self) -> List<Int> {
  replay = @fay.get("{@path}/winters/1/replays/1")
  expect @fay.get("{@path}/winters/1/replays").json_at("households.0.effect")
    == replay.json_at("effect")
  fields: List<Text> = [
    "without_preparations.aid_kg", "without_preparations.animals.died", "effect.deaths_avoided",
    "effect.worth_gained",
  ]
  fields.map(field => replay.int_at(field))
}

// Two teams play the same seed, and Bat prepares in only one of them.
test "the facilitator's replay is exactly the winter of a team in which that herder did nothing" {
  with_server(() => {
    (prepared, twin) = (new_team(prefix: "a"), new_team(prefix: "b"))
    Team { path, fay, oyun, bat, .. } = prepared
    expect bat.post("{path}/sales", move(1, "animals", 20)).status() == 200
    expect bat.post("{path}/hay", move(1, "kg", 4_000)).status() == 200
    prepared.ask_fay(1, household: 1, district: 3, granted: true)
    for team in [prepared, twin] {
      expect team.saran.post("{team.path}/sales", move(1, "animals", 10)).status() == 200
      team.advance(1, 3)
    }

    replay = fay.get("{path}/winters/1/replays/1")
    (lived, twins_winter) =
      (bat.get("{path}/winters/1/households/1"), twin.bat.get("{twin.path}/winters/1/households/1"))
    expect replay.json_at("with_preparations") == lived.body
    expect replay.json_at("without_preparations") == twins_winter.body
    expect replay.int_at("effect.deaths_avoided")
      == twins_winter.int_at("animals.died") - lived.int_at("animals.died")
      > 0
    expect replay.int_at("effect.worth_gained")
      == lived.int_at("worth") - twins_winter.int_at("worth")

    summary = fay.get("{path}/winters/1/replays")
    expect summary.json_at("households.0.effect") == replay.json_at("effect")
    expect summary.json_at("households.2.effect") == `{"deaths_avoided":0,"worth_gained":0}`
    for page in ["replays", "replays/1"] {
      for player in [oyun, bat] { expect player.get("{path}/winters/1/{page}").status() == 403 }
    }
  })
}

test "the replay without preparations keeps the aid that was due at home" {
  with_server(() => {
    team = team_after_an_aided_winter()
    replays = [1, 2, 3].map(number => team.fay.get("{team.path}/winters/1/replays/{number}"))
    expect replays[0].int_at("with_preparations.animals.died") == 95
    expect replays[0].int_at("without_preparations.animals.died") == 115
    expect replays[0].json_at("effect") == `{"deaths_avoided":20,"worth_gained":1100000}`

    // Household 3 was only due aid because it trekked.
    expect replays.map(replay => replay.int_at("without_preparations.aid_kg")) == [6_000, 6_000, 0]
    expect team.tuya.get("{team.path}/winters/1/households/3").int_at("aid_kg") == 6_000
  })
}

test "the debrief counts the aid that a household missed by trekking" {
  (fund, left, debrief) = each(
    (9_000_000, 6_000_000, [6_000, 127, -5, -1_575_000]),
    (3_000_000, 0, [3_000, 140, 8, 440_000]),
  )
  with_server(() => {
    team = new_team(Setup { aid: aid_of(fund) })
    team.warn(1, district: 1)
    team.ask_fay(1, household: 1, district: 2, granted: true)
    team.advance(1, 2)
    expect team.of_households("aid_kg") == [0, 6_000, 0]
    team.advance(3, 3)
    lived = team.bat.get("{team.path}/winters/1/households/1")
    expect lived.int_at("aid_kg") == 0 and lived.int_at("animals.died") == 132
    expect team.fund().int_at("left") == left
    expect team.bats_debrief() == debrief
  })
}

test "the debrief counts the aid that a household missed by selling its herd" {
  with_server(() => {
    team = new_team(Setup { aid: aid_of(fund: 9_000_000) })
    team.warn(1, district: 1)
    expect team.bat.post("{team.path}/sales", move(1, "animals", 200)).status() == 200
    team.advance(1, 3)
    expect team.bats_debrief() == [6_000, 127, 127, 12_885_000]
  })
}

test "the debrief leaves out aid that a household only got by trekking, even after a restart" {
  (is_uvs_warned, sarans_kg, debrief) =
    each((true, 4_800, [4_800, 133, 133, 24_815_000]), (false, 0, [0, 149, 149, 27_295_000]))
  with_server(() => {
    team = new_team(Setup { aid: aid_of(fund: 6_000_000) })
    team.warn(1, district: 3)
    team.ask_fay(1, household: 1, district: 3, granted: true)
    team.advance(1, 1)
    if is_uvs_warned { team.warn(2, district: 1) }
    team.advance(2, 2)
    expect team.of_households("aid_kg") == [6_000, sarans_kg, 0]
    scenarios.kill()
    scenarios.start([])
    team.advance(3, 3)
    expect team.bat.get("{team.path}/winters/1/households/1").int_at("animals.died") == 0
    expect team.bats_debrief() == debrief
  })
}
