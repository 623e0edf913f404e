// These tests run the real server on a simulated network, disk and clock.
import json
import server/access_test { Customer }
import server/request_search
import server/scenarios { anonymous, Reply }
import server/two_worlds
import ./scenes/aid as aid_scenes { team_after_an_aided_winter }
import ./scenes/team {
  accept, aid_of, answer, at_turn, create, create_with_seed, districts_of, forecast, invite,
  last_seed, move, new_team, seat_team, Setup, sign_up, Team, with_server,
}

with scenarios

// Two teams play the same seed, and Bat prepares in only one of them.
test "the facilitator's replay is exactly the winter of a team in which that herder did nothing" {
  with_server(() => {
    (active, idle) = (new_team(prefix: "a"), new_team(prefix: "b"))
    Team { path, fay, oyun, bat, .. } = active
    expect bat.post("{path}/sales", move(1, "animals", 20)).status() == 200
    expect bat.post("{path}/hay", move(1, "kg", 4_000)).status() == 200
    active.ask_fay(1, household: 1, district: 3, granted: true)
    for team in [active, idle] {
      expect team.saran.post("{team.path}/sales", move(1, "animals", 10)).status() == 200
      team.advance(1, 3)
    }

    replay = fay.get("{path}/winters/1/replays/1")
    (lived, idled) =
      (bat.get("{path}/winters/1/households/1"), idle.bat.get("{idle.path}/winters/1/households/1"))
    expect replay.json_at("with_preparations") == lived.body
    expect replay.json_at("without_preparations") == idled.body
    expect replay.int_at("effect.deaths_avoided")
      == idled.int_at("animals.died") - lived.int_at("animals.died")
      > 0
    expect replay.int_at("effect.worth_gained") == lived.int_at("worth") - idled.int_at("worth")

    summary = fay.get("{path}/winters/1/replays")
    expect summary.json_at("households.0.effect") == replay.json_at("effect")
    expect summary.json_at("households.2.effect") == `{"deaths_avoided":0,"worth_gained":0}`
    for page in ["replays", "replays/1"] {
      for player in [oyun, bat] { expect player.get("{path}/winters/1/{page}").status() == 403 }
    }
  })
}

test "the replay without preparations keeps the aid that was due at home" {
  with_server(() => {
    team = team_after_an_aided_winter()
    replays = [1, 2, 3].map(number => team.fay.get("{team.path}/winters/1/replays/{number}"))
    expect replays[0].int_at("with_preparations.animals.died") == 95
    expect replays[0].int_at("without_preparations.animals.died") == 115
    expect replays[0].json_at("effect") == `{"deaths_avoided":20,"worth_gained":1100000}`

    // Household 3 was only due aid because it trekked.
    expect replays.map(replay => replay.int_at("without_preparations.aid_kg")) == [6_000, 6_000, 0]
    expect team.tuya.get("{team.path}/winters/1/households/3").int_at("aid_kg") == 6_000
  })
}

test "the facilitator sees what the aid did for each household" {
  with_server(() => {
    team = team_after_an_aided_winter()
    summary = team.fay.get("{team.path}/winters/1/replays")
    replays = [1, 2, 3].map(number => team.fay.get("{team.path}/winters/1/replays/{number}"))
    expect replays[0].int_at("without_aid.animals.died") == 125
    for at, effect in [
      `{"deaths_avoided":30,"worth_gained":4650000}`,
      `{"deaths_avoided":0,"worth_gained":1200000}`,
      `{"deaths_avoided":0,"worth_gained":1200000}`,
    ] {
      expect replays[at].json_at("aid_effect") == effect
      expect summary.json_at("households.{at}.aid_effect") == effect
      expect replays[at].int_at("without_aid.aid_kg") == 0
    }
  })
}

// Both teams have hay left from the second autumn's aid, and only one is warned in the third.
test "the replay without aid is exactly the winter of a team that got none in that autumn" {
  with_server(() => {
    setup = Setup { aid: aid_of(fund: 15_001_000) }
    (warned, unwarned) = (new_team(setup, prefix: "a"), new_team(setup, prefix: "b"))
    for team in [warned, unwarned] {
      Team { path, bat, saran, .. } = team
      team.advance(1, 3)
      team.warn(4, district: 1)
      team.advance(4, 6)
      expect bat.post("{path}/sales", move(7, "animals", 5)).status() == 200
      expect saran.post("{path}/hay", move(7, "kg", 100)).status() == 200
      team.ask(7, household: 2, district: 2)
      team.ask_fay(7, household: 3, district: 1, granted: true)
    }

    warned.warn(7, district: 1)
    for team in [warned, unwarned] { team.advance(7, 9) }
    for number in 1..=3 {
      replay = warned.fay.get("{warned.path}/winters/3/replays/{number}")
      expect replay.int_at("with_preparations.aid_kg") == 6_000
      expect replay.json_at("without_aid")
        == unwarned.fay.get("{unwarned.path}/winters/3/households/{number}").body
    }
  })
}

test "aid can be sold, isn't given again, and fetches nothing in the replay without it" {
  with_server(() => {
    team = new_team(Setup { aid: aid_of(fund: 15_001_000) })
    Team { path, fay, bat, .. } = team
    team.warn(1, district: 1)
    team.advance(1, 1)
    expect bat.post("{path}/hay-sales", move(2, "kg", 7_001)).text_at("error") == "too_little_hay"
    expect bat.post("{path}/hay-sales", move(2, "kg", 7_000)).int_at("assets.cash") == 4_100_000
    team.advance(2, 3)
    expect team.fund().int_at("spent") == 6_000_000

    replay = fay.get("{path}/winters/1/replays/1")
    expect replay.int_at("with_preparations.aid_kg") == 6_000
    expect replay.int_at("without_aid.preparations.hay_sold_kg") == 1_000
    expect replay.int_at("without_aid.preparations.hay_income") == 300_000
    expect replay.json_at("aid_effect") == `{"deaths_avoided":0,"worth_gained":1800000}`
  })
}

// Both teams sell all their hay in October, and buy some back. Only the one that had aid can then
// pay for Saran's trek. Tuya pays with animals, so she buys as much in both.
test "the replay without aid leaves out what only the sale of aid paid for" {
  with_server(() => {
    setup = Setup { aid: aid_of(fund: 15_001_000) }
    (warned, unwarned) = (new_team(setup, prefix: "a"), new_team(setup, prefix: "b"))
    for district in [1, 2] { warned.warn(1, district) }
    for (team, hay_kg, bats_kg, trek_status) in [
      (warned, 7_000, 6_560, 200),
      (unwarned, 1_000, 3_680, 409),
    ] {
      Team { path, bat, saran, tuya, .. } = team
      team.advance(1, 1)
      expect tuya.post("{path}/sales", move(2, "animals", 50)).status() == 200
      for (herder, bought_kg) in [(bat, bats_kg), (saran, 2_000), (tuya, 8_000)] {
        expect herder.post("{path}/hay-sales", move(2, "kg", hay_kg)).int_at("assets.hay_kg") == 0
        expect herder.post("{path}/hay", move(2, "kg", bought_kg)).status() == 200
      }

      expect team.of_households("assets.cash")[0] == 0
      expect saran.post("{path}/pasture-requests", move(2, "district", 2)).status() == trek_status
      expect tuya.post("{path}/pasture-answers", answer(2, 2, 2, true)).status() == trek_status
    }

    scenarios.kill()
    scenarios.start([])
    for team in [warned, unwarned] { team.advance(2, 3) }
    for number in 1..=3 {
      expect warned.fay.get("{warned.path}/winters/1/replays/{number}").json_at("without_aid")
        == unwarned.fay.get("{unwarned.path}/winters/1/households/{number}").body
    }
  })
}

// Bat is refused in September. In November he asks again, with money from selling his aid.
fn Team.ask_again_with_aid(self, granted: Bool) {
  @warn(1, district: 1)
  @ask_fay(1, household: 1, district: 3, granted: false)
  @advance(1, 2)
  expect @bat.post("{@path}/hay", move(3, "kg", 2_500)).status() == 200
  expect @bat.post("{@path}/hay-sales", move(3, "kg", 5_000)).status() == 200
  @ask_fay(3, household: 1, district: 3, granted)
}

test "the replay without aid keeps a refused request, if only aid paid for the next one" {
  with_server(() => {
    team = new_team(Setup { aid: aid_of(fund: 9_000_000) })
    team.ask_again_with_aid(granted: true)
    team.advance(3, 3)
    replay = team.fay.get("{team.path}/winters/1/replays/1")
    fields: List<Text> = ["wintered_in", "preparations.hay_sold_kg", "animals.died", "closing.cash"]
    expect fields.map(field => replay.int_at("without_aid.{field}")) == [1, 3_500, 153, 1_285_000]
    expect replay.json_at("without_aid.preparations.pasture_request")
      == `{"district":3,"trek_cost":800000,"status":"refused"}`
  })
}

test "in the replay without aid, a withdrawal removes the refused request too" {
  with_server(() => {
    team = new_team(Setup { aid: aid_of(fund: 9_000_000) })
    team.ask_again_with_aid(granted: false)
    expect team.bat.post("{team.path}/pasture-withdrawals", at_turn(3)).status() == 200
    team.advance(3, 3)
    expect not team.fay.get("{team.path}/winters/1/replays/1").contains("pasture_request")
  })
}

// Bat's aid and deaths in the first winter's replay without preparations, and then their effect.
fn Team.bats_debrief(self) -> List<Int> {
  replay = @fay.get("{@path}/winters/1/replays/1")
  expect @fay.get("{@path}/winters/1/replays").json_at("households.0.effect")
    == replay.json_at("effect")
  fields: List<Text> = [
    "without_preparations.aid_kg", "without_preparations.animals.died", "effect.deaths_avoided",
    "effect.worth_gained",
  ]
  fields.map(field => replay.int_at(field))
}

test "the debrief counts the aid that a household missed by trekking" {
  (fund, left, debrief) = each(
    (9_000_000, 6_000_000, [6_000, 127, -5, -1_575_000]),
    (3_000_000, 0, [3_000, 140, 8, 440_000]),
  )
  with_server(() => {
    team = new_team(Setup { aid: aid_of(fund) })
    team.warn(1, district: 1)
    team.ask_fay(1, household: 1, district: 2, granted: true)
    team.advance(1, 2)
    expect team.of_households("aid_kg") == [0, 6_000, 0]
    team.advance(3, 3)
    lived = team.bat.get("{team.path}/winters/1/households/1")
    expect lived.int_at("aid_kg") == 0 and lived.int_at("animals.died") == 132
    expect team.fund().int_at("left") == left
    expect team.bats_debrief() == debrief
  })
}

test "the debrief counts the aid that a household missed by selling its herd" {
  with_server(() => {
    team = new_team(Setup { aid: aid_of(fund: 9_000_000) })
    team.warn(1, district: 1)
    expect team.bat.post("{team.path}/sales", move(1, "animals", 200)).status() == 200
    team.advance(1, 3)
    expect team.bats_debrief() == [6_000, 127, 127, 12_885_000]
  })
}

test "the debrief leaves out aid that a household only got by trekking, even after a restart" {
  (is_uvs_warned, sarans_kg, debrief) =
    each((true, 4_800, [4_800, 133, 133, 24_815_000]), (false, 0, [0, 149, 149, 27_295_000]))
  with_server(() => {
    team = new_team(Setup { aid: aid_of(fund: 6_000_000) })
    team.warn(1, district: 3)
    team.ask_fay(1, household: 1, district: 3, granted: true)
    team.advance(1, 1)
    if is_uvs_warned { team.warn(2, district: 1) }
    team.advance(2, 2)
    expect team.of_households("aid_kg") == [6_000, sarans_kg, 0]
    scenarios.kill()
    scenarios.start([])
    team.advance(3, 3)
    expect team.bat.get("{team.path}/winters/1/households/1").int_at("animals.died") == 0
    expect team.bats_debrief() == debrief
  })
}

// The two worlds have different seeds, and the test tries every route in both.
test "before the winter, nothing that a herder is sent depends on the weather" {
  set_time_limit(8m)
  setup = Setup { winters: 2, forecasters: 2 }
  two_worlds.run(with_server, worlds => {
    (fay, bat) = (sign_up("fay"), sign_up("bat"))
    created = worlds.secretly_either(
      owner: fay,
      outsiders: [bat, anonymous()],
      () => create_with_seed(fay, setup, 7),
      () => create_with_seed(fay, setup, 8),
    )

    path = "/exercises/{created.text_at("id")}"
    expect accept(bat, invite(fay, path, "herder", 1)).status() == 201
    expect bat.post("{path}/sales", move(1, "animals", 5)).status() == 200
    expect bat.post("{path}/pasture-requests", move(1, "district", 2)).status() == 200
    expect bat.post("{path}/pasture-answers", answer(1, 3, 1, true)).status() == 409
  })
}

test "the fund doesn't show whether a warning is a false alarm before its winter" {
  seeds = [362, 1_219]
  expect seeds.count(seed => weather.draw(seed, 1, 1)[0].weather.is_dzud()) == 1
  with_server(() => {
    fay = sign_up("fay")
    sent = seeds.map(seed => {
      created = create_with_seed(fay, Setup { aid: aid_of(fund: 15_001_000) }, seed)
      team = seat_team(fay, created.text_at("id"), "team{seed}")
      team.warn(1, district: 1)
      [1, 2].map(turn => {
        team.advance(turn, turn)
        ["aid", "households/1"].map(page => team.bat.get("{team.path}/{page}").body)
      })
    })

    expect sent[0] == sent[1]
  })
}

// Checks that the player in seat 1 of this role can't tell the two seeds apart at this turn.
// There's one district, since two_worlds tries every number that it has seen in every part of every
// path, and the signs of more would take it past its limits. So a herder has no pasture to ask for
// here, which two_worlds notes. The test of the second autumn compares those requests in each
// month.
fn expect_alike(role: Str, turn: Int, seeds: (Int, Int)) {
  setup = Setup { districts: districts_of([1]) }
  two_worlds.run(with_server, worlds => {
    (fay, player) = (sign_up("fay"), sign_up("player"))
    created = worlds.secretly_either(
      owner: fay,
      outsiders: [player],
      () => create_with_seed(fay, setup, seeds.0),
      () => create_with_seed(fay, setup, seeds.1),
    )

    // two_worlds needs Fay to tell the worlds apart, but in autumn she sees no more of the weather
    // than a forecaster does. So the test has a refusal echo the seed to her, as a field's name.
    unknown = json.object().put("code", "").put("seed{last_seed()}", "").finish()
    expect fay.post("/seats", unknown).text_at("error") == "unknown_name"

    path = "/exercises/{created.text_at("id")}"
    expect accept(player, invite(fay, path, role, 1)).status() == 201
    for ended in 1..turn {
      expect fay.post("{path}/advance", at_turn(ended)).status() == 200
    }

    statuses = [
      player.post("{path}/forecasts", forecast(turn, 1, 1)),
      player.post("{path}/sales", move(turn, "animals", 1)),
      player.post("{path}/pasture-requests", move(turn, "district", 1)),
      player.post("{path}/pasture-withdrawals", at_turn(turn)),
      player.post("{path}/pasture-answers", answer(turn, 1, 1, true)),
    ].map(reply => reply.status())
    expect statuses
      == if role == "herder" { [403, 200, 400, 409, 409] } else { [201, 403, 403, 403, 403] }
  })
}

test "a herder learns nothing of the weather in October or November either" {
  set_time_limit(8m)
  expect_alike("herder", each(2, 3), (7, 8))
}

// Each pair of seeds was found by a search. They give the district the same signs up to that
// turn, and only one of them gives it a dzud.
test "a forecaster learns no more of the weather than the signs so far" {
  set_time_limit(8m)
  (turn, seed, other_seed) =
    each((1, 362, 1_219), (2, 128_919, 149_702), (3, 17_125_613, 31_317_051))
  (season, other) = (weather.draw(seed, 1, 1)[0], weather.draw(other_seed, 1, 1)[0])
  expect season.signs[..turn] == other.signs[..turn]
  expect season.weather.is_dzud() != other.weather.is_dzud()
  expect_alike("forecaster", turn, (seed, other_seed))
}

// Two seeds differ in their first winter too, which players may see once it's over. So this test
// lists the routes itself, and Bat sells the whole herd, to start the second autumn alike in both.
test "in the second autumn, nothing that a herder is sent depends on the second winter" {
  with_server(() => {
    (fay, bat) = (sign_up("fay"), sign_up("bat"))
    sent = [7, 8].map(seed => {
      id = create_with_seed(fay, Setup {}, seed).text_at("id")
      path = "/exercises/{id}"
      expect accept(bat, invite(fay, path, "herder", 1)).status() == 201
      expect bat.post("{path}/sales", move(1, "animals", 200)).status() == 200

      var replies = List<Reply>()
      for turn in 2..=6 {
        expect fay.post("{path}/advance", at_turn(turn - 1)).status() == 200
        replies.append([
          bat.post("{path}/hay", move(turn, "kg", 5)),
          bat.post("{path}/hay-sales", move(turn, "kg", 2)),
          bat.post("{path}/sales", move(turn, "animals", 1)),
          bat.post("{path}/pasture-requests", move(turn, "district", 2)),
          bat.post("{path}/pasture-answers", answer(turn, 3, 1, true)),
        ])
        for page in [
          "", "/signs", "/forecasts", "/scores", "/households/1", "/pasture-requests", "/winters/2",
          "/winters/2/households/1", "/winters/2/replays", "/winters/2/replays/1",
        ] {
          replies.push(bat.get("{path}{page}"))
        }

        replies.push(bat.post("{path}/pasture-withdrawals", at_turn(turn)))
      }

      replies.map(reply => (reply.status(), reply.body.replace(id, "")))
    })

    expect sent[0] == sent[1]
  })
}

// The access test below knows a leak by the names in it, and these replies have only numbers.
test "another team's players can't read signs, households or results" {
  with_server(() => {
    ours = new_team(Setup { aid: aid_of(fund: 15_001_000) }, prefix: "a")
    theirs = new_team(prefix: "b")
    ours.advance(1, 3)
    for page in [
      "signs", "forecasts", "scores", "households/1", "pasture-requests", "winters/1",
      "winters/1/households/1", "winters/1/replays", "winters/1/replays/1", "aid",
    ] {
      expect ours.fay.get("{ours.path}/{page}").status() == 200
      for stranger in [theirs.fay, theirs.oyun, theirs.bat] {
        expect stranger.get("{ours.path}/{page}").status() == 404
      }
    }
  })
}

// A customer is one team with its own exercise. The next two tests find each route by themselves.
fn set_up_customer(name: Str) -> Customer {
  team = new_team(Setup { winters: 2, forecasters: 2, aid: aid_of(fund: 15_001_000) }, prefix: name)
  Team { path, fay, oyun, bat, saran, tuya } = team
  team.advance(1, 3)
  for page in ["winters/1", "winters/1/households/1", "winters/1/replays", "winters/1/replays/1"] {
    expect fay.get("{path}/{page}").status() == 200
  }

  expect oyun.post("{path}/forecasts", forecast(4, 1, 60)).status() == 201
  expect bat.post("{path}/sales", move(4, "animals", 1)).status() == 200
  expect bat.post("{path}/hay", move(4, "kg", 10)).status() == 200
  expect bat.post("{path}/hay-sales", move(4, "kg", 1)).status() == 200
  team.ask(4, household: 2, district: 2)
  expect tuya.post("{path}/pasture-answers", answer(4, 2, 2, true)).status() == 200
  team.ask(4, household: 1, district: 2)
  expect bat.post("{path}/pasture-withdrawals", at_turn(4)).status() == 200
  team.ask(4, household: 1, district: 2)
  expect fay.delete(team.player_path(3)).status() == 204
  expect accept(saran, invite(fay, path, "herder", 2)).status() == 201
  _ = create(fay, Setup { winters: 1, districts: districts_of([1]), same_winters_as: team.id() })
  Customer {
    people: [fay, oyun, bat, tuya],
    leavers: [(saran, fay.new_request("DELETE", team.player_path(3), ""))],
  }
}

test "each route keeps teams apart" {
  set_time_limit(5m)

  // An invitation's code seats whoever has it.
  access_test.run(with_server, set_up_customer, [:shared_input("POST /seats", "code")])
}

test "no sequence of requests breaks a rule" (seed: request_search.Seed) {
  set_time_limit(2m)
  request_search.run(with_server, seed, set_up_customer)
}
