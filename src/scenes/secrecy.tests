// Replies give nothing of a coming winter away. Each scene compares two seeds' replies.
import json
import server/scenarios { anonymous, Reply }
import server/two_worlds
import ../game/weather
import ./team {
  accept, aid_of, answer, at_turn, create_with_seed, districts_of, forecast, invite, last_seed,
  move, seat_team, Setup, sign_up, with_server,
}

with scenarios

// Checks that the player in seat 1 of this role can't tell the two seeds apart at this turn.
// There's one district, since two_worlds tries every number that it has seen in every part of every
// path, and the signs of more would take it past its limits. So a herder has no pasture to ask for
// here, which two_worlds notes. The test of the second autumn compares those requests in each
// month.
fn expect_alike(role: Str, turn: Int, seeds: (Int, Int)) {
  setup = Setup { districts: districts_of([1]) }
  two_worlds.run(with_server, worlds => {
    (fay, player) = (sign_up("fay"), sign_up("player"))
    created = worlds.secretly_either(
      owner: fay,
      outsiders: [player],
      () => create_with_seed(fay, setup, seeds.0),
      () => create_with_seed(fay, setup, seeds.1),
    )

    // two_worlds needs Fay to tell the worlds apart, but in autumn she sees no more of the weather
    // than a forecaster does. So the test has a refusal echo the seed to her, as a field's name.
    unknown = json.object().put("code", "").put("seed{last_seed()}", "").finish()
    expect fay.post("/seats", unknown).text_at("error") == "unknown_name"

    path = "/exercises/{created.text_at("id")}"
    expect accept(player, invite(fay, path, role, 1)).status() == 201
    for ended in 1..turn {
      expect fay.post("{path}/advance", at_turn(ended)).status() == 200
    }

    statuses = [
      player.post("{path}/forecasts", forecast(turn, 1, 1)),
      player.post("{path}/sales", move(turn, "animals", 1)),
      player.post("{path}/pasture-requests", move(turn, "district", 1)),
      player.post("{path}/pasture-withdrawals", at_turn(turn)),
      player.post("{path}/pasture-answers", answer(turn, 1, 1, true)),
    ].map(reply => reply.status())
    expect statuses
      == if role == "herder" { [403, 200, 400, 409, 409] } else { [201, 403, 403, 403, 403] }
  })
}

// The two worlds have different seeds, and the test tries every route in both.
test "before the winter, nothing that a herder is sent depends on the weather" {
  set_time_limit(8m)
  setup = Setup { winters: 2, forecasters: 2 }
  two_worlds.run(with_server, worlds => {
    (fay, bat) = (sign_up("fay"), sign_up("bat"))
    created = worlds.secretly_either(
      owner: fay,
      outsiders: [bat, anonymous()],
      () => create_with_seed(fay, setup, 7),
      () => create_with_seed(fay, setup, 8),
    )

    path = "/exercises/{created.text_at("id")}"
    expect accept(bat, invite(fay, path, "herder", 1)).status() == 201
    expect bat.post("{path}/sales", move(1, "animals", 5)).status() == 200
    expect bat.post("{path}/pasture-requests", move(1, "district", 2)).status() == 200
    expect bat.post("{path}/pasture-answers", answer(1, 3, 1, true)).status() == 409
  })
}

test "a herder learns nothing of the weather in October or November either" {
  set_time_limit(8m)
  expect_alike("herder", each(2, 3), (7, 8))
}

// Each pair of seeds was found by a search. They give the district the same signs up to that
// turn, and only one of them gives it a dzud.
test "a forecaster learns no more of the weather than the signs so far" {
  set_time_limit(8m)
  (turn, seed, other_seed) =
    each((1, 362, 1_219), (2, 128_919, 149_702), (3, 17_125_613, 31_317_051))
  (season, other) = (weather.draw(seed, 1, 1)[0], weather.draw(other_seed, 1, 1)[0])
  expect season.signs[..turn] == other.signs[..turn]
  expect season.weather.is_dzud() != other.weather.is_dzud()
  expect_alike("forecaster", turn, (seed, other_seed))
}

// Two seeds differ in their first winter too, which players may see once it's over. So this test
// lists the routes itself, and Bat sells the whole herd, to start the second autumn alike in both.
test "in the second autumn, nothing that a herder is sent depends on the second winter" {
  with_server(() => {
    (fay, bat) = (sign_up("fay"), sign_up("bat"))
    sent = [7, 8].map(seed => {
      id = create_with_seed(fay, Setup {}, seed).text_at("id")
      path = "/exercises/{id}"
      expect accept(bat, invite(fay, path, "herder", 1)).status() == 201
      expect bat.post("{path}/sales", move(1, "animals", 200)).status() == 200

      var replies = List<Reply>()
      for turn in 2..=6 {
        expect fay.post("{path}/advance", at_turn(turn - 1)).status() == 200
        replies.append([
          bat.post("{path}/hay", move(turn, "kg", 5)),
          bat.post("{path}/hay-sales", move(turn, "kg", 2)),
          bat.post("{path}/sales", move(turn, "animals", 1)),
          bat.post("{path}/pasture-requests", move(turn, "district", 2)),
          bat.post("{path}/pasture-answers", answer(turn, 3, 1, true)),
        ])
        for page in [
          "", "/signs", "/forecasts", "/scores", "/households/1", "/pasture-requests", "/winters/2",
          "/winters/2/households/1", "/winters/2/replays", "/winters/2/replays/1",
        ] {
          replies.push(bat.get("{path}{page}"))
        }

        replies.push(bat.post("{path}/pasture-withdrawals", at_turn(turn)))
      }

      replies.map(reply => (reply.status(), reply.body.replace(id, "")))
    })

    expect sent[0] == sent[1]
  })
}

test "the fund doesn't show whether a warning is a false alarm before its winter" {
  seeds = [362, 1_219]
  expect seeds.count(seed => weather.draw(seed, 1, 1)[0].weather.is_dzud()) == 1
  with_server(() => {
    fay = sign_up("fay")
    sent = seeds.map(seed => {
      created = create_with_seed(fay, Setup { aid: aid_of(fund: 15_001_000) }, seed)
      team = seat_team(fay, created.text_at("id"), "team{seed}")
      team.warn(1, district: 1)
      [1, 2].map(turn => {
        team.advance(turn, turn)
        ["aid", "households/1"].map(page => team.bat.get("{team.path}/{page}").body)
      })
    })

    expect sent[0] == sent[1]
  })
}
