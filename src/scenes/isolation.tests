// Teams are kept apart, and no sequence of requests breaks a rule of the store.
import server/access_test { Customer }
import server/request_search
import server/scenarios
import ./team {
  accept, aid_of, answer, at_turn, create, districts_of, forecast, invite, move, new_team, Setup,
  Team, with_server,
}

with scenarios

// A customer is one team with its own exercise. The tests that take one find the routes themselves.
fn set_up_customer(name: Str) -> Customer {
  team = new_team(Setup { winters: 2, forecasters: 2, aid: aid_of(fund: 15_001_000) }, prefix: name)
  Team { path, fay, oyun, bat, saran, tuya } = team
  team.advance(1, 3)
  for page in ["winters/1", "winters/1/households/1", "winters/1/replays", "winters/1/replays/1"] {
    expect fay.get("{path}/{page}").status() == 200
  }

  expect oyun.post("{path}/forecasts", forecast(4, 1, 60)).status() == 201
  expect bat.post("{path}/sales", move(4, "animals", 1)).status() == 200
  expect bat.post("{path}/hay", move(4, "kg", 10)).status() == 200
  expect bat.post("{path}/hay-sales", move(4, "kg", 1)).status() == 200
  team.ask(4, household: 2, district: 2)
  expect tuya.post("{path}/pasture-answers", answer(4, 2, 2, true)).status() == 200
  team.ask(4, household: 1, district: 2)
  expect bat.post("{path}/pasture-withdrawals", at_turn(4)).status() == 200
  team.ask(4, household: 1, district: 2)
  expect fay.delete(team.player_path(3)).status() == 204
  expect accept(saran, invite(fay, path, "herder", 2)).status() == 201
  _ = create(fay, Setup { winters: 1, districts: districts_of([1]), same_winters_as: team.id() })
  Customer {
    people: [fay, oyun, bat, tuya],
    leavers: [(saran, fay.new_request("DELETE", team.player_path(3), ""))],
  }
}

test "each route keeps teams apart" {
  set_time_limit(5m)

  // An invitation's code seats whoever has it.
  access_test.run(with_server, set_up_customer, [:shared_input("POST /seats", "code")])
}

// The access test above knows a leak by the names in it, and these replies have only numbers.
test "another team's players can't read signs, households or results" {
  with_server(() => {
    ours = new_team(Setup { aid: aid_of(fund: 15_001_000) }, prefix: "a")
    theirs = new_team(prefix: "b")
    ours.advance(1, 3)
    for page in [
      "signs", "forecasts", "scores", "households/1", "pasture-requests", "winters/1",
      "winters/1/households/1", "winters/1/replays", "winters/1/replays/1", "aid",
    ] {
      expect ours.fay.get("{ours.path}/{page}").status() == 200
      for stranger in [theirs.fay, theirs.oyun, theirs.bat] {
        expect stranger.get("{ours.path}/{page}").status() == 404
      }
    }
  })
}

test "no sequence of requests breaks a rule" (seed: request_search.Seed) {
  set_time_limit(2m)
  request_search.run(with_server, seed, set_up_customer)
}
