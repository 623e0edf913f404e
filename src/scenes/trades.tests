// Buying hay, and selling hay and animals.
import json
import tasks
import server/scenarios { Reply }
import ./team { at_turn, move, new_team, Team, with_server }

with scenarios

// Its hay and cash, and then the hay that it has bought and sold, each with its price.
fn hay_account(household: Reply) -> List<Int> {
  fields: List<Text> = [
    "assets.hay_kg", "assets.cash", "preparations.hay_bought_kg", "preparations.hay_cost",
    "preparations.hay_sold_kg", "preparations.hay_income",
  ]
  fields.map(field => household.int_at(field))
}

// In Uvs, Bat bought hay, sold some and bought again, and Saran sold all of hers.
fn team_after_a_winter_with_hay_sales() -> Team {
  team = new_team()
  Team { path, bat, saran, .. } = team
  expect bat.post("{path}/hay", move(1, "kg", 4_000)).status() == 200
  team.advance(1, 2)
  expect bat.post("{path}/hay-sales", move(3, "kg", 2_000)).status() == 200
  expect bat.post("{path}/hay", move(3, "kg", 750)).status() == 200
  expect saran.post("{path}/hay-sales", move(3, "kg", 1_000)).status() == 200
  team.advance(3, 3)
  team
}

test "a herder buys hay and sells animals at the month's prices" {
  with_server(() => {
    team = new_team()
    Team { path, bat, saran, .. } = team
    expect bat.get(path).json_at("districts.0.households") == "[1,2]"
    expect bat.post("{path}/hay", move(1, "kg", 4_001)).text_at("error") == "too_little_cash"
    expect bat.post("{path}/hay", move(1, "kg", Int.max_value())).text_at("error")
      == "too_little_cash"
    expect bat.post("{path}/hay", move(1, "kg", 4_000)).int_at("assets.cash") == 0

    team.advance(1, 1)
    expect bat.post("{path}/sales", move(1, "animals", 10)).text_at("error") == "wrong_turn"
    expect bat.post("{path}/sales", move(2, "animals", 201)).text_at("error") == "too_few_animals"
    expect bat.post("{path}/sales", move(2, "animals", -1)).status() == 400
    expect bat.post("{path}/sales", move(2, "animals", 10)).status() == 200
    expect bat.post("{path}/hay", move(2, "kg", 1_000)).json_at("assets")
      == `{"animals":190,"hay_kg":6000,"cash":375000}`
    expect saran.get("{path}/households/2").json_at("assets")
      == `{"animals":200,"hay_kg":1000,"cash":2000000}`
  })
}

test "each month charges the prices that it shows, in every winter" {
  with_server(() => {
    team = new_team()
    Team { path, bat, .. } = team
    months = [(500, 120_000, 800_000), (625, 100_000, 1_100_000), (800, 75_000, 1_500_000)]
    for turn in 1..=6 {
      (hay_kg, animal, trek) = months[(turn - 1) % 3]
      expect bat.get(path).json_at("prices")
        == json.object()
          .put("hay_kg", hay_kg)
          .put("animal", animal)
          .put("trek", trek)
          .put("hay_sale_kg", 300)
          .finish()

      var cash = bat.get("{path}/households/1").int_at("assets.cash")
      for (route, body, gain) in [
        ("sales", move(turn, "animals", 2), 2 * animal),
        ("hay", move(turn, "kg", 3), -3 * hay_kg),
        ("hay-sales", move(turn, "kg", 2), 600),
        ("pasture-requests", move(turn, "district", 2), -trek),
        ("pasture-withdrawals", at_turn(turn), trek),
      ] {
        cash += gain
        expect bat.post("{path}/{route}", body).int_at("assets.cash") == cash
      }

      team.advance(turn, turn)
    }
  })
}

test "only its herder moves a household, and only the facilitator sees it too" {
  with_server(() => {
    Team { path, fay, oyun, saran, .. } = new_team()
    for other in [fay, oyun] {
      expect other.post("{path}/sales", move(1, "animals", 1)).status() == 403
    }

    for other in [oyun, saran] { expect other.get("{path}/households/1").status() == 403 }
    expect [0, 1, 3, 4].map(number => fay.get("{path}/households/{number}").status())
      == [404, 200, 200, 404]
  })
}

test "a herder sells any hay that they have, and can spend the money at once" {
  with_server(() => {
    team = new_team()
    Team { path, bat, saran, tuya, .. } = team
    (hay, hay_sales) = ("{path}/hay", "{path}/hay-sales")
    expect bat.post(hay, move(1, "kg", 4_000)).status() == 200
    team.advance(1, 1)
    expect bat.post(hay_sales, move(2, "kg", 1_500)).status() == 200
    sold = bat.post(hay_sales, move(2, "kg", 500))
    expect hay_account(sold) == [3_000, 600_000, 4_000, 2_000_000, 2_000, 600_000]
    expect sold.body == bat.get("{path}/households/1").body
    team.advance(2, 2)
    expect bat.post(hay, move(3, "kg", 750)).int_at("assets.cash") == 0

    for kg in [1_001, Int.max_value()] {
      refused = saran.post(hay_sales, move(3, "kg", kg))
      expect refused.status() == 409 and refused.text_at("error") == "too_little_hay"
    }

    expect hay_account(saran.get("{path}/households/2")) == [1_000, 2_000_000, 0, 0, 0, 0]
    expect hay_account(saran.post(hay_sales, move(3, "kg", 1_000)))
      == [0, 2_300_000, 0, 0, 1_000, 300_000]
    expect saran.post(hay_sales, move(3, "kg", 1)).text_at("error") == "too_little_hay"

    expect tuya.post(hay, move(3, "kg", 1_000)).status() == 200
    expect tuya.post("{path}/pasture-requests", move(3, "district", 3)).text_at("error")
      == "too_little_cash"
    expect tuya.post(hay_sales, move(3, "kg", 1_000)).status() == 200
    team.ask_fay(3, household: 3, district: 3, granted: true)
    expect hay_account(tuya.get("{path}/households/3"))
      == [1_000, 0, 1_000, 800_000, 1_000, 300_000]
  })
}

test "only a herder sells hay, in whole kilograms, and a retry sells no more" {
  with_server(() => {
    Team { path, fay, oyun, bat, .. } = new_team()
    (hay_sales, sale) = ("{path}/hay-sales", move(1, "kg", 400))
    for body in [move(1, "kg", 0), move(1, "kg", -1), `{"turn":1,"kg":1.5}`, at_turn(1)] {
      expect bat.post(hay_sales, body).status() == 400
    }

    early = bat.post(hay_sales, move(2, "kg", 400))
    expect early.status() == 409 and early.text_at("error") == "wrong_turn"
    for other in [fay, oyun] {
      refused = other.post(hay_sales, sale)
      expect refused.status() == 403 and refused.text_at("error") == "wrong_seat"
    }

    seller = bat.with_header("idempotency-key", "sale")
    for _ in 0..2 { expect seller.post(hay_sales, sale).status() == 200 }
    expect hay_account(bat.get("{path}/households/1")) == [600, 2_120_000, 0, 0, 400, 120_000]
  })
}

test "hay that was sold isn't fed, and the replay leaves the sale out" {
  with_server(() => {
    team = team_after_a_winter_with_hay_sales()
    Team { path, fay, .. } = team
    pages = ["replays", "replays/2"].map(page => "{path}/winters/1/{page}")
    (summary, replay) = (fay.get(pages[0]), fay.get(pages[1]))
    for (winter, sold_kg, fed_kg, died) in [
      ("with_preparations", 1_000, 0, 153),
      ("without_preparations", 0, 1_000, 149),
    ] {
      expect replay.int_at("{winter}.preparations.hay_sold_kg") == sold_kg
      expect List
          .filled_by(20, week => replay.int_at("{winter}.weeks.{week}.herd.hay_fed_kg"))
          .sum()
        == fed_kg
      expect replay.int_at("{winter}.animals.died") == died
    }

    expect replay.json_at("effect") == `{"deaths_avoided":-4,"worth_gained":-320000}`
    expect summary.json_at("households.0.effect") == `{"deaths_avoided":9,"worth_gained":-605000}`
    expect summary.int_at("households.0.preparations.hay_income") == 600_000

    scenarios.kill()
    scenarios.start([])
    expect pages.map(page => fay.get(page).body) == [summary.body, replay.body]
  })
}

test "each autumn starts with no hay sold, and hay that's bought and sold loses the difference" {
  with_server(() => {
    team = team_after_a_winter_with_hay_sales()
    Team { path, fay, saran, .. } = team
    for field in ["hay_sold_kg", "hay_income"] {
      expect team.of_households("preparations.{field}") == [0, 0, 0]
    }

    expect saran.post("{path}/hay", move(4, "kg", 4_000)).status() == 200
    team.advance(4, 5)
    expect saran.post("{path}/hay-sales", move(6, "kg", 4_000)).int_at("assets.cash") == 1_735_000
    team.advance(6, 6)
    expect fay.get("{path}/winters/2/replays/2").json_at("effect")
      == `{"deaths_avoided":0,"worth_gained":-800000}`
  })
}

test "two orders at once can't spend the same money" {
  with_server(() => {
    Team { path, bat, .. } = new_team()
    statuses = simulate(
      only: [],
      () => tasks.map_index(2, _ => bat.post("{path}/hay", move(1, "kg", 3_000)).status()),
    )
    expect statuses.sorted() == [200, 409]
    expect bat.get("{path}/households/1").int_at("assets.hay_kg") == 4_000
  })
}

test "two sales at once can't sell the same hay" {
  with_server(() => {
    Team { path, bat, .. } = new_team()
    statuses = simulate(
      only: [],
      () => tasks.map_index(2, _ => bat.post("{path}/hay-sales", move(1, "kg", 600)).status()),
    )
    expect statuses.sorted() == [200, 409]
    expect hay_account(bat.get("{path}/households/1")) == [400, 2_180_000, 0, 0, 600, 180_000]
  })
}

// This runs many times, with a crash, a power loss or a disk fault at each write in turn.
test "whatever fails, a sale that races the winter is counted once or refused" {
  with_server(() => {
    team = new_team()
    Team { path, fay, bat, .. } = team
    team.advance(1, 2)
    seller = bat.with_header("idempotency-key", "sale")
    _ = simulate(() => tasks.map_index(2, i => {
      if i == 0 {
        seller.post("{path}/sales", move(3, "animals", 10))
      } else {
        fay.post("{path}/advance", at_turn(3))
      }
    }))

    // Neither may have had a reply, so both try again.
    retry = seller.post("{path}/sales", move(3, "animals", 10))
    if retry.status() != 200 { expect retry.text_at("error") == "wrong_turn" }
    _ = fay.post("{path}/advance", at_turn(3))
    expect fay.get(path).int_at("turn.number") == 4
    outcome = bat.get("{path}/winters/1/households/1")
    expect outcome.int_at("animals.sold") == if retry.status() == 200 { 10 } else { 0 }
    expect bat.get("{path}/households/1").json_at("assets") == outcome.json_at("closing")
  })
}
