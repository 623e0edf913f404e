// Setting up exercises, and ending their turns.
import server/scenarios { anonymous }
import ./team {
  answer, at_turn, create, District, districts_of, forecast, move, new_team, Setup, sign_up, Team,
  with_server,
}

with scenarios

test "an exercise needs 1 to 21 districts, with 1 to 60 households in all" {
  with_server(() => {
    ann = sign_up("ann")
    widest = Setup { districts: districts_of([31]) + districts_of([0; 20]) }
    expect ann.post("/exercises", widest.body()).status() == 201
    for districts in [
      districts_of([]),
      districts_of([0]),
      districts_of([31, 31]),
      widest.districts + districts_of([0]),
    ] {
      expect ann.post("/exercises", Setup { districts }.body()).status() == 400
    }

    expect anonymous().post("/exercises", Setup {}.body()).status() == 401
  })
}

test "an exercise's or a district's name has at most 200 bytes, and isn't blank" {
  with_server(() => {
    ann = sign_up("ann")
    longest = "ө".repeat(100)
    for (name, status) in [(longest, 201), (longest + "a", 400), ("", 400), ("   ", 400)] {
      for setup in [Setup { name }, Setup { districts: [District { name, households: 1 }] }] {
        expect ann.post("/exercises", setup.body()).status() == status
      }
    }
  })
}

test "a member runs at most 50 exercises, including copies" {
  are_copies = each(false, true)
  with_server(() => {
    ann = sign_up("ann")
    fresh = Setup { districts: districts_of([31]) }
    copied = Setup { ..fresh, same_winters_as: create(ann, fresh) }
    for _ in 1..50 {
      _ = create(ann, if are_copies { copied } else { fresh })
    }

    for setup in [fresh, copied] { expect ann.post("/exercises", setup.body()).status() == 409 }
  })
}

test "a member's exercises are listed in pages of 1 to 200" {
  with_server(() => {
    ann = sign_up("ann")
    ids = List.filled_by(3, _ => create(ann))
    first = ann.get("/exercises?limit=2")
    last = ann.get("/exercises?limit=2&from={first.text_at("next")}")
    expect first.int_at("exercises.size") == 2 and last.int_at("exercises.size") == 1
    expect ids.all(id => first.contains(id) != last.contains(id))
    expect not last.body.contains(`"next"`)
    expect [0, 1, 200, 201].map(limit => ann.get("/exercises?limit={limit}").status())
      == [400, 200, 200, 400]
  })
}

test "an exercise has three winters and one desk by default, and no signs once it's finished" {
  with_server(() => {
    team = new_team()
    Team { path, oyun, .. } = team
    team.advance(1, 9)
    fields: List<Text> = ["winters", "forecasters", "winters_played", "prices"]
    expect fields.map(field => oyun.get(path).json_at(field)) == ["3", "1", "3", "null"]
    refused = oyun.get("{path}/signs")
    expect refused.status() == 409 and refused.text_at("error") == "finished"
    expect [0, 1, 3, 4].map(winter => oyun.get("{path}/winters/{winter}").status())
      == [404, 200, 200, 404]
  })
}

test "the facilitator ends each turn once, until the last winter has been played" {
  with_server(() => {
    team = new_team(Setup { winters: 2 })
    Team { path, fay, bat, .. } = team
    expect bat.post("{path}/advance", at_turn(1)).status() == 403
    team.advance(1, 4)
    expect bat.get(path).json_at("turn") == `{"number":5,"winter":2,"month":"october"}`
    expect fay.post("{path}/advance", at_turn(4)).text_at("error") == "wrong_turn"
    team.advance(5, 6)
    expect bat.get(path).json_at("turn") == "null"
    expect fay.post("{path}/advance", at_turn(7)).text_at("error") == "finished"
  })
}

test "every move is refused unless it names the current turn, and after the last winter" {
  with_server(() => {
    team = new_team(Setup { winters: 2 })
    Team { path, oyun, bat, tuya, .. } = team
    for now in 1..=7 {
      for turn in [now - 1, now + 1, now] {
        for reply in [
          oyun.post("{path}/forecasts", forecast(turn, 1, 50)),
          bat.post("{path}/hay", move(turn, "kg", 1)),
          bat.post("{path}/hay-sales", move(turn, "kg", 1)),
          bat.post("{path}/sales", move(turn, "animals", 1)),
          bat.post("{path}/pasture-requests", move(turn, "district", 2)),
          // The answer that counts is a refusal, so that the request can be withdrawn.
          tuya.post("{path}/pasture-answers", answer(turn, 1, 2, granted: turn != now)),
          bat.post("{path}/pasture-withdrawals", at_turn(turn)),
        ] {
          if now == 7 {
            expect reply.text_at("error") == "finished"
          } else if turn != now {
            expect reply.text_at("error") == "wrong_turn"
          } else {
            expect reply.status() is 200 | 201
          }
        }
      }

      if now < 7 { team.advance(now, now) }
    }
  })
}
