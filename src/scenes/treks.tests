// Asking for another district's pasture, answering, and wintering there.
import tasks
import server/scenarios
import ./team { aid_of, answer, at_turn, move, new_team, Setup, Team, with_server }

with scenarios

test "a household moves only if the district that it asks lets it in" {
  with_server(() => {
    Team { path, fay, oyun, bat, saran, tuya } = new_team()
    (requests, answers) = ("{path}/pasture-requests", "{path}/pasture-answers")
    for district in [0, 1, 4] {
      expect bat.post(requests, move(1, "district", district)).status() == 400
    }

    expect bat.post(requests, move(1, "district", 2)).int_at("winters_in") == 1
    expect bat.post(requests, move(1, "district", 3)).text_at("error") == "already_asked"
    expect tuya.get(requests).json_at("requests")
      == `[{"household":1,"animals":200,"district":2,"status":"asked"}]`

    for other in [bat, saran, oyun] {
      expect other.post(answers, answer(1, 1, 2, true)).status() == 403
    }

    expect bat.post(answers, answer(1, 1, 1, true)).text_at("error") == "no_request"
    expect tuya.post(answers, answer(1, 4, 2, true)).text_at("error") == "no_such_household"
    expect tuya.post(answers, answer(1, 1, 2, true)).text_at("requests.0.status") == "granted"
    expect fay.post(answers, answer(1, 1, 2, false)).text_at("error") == "no_request"
    expect bat.get("{path}/households/1").int_at("winters_in") == 2
  })
}

test "the cost of a trek is set aside, and comes back after a refusal or a withdrawal" {
  with_server(() => {
    team = new_team()
    Team { path, fay, bat, .. } = team
    requests = "{path}/pasture-requests"
    expect bat.post(requests, move(1, "district", 3)).int_at("assets.cash") == 1_200_000
    expect bat.post("{path}/hay", move(1, "kg", 2_401)).text_at("error") == "too_little_cash"
    expect fay.post("{path}/pasture-answers", answer(1, 1, 3, false)).status() == 200
    expect bat.get("{path}/households/1").int_at("assets.cash") == 2_000_000

    team.ask(1, household: 1, district: 2)
    expect bat.post("{path}/pasture-withdrawals", at_turn(1)).int_at("assets.cash") == 2_000_000
    expect bat.post("{path}/pasture-withdrawals", at_turn(1)).text_at("error") == "no_request"
    expect bat.post("{path}/hay", move(1, "kg", 2_401)).status() == 200
    expect bat.post(requests, move(1, "district", 2)).text_at("error") == "too_little_cash"
  })
}

test "a trek costs what it did in the month of asking" {
  with_server(() => {
    team = new_team()
    Team { path, bat, tuya, .. } = team
    team.advance(1, 1)
    team.ask(2, household: 1, district: 2)
    team.advance(2, 2)
    expect tuya.post("{path}/pasture-answers", answer(3, 1, 2, true)).status() == 200
    expect bat.get("{path}/households/1").int_at("assets.cash") == 900_000
  })
}

test "a guest winters with its hosts, and a household that got no answer stays home and pays nothing" {
  with_server(() => {
    team = new_team()
    Team { path, bat, saran, tuya, .. } = team
    for household in [1, 2] { team.ask(1, household, district: 2) }
    expect tuya.post("{path}/pasture-answers", answer(1, 1, 2, true)).status() == 200
    team.advance(1, 3)
    expect tuya.get("{path}/winters/1").int_at("districts.1.animals") == 400

    for (herder, number, camp, cash) in [(bat, 1, 2, 1_200_000), (saran, 2, 1, 2_000_000)] {
      outcome = herder.get("{path}/winters/1/households/{number}")
      expect outcome.int_at("wintered_in") == camp
      expect outcome.int_at("closing.cash")
        == cash + 5_000 * outcome.int_at("weeks.19.herd.animals")
      expect herder.get("{path}/households/{number}").int_at("winters_in") == 1
    }
  })
}

test "a request that's still waiting when winter comes is reported as unanswered" {
  with_server(() => {
    team = new_team()
    team.ask(1, household: 1, district: 2)
    team.advance(1, 9)
    outcome = team.bat.get("{team.path}/winters/1/households/1")
    expect outcome.json_at("preparations.pasture_request")
      == `{"district":2,"trek_cost":800000,"status":"unanswered"}`
  })
}

test "a granted trek can't be withdrawn, and a waiting request can" {
  with_server(() => {
    team = new_team(Setup { aid: aid_of(fund: 9_000_000) })
    Team { path, bat, saran, .. } = team
    withdrawals = "{path}/pasture-withdrawals"
    team.warn(1, district: 3)
    team.ask_fay(1, household: 1, district: 3, granted: true)
    team.ask(1, household: 2, district: 2)
    for turn in 1..=3 {
      before = bat.get("{path}/households/1")
      refused = bat.post(withdrawals, at_turn(turn))
      expect refused.status() == 409 and refused.text_at("error") == "already_granted"
      expect bat.get("{path}/households/1").body == before.body
      expect before.int_at("assets.cash") == 1_200_000
      if turn == 3 {
        expect saran.post(withdrawals, at_turn(3)).int_at("assets.cash") == 2_000_000
      }

      team.advance(turn, turn)
    }

    outcome = bat.get("{path}/winters/1/households/1")
    expect outcome.int_at("wintered_in") == 3
    expect outcome.int_at("closing.cash") == 1_200_000 + 200 * 5_000
  })
}

test "a herder who has been let in elsewhere answers no requests until the next autumn" {
  with_server(() => {
    team = new_team()
    Team { path, fay, bat, saran, tuya, .. } = team
    (requests, answers) = ("{path}/pasture-requests", "{path}/pasture-answers")
    team.ask_fay(1, household: 1, district: 3, granted: true)
    team.ask(1, household: 3, district: 1)
    expect saran.post(answers, answer(1, 3, 1, false)).status() == 200
    team.ask(1, household: 3, district: 1)
    for turn in 1..=3 {
      for granted in [true, false] {
        refused = bat.post(answers, answer(turn, 3, 1, granted))
        expect refused.status() == 403 and refused.text_at("error") == "wrong_seat"
      }

      expect tuya.get(requests).text_at("requests.1.status") == "asked"
      team.advance(turn, turn)
    }

    summary = fay.get("{path}/winters/1/replays")
    expect [0, 1, 2].map(at => summary.int_at("households.{at}.died")) == [0, 143, 0]
    team.ask(4, household: 3, district: 1)
    expect bat.post(answers, answer(4, 3, 1, true)).text_at("requests.0.status") == "granted"
  })
}

test "a herder whose own request is waiting still answers, and the answer outlasts their leaving" {
  with_server(() => {
    team = new_team()
    Team { path, fay, tuya, .. } = team
    answers = "{path}/pasture-answers"
    team.ask(1, household: 3, district: 3)
    team.ask(1, household: 1, district: 2)
    expect tuya.post(answers, answer(1, 1, 2, true)).status() == 200
    expect fay.post(answers, answer(1, 3, 3, true)).status() == 200

    // Khovd has no herders left, and Fay still answers for it.
    team.ask_fay(1, household: 2, district: 2, granted: true)
    expect team.of_households("winters_in") == [2, 2, 3]
  })
}

test "when a grant races a withdrawal, only one of them stands" {
  with_server(() => {
    team = new_team()
    Team { path, bat, tuya, .. } = team
    team.ask(1, household: 1, district: 2)
    (granted, withdrawn) = simulate(
      only: [],
      () => tasks.all(
        () => tuya.post("{path}/pasture-answers", answer(1, 1, 2, true)),
        () => bat.post("{path}/pasture-withdrawals", at_turn(1)),
      ),
    )

    household = bat.get("{path}/households/1")
    shown = (withdrawn.status(), household.int_at("winters_in"), household.int_at("assets.cash"))
    expect shown == if granted.status() == 200 { (409, 2, 1_200_000) } else { (200, 1, 2_000_000) }
  })
}

test "when two herders let each other in at once, only the first answer counts" {
  with_server(() => {
    team = new_team()
    Team { path, bat, tuya, .. } = team
    team.ask(1, household: 1, district: 2)
    team.ask(1, household: 3, district: 1)
    statuses = simulate(
      only: [],
      () => tasks.all(
        () => bat.post("{path}/pasture-answers", answer(1, 3, 1, true)).status(),
        () => tuya.post("{path}/pasture-answers", answer(1, 1, 2, true)).status(),
      ),
    )

    expect (statuses, team.of_households("winters_in"))
      == if statuses.0 == 200 { ((200, 403), [1, 1, 1]) } else { ((403, 200), [2, 1, 2]) }
  })
}
