// These tests break each rule in state_rules.stet on purpose. The routes never do, so nothing else
// would notice if a rule were weakened or removed.
import ./game/refusal { Refusal }
import ./game/setup { Aid, District, Setup }
import ./game/winter { Winter }

// Households 1 and 2 live in Uvs, and household 3 in Khovd.
fn drill(winters: Int = 2, seed: Int = 1, aid: Aid? = none) -> Exercise {
  districts: List<District> = [
    District { name: "Uvs", households: 2 },
    District { name: "Khovd", households: 1 },
  ]
  Exercise(Setup { name: "Drill", winters, forecasters: 2, districts, aid }, seed)
}

fn after_moves(moves: fn(edit Exercise) fails Refusal) -> Exercise {
  var exercise = drill()
  moves(edit exercise) catch refused { panic("a move was refused: {refused}") }
  exercise
}

fn stored(take exercise: Exercise) -> Private<Exercise> { Private("drill", exercise) }

fn stored_report(number: Int) -> Private<Report> {
  Private("drill", Report {
    number,
    forecasts: [],
    winter: Winter { districts: [], outcomes: [], without_preparations: [] },
  })
}

fn seat(edit state: State, member_id: Str, place: Seat) {
  state.players.put(("drill", member_id), Player { name: member_id, seat: place })
}

// Returns whether the rules let `user_id` make this edit, where Fay runs an exercise, Bat plays,
// one winter has been played, and there's an invitation to household 2.
fn is_allowed(user_id: Str, make_edit: fn(edit State)) -> Bool {
  var before = State {}
  before.exercises.put("drill", stored(at_turn(4)))
  seat(edit before, "fay", :facilitator)
  seat(edit before, "bat", :herder(1))
  before.reports.put(("drill", 1), stored_report(1))
  before.invite("drill", :herder(2), "code")
  var after = copy before, tx = saved_state.fake_tx(user_id, Moment.epoch())
  make_edit(edit after)
  saved_state.run_rules(before, after, edit tx)
  tx.broken_rule is none
}

test "only its players change an exercise, and only its facilitator deletes it" {
  user = each("fay", "bat", "stranger")
  var changed = at_turn(4)
  if user == "fay" { end_turns(edit changed, 4, 4) } else { changed.sell_animals(4, 1, 5) }
  expect is_allowed(user, state => state.exercises.put("drill", stored(changed)))
    == (user != "stranger")
  expect is_allowed(user, state => state.exercises.remove("drill")) == (user == "fay")
  expect not is_allowed(user, state => state.exercises.put("unrun", stored(drill())))
}

test "members take seats by invitation, and only the facilitator unseats another" {
  user = each("fay", "bat", "stranger")
  expect is_allowed(user, state => seat(edit state, "stranger", :herder(2))) == (user == "stranger")
  expect not is_allowed(user, state => seat(edit state, user, :forecaster(1)))
  expect is_allowed(user, state => state.remove_player("drill", "bat")) == (user != "stranger")
}

test "only the facilitator invites" {
  user = each("fay", "bat", "stranger")
  expect is_allowed(user, state => state.invite("drill", :forecaster(1), "other"))
    == (user == "fay")
}

test "only the facilitator ends a winter, and its report lasts as long as the exercise" {
  user = each("fay", "bat", "stranger")
  (ended, report) = play_winter(at_turn(3))
  expect who_may(at_turn(3), ended, report) == ["fay"]
  expect not is_allowed(user, state => state.reports.put(("drill", 1), stored_report(2)))
  expect not is_allowed(user, state => state.reports.remove(("drill", 1)))
}

test "a removed facilitator's exercise leaves no rows behind" {
  var state = State {}, tx = saved_state.fake_tx("fay", Moment.epoch())
  state.exercises.put("drill", stored(drill()))
  state.reports.put(("drill", 1), stored_report(1))
  state.invite("drill", :herder(2), "code")
  seat(edit state, "fay", :facilitator)
  seat(edit state, "bat", :herder(1))
  while state.remove_member(edit tx, "fay") {}
  expect state.exercises.size()
      + state.reports.size()
      + state.players.size()
      + state.invitations.size()
    == 0
}

const team: List<(Text, Seat)> = [
  ("fay", :facilitator),
  ("oyun", :forecaster(1)),
  ("dorj", :forecaster(2)),
  ("bat", :herder(1)),
  ("saran", :herder(2)),
  ("tuya", :herder(3)),
]

// The players whom the rules let replace `was` with `now`, in one write that may also save a
// report.
fn who_may(was: Exercise, now: Exercise, report: Report? = none) -> List<Text> {
  var before = State {}
  before.exercises.put("drill", stored(was))
  for (member_id, place) in team { seat(edit before, member_id, place) }
  team.map(((member_id, _)) => member_id).filter(member_id => {
    var after = copy before, tx = saved_state.fake_tx(member_id, Moment.epoch())
    after.exercises.put("drill", stored(now))
    if report is some(saved) {
      after.reports.put(("drill", saved.number), Private("drill", saved))
    }

    saved_state.run_rules(before, after, edit tx)
    tx.broken_rule is none
  })
}

fn end_turns(edit exercise: Exercise, first: Int, last: Int) {
  for turn in first..=last { _ = exercise.advance(turn) }
}

fn at_turn(turn: Int) -> Exercise {
  after_moves(exercise => end_turns(edit exercise, 1, turn - 1))
}

// Ends the first November.
fn play_winter(take exercise: Exercise) -> (Exercise, Report) {
  report = exercise.advance(3) else panic("it's November")
  (exercise, report)
}

test "an exercise's setup and seed never change" {
  expect who_may(drill(), each(drill(winters: 3), drill(seed: 2))) == []
}

test "only the facilitator ends a turn, one at a time" {
  expect who_may(at_turn(1), at_turn(2)) == ["fay"]
  expect who_may(at_turn(5), at_turn(6)) == ["fay"]
  (from, to) = each((1, 3), (2, 1), (2, 4), (4, 3), (7, 6))
  expect who_may(at_turn(from), at_turn(to)) == []
}

fn with_forecast(forecaster: Int, percent: Int) -> Exercise {
  after_moves(exercise => { _ = exercise.forecast(1, forecaster, 1, percent, false) })
}

test "a forecast comes from its own desk, and is final" {
  expect who_may(drill(), with_forecast(1, 80)) == ["oyun"]
  expect who_may(drill(), with_forecast(2, 80)) == ["dorj"]
  expect who_may(with_forecast(1, 80), each(drill(), with_forecast(1, 20), with_forecast(2, 80)))
    == []
}

test "a forecast can't be backdated" {
  backdated = after_moves(exercise => {
    _ = exercise.forecast(1, 1, 1, 80, false)
    end_turns(edit exercise, 1, 1)
  })

  expect who_may(at_turn(2), backdated) == []
}

type Move = buy_hay | sell_hay | sell_animals | ask

fn make(edit exercise: Exercise, turn: Int, household: Int, move: Move) {
  match move {
    :buy_hay => exercise.buy_hay(turn, household, 100)
    :sell_hay => exercise.sell_hay(turn, household, 100)
    :sell_animals => exercise.sell_animals(turn, household, 5)
    :ask => exercise.ask_for_pasture(turn, household, 2)
  }
}

test "only its herder moves a household, and only a request can be taken back" {
  (move, (household, herder)) = (each(Move.all), each((1, "bat"), (2, "saran")))
  moved = after_moves(exercise => make(edit exercise, 1, household, move))
  expect who_may(drill(), moved) == [herder]
  expect who_may(moved, drill()) == if move is :ask { [herder] } else { [] }
}

test "a herder's own move doesn't cover another in the same write" {
  both = after_moves(exercise => {
    exercise.sell_animals(1, 1, 5)
    make(edit exercise, 1, 2, each(Move.all))
  })

  expect who_may(drill(), both) == []
}

// A sale of hay has the same price in both.
test "a move in October can't have September's price" {
  backdated = after_moves(exercise => {
    make(edit exercise, 1, 1, each(:buy_hay, :sell_animals, :ask))
    end_turns(edit exercise, 1, 1)
  })

  expect who_may(at_turn(2), backdated) == []
}

fn answered(is_granted: Bool) -> Exercise {
  after_moves(exercise => {
    exercise.ask_for_pasture(1, 1, 2)
    exercise.answer_request(1, 1, 2, is_granted)
  })
}

test "only its hosts or the facilitator answer a request, and only once" {
  asked = after_moves(exercise => exercise.ask_for_pasture(1, 1, 2))
  is_granted = each(true, false)
  expect who_may(asked, answered(is_granted)) == ["fay", "tuya"]
  expect who_may(drill(), answered(is_granted)) == []
  expect who_may(answered(not is_granted), answered(is_granted)) == []

  var robbed = answered(is_granted)
  robbed.sell_animals(1, 1, 5)
  expect who_may(asked, robbed) == []
}

test "a host answers unless its own request has been granted" {
  own_answer: Bool? = each(none, false, true)
  asked = after_moves(exercise => {
    exercise.ask_for_pasture(1, 3, 1)
    exercise.ask_for_pasture(1, 1, 2)
    if own_answer is some(is_granted) { exercise.answer_request(1, 1, 2, is_granted) }
  })

  var heard = copy asked
  heard.answer_request(1, 3, 1, each(true, false))
  expect who_may(asked, heard)
    == if own_answer == true { ["fay", "saran"] } else { ["fay", "bat", "saran"] }
}

test "a granted trek is final, and a refused request can be withdrawn or replaced" {
  asked_again = after_moves(exercise => exercise.ask_for_pasture(1, 1, 2))
  later = each(drill(), asked_again)
  expect who_may(answered(true), later) == []
  expect who_may(answered(false), later) == ["bat"]
}

test "what a household began the autumn with doesn't change" {
  richer = after_moves(exercise => {
    exercise.sell_animals(1, 1, 100)
    end_turns(edit exercise, 1, 3)
  })

  expect who_may(at_turn(4), richer) == []
}

test "a winter is reported as it stood, and the next autumn starts from its report" {
  november = after_moves(exercise => {
    _ = exercise.forecast(1, 1, 1, 80, false)
    exercise.ask_for_pasture(1, 1, 2)
    end_turns(edit exercise, 1, 2)
  })

  (ended, report) = play_winter(november)
  expect who_may(november, ended, report) == ["fay"]
  expect who_may(november, ended) == []

  var forged = report
  match each(1..=4) {
    1 => forged.forecasts[0].percent = 100
    2 => forged.winter.outcomes[2].closing.animals += 1
    3 => forged.winter.outcomes[2].animals.opening += 1
    else => forged.winter.outcomes[2].preparations.animals_sold = 1
  }

  expect who_may(november, ended, forged) == []
}

test "the write that ends a winter makes no move in the next autumn" {
  (ended, report) = play_winter(at_turn(3))
  var moved = ended
  if each(true, false) {
    moved.sell_animals(4, 1, 5)
  } else {
    _ = moved.forecast(4, 1, 1, 80, false)
  }

  expect who_may(at_turn(3), moved, report) == []
}

test "no report is saved before its winter" {
  expect who_may(at_turn(3), at_turn(3), play_winter(at_turn(3)).1) == []
}

// It's this turn of the first autumn, in an exercise with a fund, and Uvs has just been warned.
fn warned_at(turn: Int) -> Exercise {
  var exercise = drill(aid: Aid { fund: 10_000_000, hay_kg: 1_000 })
  end_turns(edit exercise, 1, turn - 1)
  _ = exercise.forecast(turn, 1, 1, 80, true)
  exercise
}

test "aid goes out only as a turn ends, once, and to those that are due" {
  var aided = warned_at(1)
  end_turns(edit aided, 1, 1)
  expect who_may(warned_at(1), aided) == ["fay"]

  // These pairs differ in their moves too, so other rules would hide a gap in this one.
  var sold_up = warned_at(1), in_november = warned_at(2)
  sold_up.sell_animals(1, 1, 200)
  end_turns(edit in_november, 2, 2)
  for was in [sold_up, drill(aid: aided.setup.aid), warned_at(2)] {
    expect not fair_play.gives_aid_fairly(was, aided)
  }

  // The hay would be bought at the wrong month's price, or be paid for again.
  for was in [warned_at(1), aided] { expect not fair_play.gives_aid_fairly(was, in_november) }
}

test "only its herder changes what a household would have done without aid" {
  var sold_first = warned_at(1)
  end_turns(edit sold_first, 1, 1)
  var bought_first = copy sold_first
  sold_first.sell_hay(2, 1, 2_000)
  sold_first.buy_hay(2, 1, 1_000)
  bought_first.buy_hay(2, 1, 1_000)
  bought_first.sell_hay(2, 1, 2_000)
  expect who_may(sold_first, bought_first).all(member => member == "bat")
}

test "a winter's report has the aid that was due, and that the fund paid for" {
  (ended, report) = play_winter(warned_at(3))
  expect who_may(warned_at(3), ended, report) == ["fay"]

  for shares in [
    [1_001, 999, 0],
    [2_000, 0, 0],
    [0, 1_000, 1_000],
    [999, 999, 2],
    [1_001, 1_001, 0],
    [0, 0, 0],
  ] {
    var forged = report
    for at, aid_kg in shares { forged.winter.outcomes[at].aid_kg = aid_kg }
    expect who_may(warned_at(3), ended, forged) == []
  }

  var overcharged = report
  if edit overcharged.aid is some(aid) { aid.deliveries[0].cost += 1 }
  expect who_may(warned_at(3), ended, overcharged) == []
  expect who_may(warned_at(3), ended, Report { ..report, aid: none }) == []
}
