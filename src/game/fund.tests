// Plays random exercises beside a plain model of the fund, which calls none of its code.
import ./exercise { Exercise, Report }
import ./household { Preparations }
import ./setup { Aid, District, Setup }

type Number = Int where 1 <= it <= 3
type HouseholdNumber = Int where 1 <= it <= 4

type Move =
  | forecast(desk: Number, district: Number, warning: Bool)
  | sell_herd(HouseholdNumber)
  | ask(HouseholdNumber, district: Number, is_granted: Bool?)
  | withdraw(HouseholdNumber)

fn make(edit exercise: Exercise, turn: Int, move: Move) {
  match move {
    :forecast(desk, district, warning) => {
      _ = exercise.forecast(turn, desk, district, 50, warning)
    }
    :sell_herd(number) => {
      animals = Amount.of(exercise.households[number - 1].assets().animals) else return
      exercise.sell_animals(turn, number, animals)
    }
    :ask(number, district, is_granted) => {
      exercise.ask_for_pasture(turn, number, district)
      exercise.answer_request(turn, number, district, is_granted else return)
    }
    :withdraw(number) => exercise.withdraw_request(turn, number)
  }
}

// `warnings` has a desk and a district for each of this autumn's.
data Model {
  left: Int,
  warnings: List<(Int, Int)> = [],
  aid_kg: List<Size> = [0, 0, 0, 0],
  deliveries: List<Delivery> = [],
}

fn Model.end_turn(edit self, households: [Household], turn: Turn, hay_kg: Size) {
  price = [500, 625, 800][Int(turn.month)]
  due = [0, 1, 2, 3].filter(at => {
    households[at].assets().animals > 0
      and @aid_kg[at] == 0
      and @warnings.any(((_, district)) => district == households[at].camp())
  })

  var kg_each = hay_kg
  while kg_each * due.size * price > @left { kg_each -= 1 }
  for district in 1..=3 {
    campers = due.filter(at => households[at].camp() == district)
    cost = campers.size * kg_each * price
    if cost == 0 { continue }
    for at in campers { @aid_kg[at] = kg_each }
    @left -= cost
    @deliveries.push(Delivery {
      winter: turn.winter,
      month: turn.month,
      district,
      warned_by: [1, 2, 3].filter(desk => @warnings.has((desk, district))),
      households: campers.size,
      kg_each,
      cost,
    })
  }
}

// The fund is a multiple of 125 or just over, so that it's often spent exactly.
test "aid goes out as the model says" (
  seed: u8,
  fund: (u16, Bool),
  hay_kg: AidKg,
  turns: [List<Move>; 6],
) {
  aid = Aid { fund: 125 * (Int(fund.0) + 1) + if fund.1 { 1 } else { 0 }, hay_kg }
  districts = [3, 1, 0].map(households => District { name: "a", households })
  var exercise = Exercise(Setup { name: "a", winters: 2, forecasters: 3, districts, aid }, seed)
  var model = Model { left: aid.fund }
  for moves in turns {
    turn = exercise.turn() else panic("there are six turns")
    for move in moves {
      make(edit exercise, turn.number, move) catch _ { continue }
      if move is :forecast(desk, district, true) { model.warnings.push((desk, district)) }
    }

    model.end_turn(exercise.households, turn, hay_kg)
    if exercise.advance(turn.number) is some(report) {
      expect report.winter.outcomes.map(outcome => outcome.aid_kg) == model.aid_kg
      expect report.aid?.deliveries == model.deliveries
      model = Model { left: model.left }
    }

    expect exercise.households.map(household => household.aid_kg) == model.aid_kg
    expect exercise.fund.left == model.left and exercise.fund.deliveries == model.deliveries
  }
}

// Plays an autumn, and returns its winter's report. Household `left_out` makes none of its moves.
fn play_autumn(edit exercise: Exercise, turns: [List<Move>], left_out: Int? = none) -> Report {
  for moves in turns {
    turn = exercise.turn() else panic("there's a winter to come")
    for move in moves {
      if move is :sell_herd(number) | :ask(number, _, _) | :withdraw(number)
          and number == left_out {
        continue
      }

      make(edit exercise, turn.number, move) catch _ {}
    }

    if exercise.advance(turn.number) is some(report) { return report }
  }

  panic("an autumn has three turns")
}

// None of these moves depends on aid, so the others make the same ones in both autumns. One of the
// funds is so small that a share is often zero.
test "a replay has the aid that the household gets in an autumn in which it really does nothing" (
  seed: u8,
  fund: u16,
  hay_kg: AidKg,
  autumns: [[List<Move>; 3]; 2],
) {
  aid = Aid { fund: each(Int(fund) % 4_000, 125 * Int(fund)) + 1, hay_kg }
  districts = [3, 1, 0].map(households => District { name: "a", households })
  var exercise = Exercise(Setup { name: "a", winters: 2, forecasters: 3, districts, aid }, seed)
  for turns in autumns {
    september = copy exercise
    winter = play_autumn(edit exercise, turns).winter
    for at, replay in winter.without_preparations {
      var twin = copy september
      expect replay.aid_kg
        == play_autumn(edit twin, turns, left_out: at + 1).winter.outcomes[at].aid_kg
      if winter.outcomes[at].preparations == Preparations {} {
        expect replay == winter.outcomes[at]
      }
    }
  }
}
