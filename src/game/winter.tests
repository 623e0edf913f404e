import ./calendar { Month }
import ./household { Amount, Assets, first_assets, prices_in }
import ./weather { draw, Season }

// These four households live in districts 1, 1, 2 and 2, and district 3 is a reserve.
fn neighbors() -> List<Household> { [1, 1, 2, 2].map(home => Household(home, first_assets)) }

const no_aid: List<Size> = [0, 0, 0, 0]

fn lands_for(seed: Int) -> List<Land> {
  seasons = draw(seed, 1, 3)
  List.filled_by(
    3,
    at => Land.of(District { name: "a", households: [2, 2, 0][at] }, seasons[at].weather),
  )
}

type Position = Int where 0 <= it < 4
type DistrictNumber = Int where 1 <= it <= 3
type Kg = Int where 1 <= it <= 65_536
type Count = Int where 1 <= it <= 256

// A household can seldom trade a drawn number of kilograms. It usually can trade loads of 25 kg,
// and `most` is as much as it can.
type Hay = kg(Kg) | loads(Count) | most

type Move =
  | buy_hay(Hay)
  | sell_hay(Hay)
  | sell_animals(Count)
  | sell_five_animals     // which leaves cash short enough to matter
  | trek(DistrictNumber)  // a request that's granted at once
  | ask(DistrictNumber)
  | hear(is_granted: Bool)
  | withdraw

fn Hay.in_kg(self, most_kg: Int) -> Int {
  match self {
    :kg(kg) => kg
    :loads(count) => 25 * count
    :most => most_kg
  }
}

fn make(edit household: Household, move: Move, month: Month) {
  (prices, had) = (prices_in(month), household.assets())
  match move {
    :buy_hay(hay) =>
      household.buy_hay(Amount.of(hay.in_kg(had.cash / prices.hay_kg)) else return, prices)
    :sell_hay(hay) => household.sell_hay(Amount.of(hay.in_kg(had.hay_kg)) else return)
    :sell_animals(count) => household.sell_animals(count, prices)
    :sell_five_animals => household.sell_animals(5, prices)
    :trek(district) => {
      household.ask_for_pasture(district, prices)
      household.hear_answer(district, true)
    }
    :ask(district) => household.ask_for_pasture(district, prices)
    :hear(is_granted) => {
      district = household.preparations.pasture_request?.district else return
      household.hear_answer(district, is_granted)
    }
    :withdraw => household.withdraw_request()
  }
}

// The households as winter comes, after these moves in September. One that's refused is left out.
fn prepared(moves: [(Position, Move)]) -> List<Household> {
  var households = neighbors()
  for (at, move) in moves {
    make(edit households[at], move, :september) catch _ {}
  }

  for edit household in households { household.stop_waiting() }
  households
}

test "a full pasture has 80 tonnes for each household, and a reserve has 160" {
  (households, grass_percent, grass_kg) = each(
    (1, 100, 80_000),
    (3, 100, 240_000),
    (0, 100, 160_000),
    (60, 135, 6_480_000),
    (0, 65, 104_000),
  )
  land = Land.of(District { name: "a", households }, Weather { grass_percent, weeks: [] })
  expect land.grass_kg == grass_kg
}

test "the households on a pasture eat no more than the snow leaves" (
  seed: Int,
  moves: List<(Position, Move)>,
) {
  winter = resolve(prepared(moves), no_aid, lands_for(seed))
  for at, district in winter.districts {
    campers = winter.outcomes.filter(outcome => outcome.camp == at + 1)
    for week in 0..20 {
      PastureWeek { standing_kg, reachable_kg, eaten_kg } = district.pasture[week]
      expect campers.sum(outcome => outcome.weeks[week].grazed_kg) == eaten_kg
      expect eaten_kg
        <= reachable_kg
        <= standing_kg * max(100 - 3 * district.weather.weeks[week].snow_cm, 0) / 100
    }
  }
}

test "each week's count is the last one less its deaths" (
  seed: Int,
  moves: List<(Position, Move)>,
) {
  for outcome in resolve(prepared(moves), no_aid, lands_for(seed)).outcomes {
    var alive = 200 - outcome.animals.sold
    for week in outcome.weeks {
      alive -= week.died
      expect week.animals == alive
    }

    expect outcome.closing.animals == alive + outcome.animals.born
    expect outcome.weeks.sum(week => week.hay_fed_kg)
      <= 1_000 + outcome.preparations.hay_bought_kg - outcome.preparations.hay_sold_kg
  }
}

test "a household that sells every animal still gets through the year" {
  outcome = resolve(prepared([(0, :sell_animals(200))]), no_aid, lands_for(1)).outcomes[0]
  expect outcome.closing.animals == 0
    and outcome.closing.cash == 26_000_000
    and outcome.closing.hay_kg == 500
}

test "a replay is the winter that would have been played without that household's moves" (
  seed: Int,
  moves: List<(Position, Move)>,
  at: Position,
) {
  others_moves = moves.filter(((mover, _)) => mover != at)
  expect resolve(prepared(moves), no_aid, lands_for(seed)).without_preparations[at]
    == resolve(prepared(others_moves), no_aid, lands_for(seed)).outcomes[at]
}

// A plain model of a year. It calls none of the game's code, so that a slip there shows up here.
data ModelHerd { camp: Int, animals: Int, hay_kg: Int, cash: Int, condition: Int }

fn ModelHerd.of(household: Household) -> ModelHerd {
  (opening, done) = (household.opening, household.preparations)
  trek = if done.pasture_request?.status == :granted { done.pasture_request } else { none }
  ModelHerd {
    camp: trek?.district else household.home,
    animals: opening.animals - done.animals_sold,
    hay_kg: opening.hay_kg + done.hay_bought_kg + household.aid_kg - done.hay_sold_kg,
    cash: opening.cash
      + done.sale_income
      + 300 * done.hay_sold_kg
      - done.hay_cost
      - (trek?.trek_cost else 0),
    condition: if trek is none { 80 } else { 70 },
  }
}

fn ModelHerd.feed(edit self, grazed_kg: Int, needed_kg: Int) {
  short_kg = max(needed_kg - grazed_kg - @hay_kg, 0)
  @hay_kg = max(@hay_kg - (needed_kg - grazed_kg), 0)

  // It loses a point for each 8 percent, or part of that, that it goes short.
  var lost = 0
  while 8 * lost * needed_kg < 100 * short_kg { lost += 1 }
  @condition = (@condition + if lost == 0 { 1 } else { -lost }).clamp(0, 100)
  if @condition < 40 { @animals = @animals * (360 + @condition) / 400 }
}

// What each household has in the next September.
fn model_year(households: [Household], seasons: [Season]) -> List<Assets> {
  var herds = households.map(household => ModelHerd.of(household))
  for at, season in seasons {
    var grass_kg = 1_600 * season.weather.grass_percent
    for number, week in season.weather.weeks {
      open_percent = max(100 - 3 * week.snow_cm, 0) / if week.has_ice_crust { 2 } else { 1 }
      reachable_kg = grass_kg * open_percent / (100 * (20 - number))
      crowd = herds.filter(herd => herd.camp == at + 1).sum(herd => herd.animals)
      for edit herd in herds {
        if herd.camp != at + 1 or herd.animals == 0 { continue }
        needed_kg = herd.animals * max(10, (20 - week.celsius) / 4)
        grazed_kg = min(reachable_kg * herd.animals / crowd, needed_kg)
        grass_kg -= grazed_kg
        herd.feed(grazed_kg, needed_kg)
      }
    }
  }

  herds.map(herd => Assets {
    animals: herd.animals * (470 + max(herd.condition, 30)) / 500,
    hay_kg: herd.hay_kg / 2,
    cash: herd.cash + 5_000 * herd.animals,
  })
}

fn aided(households: [Household], aid_kg: [u16; 4]) -> List<Household> {
  List.filled_by(4, at => households[at].with_aid(aid_kg[at]))
}

test "a year and both of its replays end as the model says, with or without aid" (
  seed: Int,
  moves: List<(Position, Move)>,
  drawn_kg: ([u16; 4], [u16; 4]),
) {
  (lands, seasons) = (lands_for(seed), draw(seed, 1, 3))
  for (aid_kg, replay_aid_kg) in [drawn_kg, ([0; 4], [0; 4])] {
    households = aided(prepared(moves), aid_kg)
    winter = resolve(households, replay_aid_kg.map(kg => Size(kg)), lands)
    expect winter.outcomes.map(outcome => outcome.closing) == model_year(households, seasons)
    expect replay_without_aid(households, lands) == resolve(prepared(moves), no_aid, lands).outcomes
    for at, replay in winter.without_preparations {
      others_moves = moves.filter(((mover, _)) => mover != at)
      var replayed_kg = copy aid_kg
      replayed_kg[at] = replay_aid_kg[at]
      expect replay.closing == model_year(aided(prepared(others_moves), replayed_kg), seasons)[at]
    }
  }
}

// Makes a move, and has a twin that gets no aid follow it as far as it can.
fn make_with_twin(edit household: Household, edit twin: Household, move: Move, month: Month) {
  (prices, had_kg, twin_has) = (prices_in(month), household.assets().hay_kg, twin.assets())
  make(edit household, move, month)
  kg = (household.assets().hay_kg - had_kg).abs()
  match move {
    :buy_hay(_) =>
      twin.buy_hay(Amount.of(min(kg, twin_has.cash / prices.hay_kg)) else return, prices)
    :sell_hay(_) => twin.sell_hay(Amount.of(min(kg, twin_has.hay_kg)) else return)
    else => make(edit twin, move, month)
  }
}

test "the replay without aid is the winter of a twin that got none, and tried the same moves" (
  seed: Int,
  before_aid: List<(Move, Month)>,
  aid_kg: u16,
  after_aid: List<(Move, Month)>,
) {
  var households = neighbors(), twins = neighbors()
  for (move, month) in before_aid {
    make_with_twin(edit households[0], edit twins[0], move, month) catch _ {}
  }

  households[0] = households[0].with_aid(aid_kg)
  for (move, month) in after_aid {
    make_with_twin(edit households[0], edit twins[0], move, month) catch _ {}
    expect households[0].without_aid() == twins[0]
  }

  expect replay_without_aid(households, lands_for(seed))
    == resolve(twins, no_aid, lands_for(seed)).outcomes
}

fn try_every_order(household: Household, twin: Household, moves_left: Int) {
  expect household.without_aid() == twin
  if moves_left == 0 { return }
  moves: List<Move> = [
    :sell_hay(:most),
    :buy_hay(:most),
    :ask(2),
    :hear(true),
    :hear(false),
    :withdraw,
  ]
  for move in moves {
    var next = copy household, next_twin = copy twin
    make_with_twin(edit next, edit next_twin, move, :november) catch _ {}
    if next != household { try_every_order(next, next_twin, moves_left - 1) }
  }
}

// Drawn moves seldom get as far as a second request that only aid could pay for.
test "the twin has the same request as the replay without aid, after any ten moves" {
  try_every_order(Household(1, first_assets).with_aid(6_000), Household(1, first_assets), 10)
}

// The rest of these tests check that the exercise is worth playing, over many winters.
const seed_count = 400

// What these moves gain the first household on average, in the winters that `counts` picks.
fn mean_gain(moves: [(Position, Move)], counts: fn(Season) -> Bool) -> Int {
  seeds = List.filled_by(seed_count, seed => seed).filter(seed => counts(draw(seed, 1, 3)[0]))
  seeds.sum(seed => {
    lands = lands_for(seed)
    outcome_at(prepared(moves), 0, lands).worth() - outcome_at(neighbors(), 0, lands).worth()
  }) / seeds.size
}

test "each preparation pays in a dzud, and costs in any other winter" {
  move: Move = each(:buy_hay(:kg(4_000)), :sell_animals(40), :trek(3))
  expect mean_gain([(0, move)], season => season.weather.is_dzud()) > 1_000_000
  expect mean_gain([(0, move)], season => not season.weather.is_dzud()) < -1_000_000
}

test "hay is a toss-up without a forecast, and September's signs tip it" {
  hay: List<(Position, Move)> = [(0, :buy_hay(:kg(4_000)))]
  expect mean_gain(hay, _ => true).abs() < 200_000
  expect mean_gain(hay, season => season.signs[0].snow_percent >= 135) > 500_000
  expect mean_gain(hay, season => season.signs[0].snow_percent < 80) < -500_000
}

test "hosts pay for a guest in a dzud" {
  expect mean_gain([(2, :trek(1))], season => season.weather.is_dzud()) < -1_000_000
}
