import ./household { first_assets, prices_in }
import ./weather { draw, Season }

// These four households live in districts 1, 1, 2 and 2, and district 3 is a reserve.
fn neighbors() -> List<Household> { [1, 1, 2, 2].map(home => Household(home, first_assets)) }

fn lands_for(seed: Int) -> List<Land> {
  seasons = draw(seed, 1, 3)
  List.filled_by(
    3,
    at => Land.of(District { name: "a", households: [2, 2, 0][at] }, seasons[at].weather),
  )
}

type Position = Int where 0 <= it < 4
type DistrictNumber = Int where 1 <= it <= 3
type Move = buy_hay(u16) | sell(u8) | trek(DistrictNumber)

// A move that the rules refuse is left out.
fn prepared(moves: [(Position, Move)]) -> List<Household> {
  var households = neighbors()
  for (at, move) in moves {
    make(edit households[at], move) catch _ {}
  }

  households
}

fn make(edit household: Household, move: Move) {
  prices = prices_in(:september)
  match move {
    :buy_hay(kg) => household.buy_hay(Int(kg) + 1, prices)
    :sell(animals) => household.sell(Int(animals) + 1, prices)
    :trek(district) => {
      household.ask_for_pasture(district, prices)
      household.hear_answer(district, true)
    }
  }
}

test "a full pasture has 80 tonnes for each household, and a reserve has 160" {
  (households, grass_percent, grass_kg) = each(
    (1, 100, 80_000),
    (3, 100, 240_000),
    (0, 100, 160_000),
    (60, 135, 6_480_000),
    (0, 65, 104_000),
  )
  land = Land.of(District { name: "a", households }, Weather { grass_percent, weeks: [] })
  expect land.grass_kg == grass_kg
}

test "the households on a pasture eat no more than the snow leaves" (
  seed: Int,
  moves: List<(Position, Move)>,
) {
  winter = resolve(prepared(moves), lands_for(seed))
  for at, district in winter.districts {
    campers = winter.outcomes.filter(outcome => outcome.camp == at + 1)
    for week in 0..20 {
      PastureWeek { standing_kg, reachable_kg, eaten_kg } = district.pasture[week]
      expect campers.sum(outcome => outcome.weeks[week].grazed_kg) == eaten_kg
      expect eaten_kg
        <= reachable_kg
        <= standing_kg * max(100 - 3 * district.weather.weeks[week].snow_cm, 0) / 100
    }
  }
}

test "each week's count is the last one less its deaths" (
  seed: Int,
  moves: List<(Position, Move)>,
) {
  for outcome in resolve(prepared(moves), lands_for(seed)).outcomes {
    var alive = 200 - outcome.animals.sold
    for week in outcome.weeks {
      alive -= week.died
      expect week.animals == alive
    }

    expect outcome.closing.animals == alive + outcome.animals.born
    expect outcome.weeks.sum(week => week.hay_fed_kg) <= 1_000 + outcome.preparations.hay_bought_kg
  }
}

test "a household that sells every animal still gets through the year" {
  outcome = resolve(prepared([(0, :sell(199))]), lands_for(1)).outcomes[0]
  expect outcome.closing.animals == 0
    and outcome.closing.cash == 26_000_000
    and outcome.closing.hay_kg == 500
}

test "a replay is the winter that would have been played without that household's moves" (
  seed: Int,
  moves: List<(Position, Move)>,
  at: Position,
) {
  others_moves = moves.filter(((mover, _)) => mover != at)
  expect resolve(prepared(moves), lands_for(seed)).unprepared[at]
    == resolve(prepared(others_moves), lands_for(seed)).outcomes[at]
}

// The rest of these tests check that the exercise is worth playing, over many winters.
const seed_count = 400

// What these moves gain the first household on average, in the winters that `counts` picks.
fn mean_gain(moves: [(Position, Move)], counts: fn(Season) -> Bool) -> Int {
  seeds = List.filled_by(seed_count, seed => seed).filter(seed => counts(draw(seed, 1, 3)[0]))
  seeds.sum(seed => {
    lands = lands_for(seed)
    outcome_at(prepared(moves), 0, lands).worth() - outcome_at(neighbors(), 0, lands).worth()
  }) / seeds.size
}

test "each preparation pays in a dzud, and costs in any other winter" {
  move: Move = each(:buy_hay(3_999), :sell(39), :trek(3))
  expect mean_gain([(0, move)], season => season.weather.is_dzud()) > 1_000_000
  expect mean_gain([(0, move)], season => not season.weather.is_dzud()) < -1_000_000
}

test "hay is a toss-up without a forecast, and September's signs tip it" {
  hay: List<(Position, Move)> = [(0, :buy_hay(3_999))]
  expect mean_gain(hay, _ => true).abs() < 200_000
  expect mean_gain(hay, season => season.signs[0].snow_percent >= 135) > 500_000
  expect mean_gain(hay, season => season.signs[0].snow_percent < 80) < -500_000
}

test "hosts pay for a guest in a dzud" {
  expect mean_gain([(2, :trek(1))], season => season.weather.is_dzud()) < -1_000_000
}
