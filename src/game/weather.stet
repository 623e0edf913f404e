// A winter's weather, and the noisy signs of it. Both come from the exercise's seed alone, so
// nothing that a player does can change them.
import json { Json }
import random { Rng }
import ./calendar { Month }

pub type Percent = Int where 0 <= it <= 100

// An average year's temperatures, from the start of December to the middle of April.
const normal_celsius = [
  -17, -19, -21, -22, -23, -24, -25, -25, -24, -23, -21, -19, -17, -14, -11, -8, -5, -2, 0, 2,
]

// About this share of a district's winters are dzuds.
pub const usual_dzud_percent = 30

pub data Week is Json { celsius: Int, snow_cm: Size, has_ice_crust: Bool }

// The share of the grass that animals can dig down to.
pub fn Week.reachable_percent(self) -> Percent {
  // Each centimeter of snow hides 3 percent, and a crust hides half of what's left.
  claim if @snow_cm >= 34 {
    result == 0
  } else {
    result == (100 - 3 * @snow_cm) / if @has_ice_crust { 2 } else { 1 }
  }

  under_snow = max(100 - 3 * @snow_cm, 0)
  if @has_ice_crust { under_snow / 2 } else { under_snow }
}

// One district's winter. `grass_percent` compares what the summer grew with a full pasture.
pub data Weather { grass_percent: Size, weeks: List<Week> }

// The weeks in which the grass that can be reached is at most 30% of a full pasture's.
pub fn Weather.hard_weeks(self) -> Int {
  @weeks.count(week => week.reachable_percent() * @grass_percent <= 30 * 100)
}

// This is the event that forecasters give a probability for.
pub fn Weather.is_dzud(self) -> Bool { @hard_weeks() >= 6 }

// What forecasters are told in one month: a survey of the grass, and a seasonal model's outlook for
// snow and cold. 100, 100 and 0 are roughly an average year.
pub data Signs is Json { month: Month, grass_percent: Int, snow_percent: Int, celsius_anomaly: Int }

// `signs` has an item for each month.
pub data Season { weather: Weather, signs: List<Signs> }

// Whether these are the signs of this weather, month by month. The survey of the grass and the
// outlook for cold are off by no more than that month's error. A week strays up to 5 degrees more.
pub spec fn foretell(signs: [Signs], weather: Weather) -> Bool {
  weather.weeks.size == 20 and every at, sign in signs {
    Int(sign.month) == at
      and (sign.grass_percent - weather.grass_percent).abs() <= 15 - 5 * at
      and every i, week in weather.weeks {
        (week.celsius - normal_celsius[i] - sign.celsius_anomaly).abs() <= 5 + 8 - 2 * at
      }
  }
}

// Returns each district's season. Half of a district's harshness is shared by the whole country.
pub fn draw(seed: Int, winter: Int, district_count: Size) -> List<Season> {
  claim result.size == district_count
  claim every season in result {
    season.signs.size == 3 and foretell(season.signs, season.weather)
  }

  // A district's season doesn't depend on how many districts there are.
  claim every at, season in result { season == draw_through(seed, winter, at).0 }

  var rng = random.stream(seed, winter), seasons = List<Season>()
  nationwide = rng.between(0, 100)
  spec first = rng
  for at in 0..district_count {
    invariant seasons.size == at
    invariant identical(rng, if at == 0 { first } else { draw_through(seed, winter, at - 1).1 })

    harshness = (nationwide + rng.between(0, 100)) / 2
    seasons.push(draw_season(edit rng, harshness))
  }

  seasons
}

// The season of the district at this position, and the generator as that leaves it.
spec fn draw_through(seed: Int, winter: Int, at: Int) -> (Season, Rng) {
  require Int.min_value() <= seed <= Int.max_value(), Int.min_value() <= winter <= Int.max_value()

  var rng = random.stream(seed, winter)
  nationwide = rng.between(0, 100)
  if at > 0 { rng = draw_through(seed, winter, at - 1).1 }
  local = rng.between(0, 100)
  season = draw_season(edit rng, (nationwide + local) / 2)
  (season, rng)
}

fn noise(edit rng: Rng, size: Int) -> Int { rng.between(-size, size) }

// How far each month's signs may be from the truth.
table sign_errors(month: Month) -> (Int, Int, Int) {
  //           grass, snow, cold
  :september => (15, 50, 8)
  :october   => (10, 35, 6)
  :november  => (5, 20, 4)
}

fn draw_season(edit rng: Rng, harshness: Percent) -> Season {
  claim result.signs.size == 3 and foretell(result.signs, result.weather)

  // A dry summer tends to come before a hard winter.
  grass_percent = 120 - harshness * 2 / 5 + noise(edit rng, 15)
  celsius_anomaly = (50 - harshness) / 8
  weeks = draw_weeks(edit rng, harshness, celsius_anomaly)
  signs = Month.all.map(month => {
    (grass_error, snow_error, cold_error) = sign_errors(month)
    Signs {
      month,
      grass_percent: grass_percent + noise(edit rng, grass_error),
      snow_percent: 50 + harshness + noise(edit rng, snow_error),
      celsius_anomaly: celsius_anomaly + noise(edit rng, cold_error),
    }
  })

  Season { weather: Weather { grass_percent, weeks }, signs }
}

fn draw_weeks(edit rng: Rng, harshness: Percent, celsius_anomaly: Int) -> List<Week> {
  claim result.size == 20
  claim every i, week in result {
    (week.celsius - normal_celsius[i] - celsius_anomaly).abs() <= 5
  }

  var weeks = List<Week>(), snow_cm = 0, crust_weeks_left = 0
  for normal in normal_celsius {
    celsius = normal + celsius_anomaly + noise(edit rng, 5)

    // Wind takes an eighth of the snow each week, and a thaw takes half.
    snow_cm -= snow_cm.ceil_div(if celsius > -5 { 2 } else { 8 })
    if rng.below(100) < 35 + harshness / 2 { snow_cm += rng.between(1, 3 + harshness / 8) }

    // Now and then a warm day glazes the snow, and the crust lasts for up to four weeks.
    crust_weeks_left = if snow_cm == 0 {
      0
    } else if rng.below(100) < 3 {
      4
    } else {
      max(crust_weeks_left - 1, 0)
    }

    weeks.push(Week { celsius, snow_cm, has_ice_crust: crust_weeks_left > 0 })
  }

  weeks
}
