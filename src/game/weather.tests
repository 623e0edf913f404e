fn many_seasons() -> List<Season> { range_of_seeds().flat_map(seed => draw(seed, 1, 2)) }

fn range_of_seeds() -> List<Int> { List.filled_by(2_000, seed => seed) }

fn dzud_percent(seasons: [Season]) -> Int {
  100 * seasons.count(season => season.weather.is_dzud()) / seasons.size
}

test "snow hides the grass, and a crust hides half of the rest" {
  (snow_cm, has_ice_crust, reachable) = each(
    (0, false, 100),
    (10, false, 70),
    (10, true, 35),
    (33, false, 1),
    (34, false, 0),
    (90, true, 0),
  )
  expect Week { celsius: -20, snow_cm, has_ice_crust }.reachable_percent() == reachable
}

test "a dzud is six hard weeks, which come sooner after a dry summer" {
  week = Week { celsius: -20, snow_cm: 20, has_ice_crust: false }
  expect Weather { grass_percent: 75, weeks: List.filled(6, week) }.is_dzud()
  expect not Weather { grass_percent: 75, weeks: List.filled(5, week) }.is_dzud()
  expect not Weather { grass_percent: 76, weeks: List.filled(20, week) }.is_dzud()
}

test "a seed repeats its winters, and each winter is different" (seed: Int) {
  expect draw(seed, 1, 3) == draw(seed, 1, 3)
  expect draw(seed, 1, 3) != draw(seed, 2, 3)
}

test "more districts don't change the seasons of the first ones" (seed: Int) {
  most = draw(seed, 1, 21)
  for count in 1..21 { expect draw(seed, 1, count) == most[..count] }
}

test "dzuds are about as common as the players are told" {
  expect (dzud_percent(many_seasons()) - usual_dzud_percent).abs() <= 2
}

test "the signs say more each month, but never settle the matter" {
  seasons = many_seasons()
  gaps = Month.all.map(month => {
    snowy = dzud_percent(seasons.filter(season => season.signs[Int(month)].snow_percent >= 120))
    clear = dzud_percent(seasons.filter(season => season.signs[Int(month)].snow_percent < 100))
    expect snowy < 90 and clear > 0
    snowy - clear
  })

  expect 25 < gaps[0] < gaps[1] < gaps[2]
}
