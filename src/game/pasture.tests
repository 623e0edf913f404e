fn snowy(snow_cm: Size) -> Week { Week { celsius: -10, snow_cm, has_ice_crust: false } }

test "herds share what's reachable by their size, and the rest waits under the snow" {
  grazing = graze([Herd(100, 0, 80), Herd(300, 0, 80)], 10_000, [snowy(20), snowy(0)])
  expect grazing.weeks == [
    PastureWeek { standing_kg: 10_000, reachable_kg: 2_000, eaten_kg: 2_000 },
    PastureWeek { standing_kg: 8_000, reachable_kg: 8_000, eaten_kg: 4_000 },
  ]
  expect grazing.herds.map(herd => herd.weeks[0].grazed_kg) == [500, 1_500]
}

test "a pasture with no animals keeps its grass" {
  herds = each(List<Herd>(), [Herd(0, 0, 80)])
  expect graze(herds, 500, [snowy(0)]).weeks[0].eaten_kg == 0
}

test "the order of the herds gives none an advantage" (
  sizes: List<u8>,
  grass_kg: u16,
  depths: List<u8>,
) {
  herds = sizes.map(size => Herd(size, 100, 45))
  weather = depths.map(depth => snowy(depth % 40))
  expect graze(herds, grass_kg, weather).herds
    == graze(herds.reversed(), grass_kg, weather).herds.reversed()
}
