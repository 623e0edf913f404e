import ./game/herd { Herd }
import ./game/household { Household }
import ./game/outcome { after_summer }
import ./game/weather

type FewAnimals = Int where 0 <= it <= 3

// A small herd on poor grazing may die out in any week.
test "a week shows the herd's condition if it begins with animals, and otherwise shows none" (
  animals: FewAnimals,
  offered_kg: [u8; 20],
) {
  var herd = Herd(animals, 0, 80), conditions = List<Int?>()
  for kg in offered_kg {
    had_animals = herd.animals > 0
    herd.live_week(kg % 16, -10)
    conditions.push(if had_animals { some(herd.condition) } else { none })
  }

  outcome = after_summer(Household(1, Assets { animals, hay_kg: 0, cash: 0 }), herd)
  district = DistrictWinter { weather: weather.draw(7, 1, 1)[0].weather, pasture: [] }
  winter = Winter { districts: [district], outcomes: [outcome], without_preparations: [outcome] }
  shown = json.encode(outcome_view(Report { number: 1, forecasts: [], winter }, outcome))
  expect json.parse(shown)
      .at("weeks")
      .items()
      .map(week => week.at("herd").at("condition").opt_int())
    == conditions
}
