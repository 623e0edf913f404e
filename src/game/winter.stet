// Resolves one winter for every district and household.
import ./herd { Herd }
import ./household { Household }
import ./outcome { accounts_for_every_animal, after_summer, herd_of, Outcome }
import ./pasture { graze, Grazing, PastureWeek }
import ./setup { District }
import ./weather { Weather }

// A full pasture has this much for each household that lives there, which feeds a herd of 200
// through an ordinary winter. A reserve has as much as a district of two households.
const grass_kg_per_household = 80_000

// A district's pasture in one winter. No player's choice has any part in it.
pub data Land { grass_kg: Size, weather: Weather }

pub fn Land.of(district: District, take weather: Weather) -> Land {
  shares = if district.households == 0 { 2 } else { district.households }
  Land { grass_kg: shares * grass_kg_per_household * weather.grass_percent / 100, weather }
}

pub data DistrictWinter { weather: Weather, pasture: List<PastureWeek> }

pub data Winter { districts: List<DistrictWinter>, outcomes: List<Outcome> }

// The result has a herd for every household, in order. It's empty for those that camp elsewhere.
fn graze_district(households: [Household], district: Int, land: Land) -> Grazing {
  claim result.herds.size == households.size
  claim every at, household in households {
    if household.camp() == district {
      result.herds[at].first_animals
        == household.opening.animals - household.preparations.animals_sold
    }
  }

  herds = households.map(household => if household.camp() == district {
    herd_of(household)
  } else {
    Herd(0, 0, 0)
  })

  graze(herds, land.grass_kg, land.weather.weeks)
}

// What becomes of the household at this position.
fn outcome_at(households: [Household], at: Size, lands: [Land]) -> Outcome {
  require at < households.size
  claim accounts_for_every_animal(result, households[at])

  camp = households[at].camp()
  after_summer(households[at], graze_district(households, camp, lands[camp - 1]).herds[at])
}

pub fn resolve(households: [Household], lands: [Land]) -> Winter {
  claim result.outcomes.size == households.size
  claim every at, household in households {
    accounts_for_every_animal(result.outcomes[at], household)
  }

  Winter {
    districts: List.filled_by(lands.size, at => DistrictWinter {
      weather: lands[at].weather,
      pasture: graze_district(households, at + 1, lands[at]).weeks,
    }),
    outcomes: List.filled_by(households.size, at => outcome_at(households, at, lands)),
  }
}
