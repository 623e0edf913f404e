// Resolves one winter for every district and household.
import server/store
import ./herd { grazed_in, Herd }
import ./household { Household, Preparations }
import ./outcome { accounts_for_every_animal, after_summer, herd_of, Outcome }
import ./pasture {
  alive, are_fed, graze, Grazing, is_grazing_in, is_pasture_of, PastureWeek, ration_kg,
}
import ./setup { District }
import ./weather { Weather, Week }

part wintering

// A full pasture has this much for each household that lives there, which feeds a herd of 200
// through an ordinary winter. A reserve has as much as a district of two households.
const grass_kg_per_household = 80_000

// A district's pasture in one winter. No player's choice has any part in it.
pub data Land { grass_kg: Size, weather: Weather }

pub fn Land.of(district: District, take weather: Weather) -> Land {
  shares = if district.households == 0 { 2 } else { district.households }
  Land { grass_kg: shares * grass_kg_per_household * weather.grass_percent / 100, weather }
}

pub data DistrictWinter { weather: Weather, pasture: List<PastureWeek> }

// `without_preparations` has what each household's outcome would have been if it had done nothing.
pub data Winter {
  districts: List<DistrictWinter>,
  outcomes: List<Outcome>,
  without_preparations: List<Outcome>,
}

pub Winter is store.Row { without_preparations as "unprepared" }

// The result has a herd for every household, in order. It's empty for those that camp elsewhere.
fn graze_district(households: [Household], district: Int, land: Land) -> Grazing {
  claim result.herds.size == households.size
  claim every at, household in households {
    if household.camp() == district {
      result.herds[at].first_animals
        == household.opening.animals - household.preparations.animals_sold
    } else {
      result.herds[at].first_animals == 0
    }
  }

  claim is_pasture_of(result.weeks, land.grass_kg, land.weather.weeks)
  claim is_grazing_in(result, land.weather.weeks)

  herds = households.map(household => if household.camp() == district {
    herd_of(household)
  } else {
    Herd(0, 0, 0)
  })

  graze(herds, land.grass_kg, land.weather.weeks)
}

// What becomes of the household at this position.
fn outcome_at(households: [Household], at: Size, lands: [Land]) -> Outcome {
  require at < households.size
  claim accounts_for_every_animal(result, households[at])
  claim result.camp == households[at].camp() and 1 <= result.camp <= lands.size
  claim result.preparations == households[at].preparations
    and result.aid_kg == households[at].aid_kg
  claim result.weeks
    == graze_district(households, result.camp, lands[result.camp - 1]).herds[at].weeks

  camp = households[at].camp()
  after_summer(households[at], graze_district(households, camp, lands[camp - 1]).herds[at])
}

// The same households, except that the one at this position has done nothing since September,
// and has this much aid.
fn undo_preparations(households: [Household], at: Size, aid_kg: Size) -> List<Household> {
  require at < households.size
  claim result.size == households.size
  claim every other, household in result {
    household.home == households[other].home
      and household.opening == households[other].opening
      and household.aid_kg == if other == at { aid_kg } else { households[other].aid_kg }
      and household.preparations
        == if other == at { Preparations {} } else { households[other].preparations }
  }

  var changed = copy households
  changed[at] = Household(households[at].home, households[at].opening).with_aid(aid_kg)
  changed
}

// Each household's outcome if nobody had got this autumn's aid.
pub fn replay_without_aid(households: [Household], lands: [Land]) -> List<Outcome> {
  unaided = households.map(household => household.without_aid())
  List.filled_by(unaided.size, at => outcome_at(unaided, at, lands))
}

// `replay_aid_kg` has the aid that each household would have got by doing nothing.
pub fn resolve(households: [Household], replay_aid_kg: [Size], lands: [Land]) -> Winter {
  require replay_aid_kg.size == households.size
  claim result.outcomes.size == households.size
  claim every at, household in households {
    accounts_for_every_animal(result.outcomes[at], household)
      and result.outcomes[at].preparations == household.preparations
      and result.outcomes[at].aid_kg == household.aid_kg
  }

  claim is_winter_on(result, households, lands)

  // What happened and each replay are the same calculation on the same lands, which are reported.
  claim result.without_preparations.size == households.size and result.districts.size == lands.size
  claim every at, land in lands { result.districts[at].weather == land.weather }
  claim every at in 0..households.size {
    result.outcomes[at] == outcome_at(households, at, lands)
      and result.without_preparations[at]
        == outcome_at(undo_preparations(households, at, replay_aid_kg[at]), at, lands)
  }

  // So luck is never put down to preparing: a household that did nothing gets its own winter back,
  // given its own aid.
  claim every at, household in households {
    if household.preparations == Preparations {} and replay_aid_kg[at] == household.aid_kg {
      result.without_preparations[at] == result.outcomes[at]
    }
  }

  winter = Winter {
    districts: List.filled_by(lands.size, at => DistrictWinter {
      weather: lands[at].weather,
      pasture: graze_district(households, at + 1, lands[at]).weeks,
    }),
    outcomes: List.filled_by(households.size, at => outcome_at(households, at, lands)),
    without_preparations: List.filled_by(
      households.size,
      at => outcome_at(undo_preparations(households, at, replay_aid_kg[at]), at, lands),
    ),
  }

  prove every at, district in winter.districts {
    wintered_on(winter.outcomes, at + 1, district.pasture, district.weather.weeks)
  } by {
    spec grazing = graze_district(households, at + 1, lands[at])
    campers_are_the_herds(grazing, winter.outcomes, at + 1, lands[at].weather.weeks)
  }

  winter
}
