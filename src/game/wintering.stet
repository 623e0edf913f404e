// What it means for a household to winter in a district, and the lemmas that prove it of `resolve`.
part of winter

// What the households that camped in this district say they grazed in a week.
spec fn grazed_at(outcomes: [Outcome], district: Int, week: Int) -> Int {
  outcomes.sum(outcome => if outcome.camp == district { grazed_in(outcome.weeks, week) } else { 0 })
}

spec fn animals_at(outcomes: [Outcome], district: Int, week: Int) -> Int {
  outcomes.sum(outcome => if outcome.camp == district { outcome.alive(week) } else { 0 })
}

// Whether the households that camped in this district ate, between them, just what its pasture lost
// in week `at`, and each had its ration in that week's snow and cold.
spec fn shared_week(
  outcomes: [Outcome],
  district: Int,
  at: Int,
  week: PastureWeek,
  celsius: Int,
) -> Bool {
  all_animals = animals_at(outcomes, district, at)
  grazed_at(outcomes, district, at) == week.eaten_kg and every outcome in outcomes {
    if outcome.camp == district {
      grazed_in(outcome.weeks, at)
        == ration_kg(outcome.alive(at), all_animals, week.reachable_kg, celsius)
    }
  }
}

// Whether those households spent every week of this weather on this pasture.
spec fn wintered_on(
  outcomes: [Outcome],
  district: Int,
  pasture: [PastureWeek],
  weather: [Week],
) -> Bool {
  opaque
  pasture.size == weather.size
    and every outcome in outcomes {
      if outcome.camp == district { outcome.weeks.size == weather.size }
    }
    and every at, week in pasture {
      shared_week(outcomes, district, at, week, weather[at].celsius)
    }
}

// Whether `winter` is what these households lived through on these lands.
pub spec fn is_winter_on(winter: Winter, households: [Household], lands: [Land]) -> Bool {
  winter.outcomes.size == households.size
    and winter.districts.size == lands.size
    and every at, outcome in winter.outcomes {
      outcome.camp == households[at].camp() and 1 <= outcome.camp <= lands.size
    }
    and every at, district in winter.districts {
      district.weather == lands[at].weather
        and is_pasture_of(district.pasture, lands[at].grass_kg, district.weather.weeks)
        and wintered_on(winter.outcomes, at + 1, district.pasture, district.weather.weeks)
    }
}

// A replay is the household's part in a whole winter on the same lands, in which it stayed at home
// and did nothing, and its neighbors did the same as before. They have the same aid, and it has the
// aid of doing nothing.
pub proof fn replay_is_a_winter_on_the_same_lands(
  households: [Household],
  replay_aid_kg: [Size],
  lands: [Land],
  at: Size,
) {
  require at < households.size, replay_aid_kg.size == households.size
  claim if resolve(households, replay_aid_kg, lands) returns lived
      and undo_preparations(households, at, replay_aid_kg[at]) returns undone
      and resolve(undone, replay_aid_kg, lands) returns replayed {
    lived.without_preparations[at] == replayed.outcomes[at]
      and is_winter_on(replayed, undone, lands)
      and lived.without_preparations[at].camp == households[at].home
      and every i, outcome in lived.outcomes {
        replayed.outcomes[i].aid_kg == if i == at { replay_aid_kg[at] } else { outcome.aid_kg }
      }
      and every i, district in lived.districts { district.weather == replayed.districts[i].weather }
  }
}

// The replay without aid is the whole winter that would have been played on the same lands, by
// households that differ only in having had no aid, and in any moves that selling it allowed. So if
// there was none, it's the real winter.
pub proof fn replay_without_aid_lacks_only_the_aid(
  households: [Household],
  unaided: [Household],
  replay_aid_kg: [Size],
  lands: [Land],
) {
  require unaided.size == households.size, replay_aid_kg.size == households.size
  require every at, household in households {
    unaided[at].home == household.home
      and unaided[at].opening == household.opening
      and unaided[at].preparations == household.without_aid().preparations
      and unaided[at].aid_kg == 0
  }

  claim if replay_without_aid(households, lands) returns replay
      and resolve(unaided, replay_aid_kg, lands) returns winter {
    replay == winter.outcomes
  }

  prove every at, household in households { unaided[at] == household.without_aid() }
}

// Whether this grazing has the herds of just those households that camped in the district.
spec fn has_herds_of(grazing: Grazing, outcomes: [Outcome], district: Int) -> Bool {
  grazing.herds.size == outcomes.size and every at, herd in grazing.herds {
    if outcomes[at].camp == district {
      herd.weeks == outcomes[at].weeks
        and herd.first_animals == outcomes[at].animals.opening - outcomes[at].animals.sold
    } else {
      herd.first_animals == 0
    }
  }
}

proof fn campers_are_the_herds(
  grazing: Grazing,
  outcomes: [Outcome],
  district: Int,
  weather: [Week],
) {
  require is_grazing_in(grazing, weather)
  require has_herds_of(grazing, outcomes, district)
  claim wintered_on(outcomes, district, grazing.weeks, weather)

  prove every at, week in grazing.weeks {
    shared_week(outcomes, district, at, week, weather[at].celsius)
  } by {
    week_of_campers(grazing, outcomes, district, at, weather[at].celsius)
  }
}

proof fn week_of_campers(
  grazing: Grazing,
  outcomes: [Outcome],
  district: Int,
  at: Int,
  celsius: Int,
) {
  require has_herds_of(grazing, outcomes, district), 0 <= at < grazing.weeks.size
  require are_fed(grazing.herds, at, grazing.weeks[at].reachable_kg, celsius)
  require grazing.herds.sum(herd => grazed_in(herd.weeks, at)) == grazing.weeks[at].eaten_kg
  claim shared_week(outcomes, district, at, grazing.weeks[at], celsius)

  prove every i, herd in grazing.herds {
    alive(herd, at) == if outcomes[i].camp == district { outcomes[i].alive(at) } else { 0 }
  }
}
