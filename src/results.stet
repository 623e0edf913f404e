// The routes that show how finished winters went. Their fields about aid are left out unless the
// exercise has a fund.
import error
import json { Json }
import server/http { Request, SignedIn }
import server/verbs { Verbs }
import ./access
import ./game/exercise { Report }
import ./game/forecasts { Forecast }
import ./game/herd { HerdWeek }
import ./game/household { Assets, Preparations }
import ./game/outcome { Headcount, Outcome }
import ./game/pasture { PastureWeek }
import ./game/weather { Percent, Week }
import ./game/winter { DistrictWinter, Winter }
import ./state { database }

pub fn add_routes(edit router: http.Router<Text>) {
  router.read("GET /exercises/:id/winters/:winter", show_winter)
  router.read("GET /exercises/:id/winters/:winter/households/:number", show_outcome)
  router.read("GET /exercises/:id/winters/:winter/replays", list_replays)
  router.read("GET /exercises/:id/winters/:winter/replays/:number", show_replay)
}

data DistrictWeek is Json { week: Int, weather: Week, pasture: PastureWeek }

// `animals` and `died` count the herds that wintered there, including guests.
data DistrictView is Json {
  district: Int,
  was_dzud: Bool,
  hard_weeks: Int,
  grass_percent: Int,
  animals: Int,
  died: Int,
  weeks: List<DistrictWeek>,
}

data WinterView is Json { winter: Int, districts: List<DistrictView>, forecasts: List<Forecast> }

fn district_view(winter: Winter, district: Int) -> DistrictView {
  DistrictWinter { weather, pasture } = winter.districts[district - 1]
  counts = winter.outcomes.filter_map(outcome => if outcome.camp == district {
    some(outcome.animals)
  } else {
    none
  })

  DistrictView {
    district,
    was_dzud: weather.is_dzud(),
    hard_weeks: weather.hard_weeks(),
    grass_percent: weather.grass_percent,
    animals: counts.sum(count => count.opening - count.sold),
    died: counts.sum(count => count.died),
    weeks: List.filled_by(pasture.size, at => DistrictWeek {
      week: at + 1,
      weather: weather.weeks[at],
      pasture: pasture[at],
    }),
  }
}

// Every player sees what happened in each district, beside what was forecast.
fn show_winter(caller: SignedIn<Text>, request: Request, id: Str, winter: Int) -> WinterView {
  database.read(request, state => {
    report = access.viewer_for(state, caller, id).report(state, winter)
    districts =
      List.filled_by(report.winter.districts.size, at => district_view(report.winter, at + 1))
    WinterView { winter, districts, forecasts: report.forecasts }
  })
}

data HerdView is Json {
  grazed_kg: Size,
  hay_fed_kg: Size,
  condition: Percent?,  // left out if the week began with no animals
  died: Size,
  animals: Size,
}

fn HerdView.of(week: HerdWeek) -> HerdView {
  HerdWeek { grazed_kg, hay_fed_kg, condition, died, animals } = week
  shown = if animals + died > 0 { some(condition) } else { none }
  HerdView { grazed_kg, hay_fed_kg, condition: shown, died, animals }
}

data HouseholdWeek is Json { week: Int, weather: Week, herd: HerdView }

data OutcomeView is Json {
  wintered_in: Int,
  preparations: Preparations,
  aid_kg: Size?,
  animals: Headcount,
  closing: Assets,
  worth: Int,
  weeks: List<HouseholdWeek>,
}

fn outcome_view(report: Report, outcome: Outcome) -> OutcomeView {
  weather = report.winter.districts[outcome.camp - 1].weather
  OutcomeView {
    wintered_in: outcome.camp,
    preparations: outcome.preparations,
    aid_kg: report.aid.map(_ => outcome.aid_kg),
    animals: outcome.animals,
    closing: outcome.closing,
    worth: outcome.worth(),
    weeks: List.filled_by(outcome.weeks.size, at => HouseholdWeek {
      week: at + 1,
      weather: weather.weeks[at],
      herd: HerdView.of(outcome.weeks[at]),
    }),
  }
}

// Fails with 404 if there's no such household.
fn position_of(winter: Winter, household: Int) -> Size {
  if not (1 <= household <= winter.outcomes.size) { fail error.not_found() }
  household - 1
}

fn show_outcome(
  caller: SignedIn<Text>,
  request: Request,
  id: Str,
  winter: Int,
  number: Int,
) -> OutcomeView {
  database.read(request, state => {
    viewer = access.viewer_for(state, caller, id)
    viewer.must_see_household(number)
    report = viewer.report(state, winter)
    outcome_view(report, report.winter.outcomes[position_of(report.winter, number)])
  })
}

// What a household's preparations, or the aid, did for it. Either number can be negative.
data Effect is Json { deaths_avoided: Int, worth_gained: Int }

fn Effect.of(lived: Outcome, replayed: Outcome) -> Effect {
  Effect {
    deaths_avoided: replayed.animals.died - lived.animals.died,
    worth_gained: lived.worth() - replayed.worth(),
  }
}

fn effect_at(winter: Winter, at: Size) -> Effect {
  Effect.of(winter.outcomes[at], winter.without_preparations[at])
}

fn aid_effect_at(report: Report, at: Size) -> Effect? {
  report.aid.map(aid => Effect.of(report.winter.outcomes[at], aid.unaided[at]))
}

data ReplaySummary is Json {
  household: Int,
  preparations: Preparations,
  died: Int,
  effect: Effect,
  aid_effect: Effect?,
}

data ReplayList is Json { households: List<ReplaySummary> }

fn list_replays(caller: SignedIn<Text>, request: Request, id: Str, winter: Int) -> ReplayList {
  database.read(request, state => {
    viewer = access.viewer_for(state, caller, id)
    viewer.must_facilitate()
    report = viewer.report(state, winter)
    played = report.winter
    households = List.filled_by(played.outcomes.size, at => ReplaySummary {
      household: at + 1,
      preparations: played.outcomes[at].preparations,
      died: played.outcomes[at].animals.died,
      effect: effect_at(played, at),
      aid_effect: aid_effect_at(report, at),
    })

    ReplayList { households }
  })
}

data Replay is Json {
  effect: Effect,
  aid_effect: Effect?,
  with_preparations: OutcomeView,
  without_preparations: OutcomeView,
  without_aid: OutcomeView?,
}

fn show_replay(
  caller: SignedIn<Text>,
  request: Request,
  id: Str,
  winter: Int,
  number: Int,
) -> Replay {
  database.read(request, state => {
    viewer = access.viewer_for(state, caller, id)
    viewer.must_facilitate()
    report = viewer.report(state, winter)
    played = report.winter
    at = position_of(played, number)
    Replay {
      effect: effect_at(played, at),
      aid_effect: aid_effect_at(report, at),
      with_preparations: outcome_view(report, played.outcomes[at]),
      without_preparations: outcome_view(report, played.without_preparations[at]),
      without_aid: report.aid.map(aid => outcome_view(report, aid.unaided[at])),
    }
  })
}
