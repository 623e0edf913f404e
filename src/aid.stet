// The route that accounts for an exercise's fund.
import error
import json { Json }
import server/http { Request, SignedIn }
import server/verbs { Verbs }
import ./access
import ./game/exercise { AidReport, Report }
import ./game/fund { Delivery }
import ./game/outcome { Outcome }
import ./state { database }

pub fn add_routes(edit router: http.Router<Text>) { router.read("GET /exercises/:id/aid", show) }

fn aid_in(report: Report) -> read AidReport {
  report.aid else panic("an exercise with a fund reports its aid")
}

data WinterAid is Json {
  winter: Int,
  spent: Int,
  spent_on_false_alarms: Int,
  households_missed: Int,
  deaths_avoided: Int,
}

fn had_dzud(report: Report, district: Int) -> Bool {
  report.winter.districts[district - 1].weather.is_dzud()
}

// Whether the household took animals into a dzud with no aid.
fn was_missed(report: Report, outcome: Outcome) -> Bool {
  outcome.animals.sold < outcome.animals.opening
    and outcome.aid_kg == 0
    and had_dzud(report, outcome.camp)
}

fn deaths_in(outcomes: [Outcome]) -> Int { outcomes.sum(outcome => outcome.animals.died) }

fn WinterAid.of(report: Report) -> WinterAid {
  AidReport { deliveries, unaided } = aid_in(report)
  false_alarms = deliveries.filter(delivery => not had_dzud(report, delivery.district))
  WinterAid {
    winter: report.number,
    spent: deliveries.sum(delivery => delivery.cost),
    spent_on_false_alarms: false_alarms.sum(delivery => delivery.cost),
    households_missed: report.winter.outcomes.count(outcome => was_missed(report, outcome)),
    deaths_avoided: deaths_in(unaided) - deaths_in(report.winter.outcomes),
  }
}

data FundView is Json {
  fund: Int,
  hay_kg: Int,
  spent: Int,
  left: Int,
  deliveries: List<Delivery>,
  winters: List<WinterAid>,
}

// Every player sees the same.
fn show(caller: SignedIn<Text>, request: Request, id: Str) -> FundView {
  database.read(request, state => {
    viewer = access.viewer_for(state, caller, id)
    exercise = viewer.exercise(state)
    aid = error.found(exercise.setup.aid)
    reports = viewer.reports(state)
    FundView {
      fund: aid.fund,
      hay_kg: aid.hay_kg,
      spent: aid.fund - exercise.fund.left,
      left: exercise.fund.left,
      deliveries: reports.flat_map(report => copy aid_in(report).deliveries)
        + exercise.fund.deliveries,
      winters: reports.map(report => WinterAid.of(report)),
    }
  })
}
