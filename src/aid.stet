// The route that accounts for an exercise's fund.
import error
import json { Json }
import server/http { Request, SignedIn }
import server/verbs { Verbs }
import ./access
import ./game/exercise { AidReport, Report }
import ./game/fund { Delivery }
import ./state { database }

pub fn add_routes(edit router: http.Router<Text>) { router.read("GET /exercises/:id/aid", show) }

fn aid_in(report: Report) -> read AidReport {
  report.aid else panic("an exercise with a fund reports its aid")
}

data FundView is Json { fund: Int, hay_kg: Int, spent: Int, left: Int, deliveries: List<Delivery> }

// Every player sees the same.
fn show(caller: SignedIn<Text>, request: Request, id: Str) -> FundView {
  database.read(request, state => {
    viewer = access.viewer_for(state, caller, id)
    exercise = viewer.exercise(state)
    aid = error.found(exercise.setup.aid)
    reports = viewer.reports(state)
    FundView {
      fund: aid.fund,
      hay_kg: aid.hay_kg,
      spent: aid.fund - exercise.fund.left,
      left: exercise.fund.left,
      deliveries: reports.flat_map(report => copy aid_in(report).deliveries)
        + exercise.fund.deliveries,
    }
  })
}
