// The route that accounts for an exercise's fund.
import error
import json { Json }
import server/http { Request, SignedIn }
import server/verbs { Verbs }
import ./access
import ./state { database }

pub fn add_routes(edit router: http.Router<Text>) { router.read("GET /exercises/:id/aid", show) }

data FundView is Json { fund: Int, hay_kg: Int, spent: Int, left: Int }

// Every player sees the same.
fn show(caller: SignedIn<Text>, request: Request, id: Str) -> FundView {
  database.read(request, state => {
    viewer = access.viewer_for(state, caller, id)
    exercise = viewer.exercise(state)
    aid = error.found(exercise.setup.aid)
    FundView {
      fund: aid.fund,
      hay_kg: aid.hay_kg,
      spent: aid.fund - exercise.fund.left,
      left: exercise.fund.left,
    }
  })
}
