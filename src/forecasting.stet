// The routes for forecasters.
import json { Json }
import server/http { Created, Reply, Request, Response, SignedIn }
import server/verbs { Verbs }
import ./access
import ./game/forecasts { Forecast }
import ./game/scoring { Score }
import ./game/weather { Percent, Signs, usual_dzud_percent }
import ./state { database }

pub fn add_routes(edit router: http.Router<Text>) {
  router.read("GET /exercises/:id/signs", show_signs)
  router.read("GET /exercises/:id/forecasts", list)
  router.write("POST /exercises/:id/forecasts", issue)
  router.read("GET /exercises/:id/scores", list_scores)
}

data DistrictSigns is Json { district: Int, signs: List<Signs> }
data SignsView is Json { usual_dzud_percent: Int, districts: List<DistrictSigns> }

fn show_signs(caller: SignedIn<Text>, request: Request, id: Str) -> SignsView {
  database.read(request, state => {
    signs = access.viewer_for(state, caller, id).signs(state)
    districts = List.filled_by(signs.size, i => DistrictSigns { district: i + 1, signs: signs[i] })
    SignsView { usual_dzud_percent, districts }
  })
}

data ForecastList is Json { forecasts: List<Forecast> }

// Every player sees the forecasts for the coming winter.
fn list(caller: SignedIn<Text>, request: Request, id: Str) -> ForecastList {
  database.read(request, state => {
    ForecastList {
      forecasts: access.viewer_for(state, caller, id).exercise(state).bulletin.forecasts,
    }
  })
}

data NewForecast is Json { turn: Int, district: Int, percent: Percent, warning: Bool = false }

fn issue(caller: SignedIn<Text>, request: Request, id: Str, new: NewForecast) -> Response {
  database.write(request, caller, (state, tx) => {
    viewer = access.writer_for(state, tx, id)
    desk = viewer.own_desk()
    forecast = viewer.play(edit state, exercise => {
      exercise.forecast(new.turn, desk, new.district, new.percent, new.warning)
    })

    Created(forecast).respond()
  })
}

data ScoreList is Json { scores: List<Score> }

// The scores cover the winters that have been played so far.
fn list_scores(caller: SignedIn<Text>, request: Request, id: Str) -> ScoreList {
  database.read(request, state => {
    viewer = access.viewer_for(state, caller, id)
    desks = viewer.desks_with_visible_scores(viewer.exercise(state))
    reports = viewer.reports(state)
    ScoreList { scores: desks.map(desk => Score.over(reports, desk)) }
  })
}
