// The routes for forecasters.
import json { Json }
import server/http { Request, SignedIn }
import server/verbs { Verbs }
import ./access
import ./game/weather { Signs, usual_dzud_percent }
import ./state { database }

pub fn add_routes(edit router: http.Router<Text>) {
  router.read("GET /exercises/:id/signs", show_signs)
}

data DistrictSigns is Json { district: Int, signs: List<Signs> }
data SignsView is Json { usual_dzud_percent: Int, districts: List<DistrictSigns> }

fn show_signs(caller: SignedIn<Text>, request: Request, id: Str) -> SignsView {
  database.read(request, state => {
    viewer = access.viewer_for(state, caller, id)
    viewer.must_see_signs()
    signs = viewer.exercise(state).signs() catch refused { fail refused.to_error() }
    districts = List.filled_by(signs.size, i => DistrictSigns { district: i + 1, signs: signs[i] })
    SignsView { usual_dzud_percent, districts }
  })
}
