// The routes for herders.
import error
import json { Json }
import server/http { Request, Response, SignedIn }
import server/verbs { Verbs }
import ./access
import ./game/exercise { Exercise }
import ./game/household { Amount, Assets, Household, Preparations }
import ./game/refusal { Refusal }
import ./state { database }

pub fn add_routes(edit router: http.Router<Text>) {
  router.read("GET /exercises/:id/households/:number", show)
  router.write("POST /exercises/:id/hay", buy_hay)
  router.write("POST /exercises/:id/sales", sell)
}

data HouseholdView is Json {
  household: Int,
  district: Int,
  assets: Assets,
  preparations: Preparations,
}

fn view(exercise: Exercise, number: Int) -> HouseholdView {
  household = error.found(exercise.household(number))
  HouseholdView {
    household: number,
    district: household.home,
    assets: household.assets(),
    preparations: household.preparations,
  }
}

fn show(caller: SignedIn<Text>, request: Request, id: Str, number: Int) -> HouseholdView {
  database.read(request, state => {
    viewer = access.viewer_for(state, caller, id)
    viewer.must_see_household(number)
    view(viewer.exercise(state), number)
  })
}

// Makes a move for the caller's own household, and responds with that household.
fn prepare(
  caller: SignedIn<Text>,
  request: Request,
  id: Str,
  move: pure fn(edit Exercise, Int) fails Refusal,
) -> Response {
  database.write(request, caller, (state, tx) => {
    viewer = access.writer_for(state, tx, id)
    number = viewer.own_household()
    viewer.play(edit state, exercise => move(edit exercise, number))
    http.json_of(200, view(viewer.exercise(state), number))
  })
}

data HayOrder is Json { turn: Int, kg: Amount }

fn buy_hay(caller: SignedIn<Text>, request: Request, id: Str, order: HayOrder) -> Response {
  prepare(caller, request, id, (exercise, number) => exercise.buy_hay(order.turn, number, order.kg))
}

data Sale is Json { turn: Int, animals: Amount }

fn sell(caller: SignedIn<Text>, request: Request, id: Str, sale: Sale) -> Response {
  prepare(caller, request, id, (exercise, number) => exercise.sell(sale.turn, number, sale.animals))
}
