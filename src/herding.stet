// The routes for herders.
import error
import json { Json }
import server/http { Request, Response, SignedIn }
import server/verbs { Verbs }
import ./access
import ./game/exercise { Exercise }
import ./game/household { Amount, Assets, Preparations, RequestStatus }
import ./game/refusal { Refusal }
import ./state { database }

pub fn add_routes(edit router: http.Router<Text>) {
  router.read("GET /exercises/:id/households/:number", show)
  router.write("POST /exercises/:id/hay", buy_hay)
  router.write("POST /exercises/:id/hay-sales", sell_hay)
  router.write("POST /exercises/:id/sales", sell_animals)
  router.read("GET /exercises/:id/pasture-requests", list_requests)
  router.write("POST /exercises/:id/pasture-requests", ask)
  router.write("POST /exercises/:id/pasture-withdrawals", withdraw)
  router.write("POST /exercises/:id/pasture-answers", answer)
}

data HouseholdView is Json {
  household: Int,
  district: Int,
  winters_in: Int,
  assets: Assets,
  preparations: Preparations,
  aid_kg: Size?,  // left out unless the exercise has a fund
}

fn view(exercise: Exercise, number: Int) -> HouseholdView {
  household = error.found(exercise.household(number))
  HouseholdView {
    household: number,
    district: household.home,
    winters_in: household.camp(),
    assets: household.assets(),
    preparations: household.preparations,
    aid_kg: exercise.setup.aid.map(_ => household.aid_kg),
  }
}

fn show(caller: SignedIn<Text>, request: Request, id: Str, number: Int) -> HouseholdView {
  database.read(request, state => {
    viewer = access.viewer_for(state, caller, id)
    viewer.must_see_household(number)
    view(viewer.exercise(state), number)
  })
}

// Makes a move for the caller's own household, and responds with that household.
fn prepare(
  caller: SignedIn<Text>,
  request: Request,
  id: Str,
  move: pure fn(edit Exercise, Int) fails Refusal,
) -> Response {
  database.write(request, caller, (state, tx) => {
    viewer = access.writer_for(state, tx, id)
    number = viewer.own_household()
    viewer.play(edit state, exercise => move(edit exercise, number))
    http.json_of(200, view(viewer.exercise(state), number))
  })
}

data HayOrder is Json { turn: Int, kg: Amount }

fn buy_hay(caller: SignedIn<Text>, request: Request, id: Str, order: HayOrder) -> Response {
  prepare(caller, request, id, (exercise, number) => exercise.buy_hay(order.turn, number, order.kg))
}

fn sell_hay(caller: SignedIn<Text>, request: Request, id: Str, order: HayOrder) -> Response {
  prepare(
    caller,
    request,
    id,
    (exercise, number) => exercise.sell_hay(order.turn, number, order.kg),
  )
}

data AnimalSale is Json { turn: Int, animals: Amount }

fn sell_animals(caller: SignedIn<Text>, request: Request, id: Str, sale: AnimalSale) -> Response {
  prepare(
    caller,
    request,
    id,
    (exercise, number) => exercise.sell_animals(sale.turn, number, sale.animals),
  )
}

data Asking is Json { turn: Int, district: Int }

fn ask(caller: SignedIn<Text>, request: Request, id: Str, asking: Asking) -> Response {
  prepare(
    caller,
    request,
    id,
    (exercise, number) => exercise.ask_for_pasture(asking.turn, number, asking.district),
  )
}

data Withdrawal is Json { turn: Int }

fn withdraw(caller: SignedIn<Text>, request: Request, id: Str, withdrawal: Withdrawal) -> Response {
  prepare(
    caller,
    request,
    id,
    (exercise, number) => exercise.withdraw_request(withdrawal.turn, number),
  )
}

// Every player sees these. They show the size of the herd, which is what its hosts have to weigh.
data RequestView is Json { household: Int, animals: Int, district: Int, status: RequestStatus }
data RequestList is Json { requests: List<RequestView> }

fn requests_in(exercise: Exercise) -> RequestList {
  var requests = List<RequestView>()
  for at, household in exercise.households {
    asked = household.preparations.pasture_request else continue
    requests.push(RequestView {
      household: at + 1,
      animals: household.assets().animals,
      district: asked.district,
      status: asked.status,
    })
  }

  RequestList { requests }
}

fn list_requests(caller: SignedIn<Text>, request: Request, id: Str) -> RequestList {
  database.read(request, state => requests_in(access.viewer_for(state, caller, id).exercise(state)))
}

data Answer is Json { turn: Int, household: Int, district: Int, granted: Bool }

fn answer(caller: SignedIn<Text>, request: Request, id: Str, given: Answer) -> Response {
  database.write(request, caller, (state, tx) => {
    viewer = access.writer_for(state, tx, id)
    viewer.must_speak_for(viewer.exercise(state), given.district)
    viewer.play(edit state, exercise => {
      exercise.answer_request(given.turn, given.household, given.district, given.granted)
    })

    http.json_of(200, requests_in(viewer.exercise(state)))
  })
}
