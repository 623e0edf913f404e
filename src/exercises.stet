// The routes that create and run exercises.
import json { Json }
import server/http { Created, Reply, Request, Response, SignedIn }
import server/saved_state { Tx }
import server/verbs { Verbs }
import ./access { Viewer }
import ./game/calendar { Turn }
import ./game/exercise { Exercise }
import ./game/household { Prices, prices_in }
import ./game/setup { Aid, Districts, ForecasterCount, max_seed, Name, Setup, WinterCount }
import ./state { database, State }

pub fn add_routes(edit router: http.Router<Text>) {
  router.write("POST /exercises", create)
  router.read("GET /exercises", list)
  router.read("GET /exercises/:id", show)
  router.write("DELETE /exercises/:id", delete)
  router.write("POST /exercises/:id/advance", advance)
}

data NewExercise is Json {
  name: Name,
  winters: WinterCount = 3,
  forecasters: ForecasterCount = 1,
  districts: Districts,
  aid: Aid?,
  same_winters_as: Text?,  // the id of an exercise that the caller runs
}

data DistrictView is Json { number: Int, name: Text, households: List<Int> }

data ExerciseView {
  id: Text,
  name: Text,
  role: Text,
  number: Int?,
  winters: Int,
  winters_played: Int,
  turn: Turn?,
  prices: Prices?,
  forecasters: Int,
  districts: List<DistrictView>,
}

ExerciseView is Json { writes_null = true }

fn view(state: State, viewer: Viewer, id: Str) -> ExerciseView {
  exercise = viewer.exercise(state)
  Setup { name, winters, forecasters, districts, .. } = exercise.setup
  ExerciseView {
    id,
    name,
    role: viewer.seat.role(),
    number: viewer.seat.number(),
    winters,
    winters_played: exercise.winters_played,
    turn: exercise.turn(),
    prices: exercise.turn().map(turn => prices_in(turn.month)),
    forecasters,
    districts: List.filled_by(districts.size, i => DistrictView {
      number: i + 1,
      name: districts[i].name,
      households: exercise.residents(i + 1),
    }),
  }
}

fn show(caller: SignedIn<Text>, request: Request, id: Str) -> ExerciseView {
  database.read(request, state => view(state, access.viewer_for(state, caller, id), id))
}

// Returns the new exercise's id.
fn set_up(edit state: State, edit tx: Tx, new: NewExercise) -> Text {
  NewExercise { name, winters, forecasters, districts, aid, same_winters_as } = new
  setup = Setup { name, winters, forecasters, districts, aid }
  exercise = match same_winters_as {
    some(original) => access.writer_for(state, tx, original).copy_winters(state, setup)
    none => Exercise(setup, Random.below(max_seed + 1))
  }

  state.add_exercise(edit tx, exercise)
}

fn create(caller: SignedIn<Text>, request: Request, new: NewExercise) -> Response {
  database.write(request, caller, (state, tx) => {
    id = set_up(edit state, edit tx, new)
    Created(view(state, access.writer_for(state, tx, id), id)).respond()
  })
}

type PageSize = Int where 1 <= it <= 200
data Wanted is http.Query { from: Text = "", limit: PageSize = 50 }
data Listed is Json { id: Text, name: Text, role: Text }
data ExerciseList is Json { exercises: List<Listed>, next: Text? }

fn list(caller: SignedIn<Text>, request: Request, wanted: Wanted) -> ExerciseList {
  database.read(request, state => {
    page = state.exercise_ids_of(caller.id, wanted.from, wanted.limit)
    exercises = page.items.map(id => {
      viewer = access.viewer_for(state, caller, id)
      Listed { id, name: viewer.exercise(state).setup.name, role: viewer.seat.role() }
    })

    ExerciseList { exercises, next: page.next }
  })
}

fn delete(caller: SignedIn<Text>, request: Request, id: Str) -> Response {
  database.write(request, caller, (state, tx) => {
    access.writer_for(state, tx, id).must_facilitate()
    state.remove_exercise(id)
    http.empty(204)
  })
}

data Advance is Json { turn: Int }

fn advance(caller: SignedIn<Text>, request: Request, id: Str, ending: Advance) -> Response {
  database.write(request, caller, (state, tx) => {
    viewer = access.writer_for(state, tx, id)
    viewer.end_turn(edit state, ending.turn)
    http.json_of(200, view(state, viewer, id))
  })
}
