// The routes that create and run exercises.
import json { Json }
import server/http { Created, Reply, Request, Response, SignedIn }
import server/private_rows { Private }
import server/verbs { Verbs }
import ./access
import ./game/exercise { Exercise }
import ./game/setup { Districts, ForecasterCount, Name, Setup, WinterCount }
import ./state { database }

pub fn add_routes(edit router: http.Router<Text>) {
  router.write("POST /exercises", create)
  router.read("GET /exercises", list)
  router.write("DELETE /exercises/:id", delete)
}

data NewExercise is Json {
  name: Name,
  winters: WinterCount = 3,
  forecasters: ForecasterCount = 1,
  districts: Districts,
}

data ExerciseId is Json { id: Text }

fn create(caller: SignedIn<Text>, request: Request, new: NewExercise) -> Response {
  NewExercise { name, winters, forecasters, districts } = new
  exercise = Exercise(Setup { name, winters, forecasters, districts })
  database.write(request, caller, (state, tx) => {
    id = tx.new_id()
    state.exercises.insert(id, Private(id, exercise))
    state.add_player(tx, id, :facilitator)
    Created(ExerciseId { id }).respond()
  })
}

type PageSize = Int where 1 <= it <= 200
data Wanted is http.Query { from: Text = "", limit: PageSize = 50 }
data Listed is Json { id: Text, name: Text, role: Text }
data ExerciseList is Json { exercises: List<Listed>, next: Text? }

fn list(caller: SignedIn<Text>, request: Request, wanted: Wanted) -> ExerciseList {
  database.read(request, state => {
    page = state.exercise_ids_of(caller.id, wanted.from, wanted.limit)
    exercises = page.items.map(id => {
      viewer = access.viewer_for(state, caller, id)
      Listed { id, name: viewer.exercise(state).setup.name, role: viewer.seat.role() }
    })

    ExerciseList { exercises, next: page.next }
  })
}

fn delete(caller: SignedIn<Text>, request: Request, id: Str) -> Response {
  database.write(request, caller, (state, tx) => {
    access.writer_for(state, tx, id).must_facilitate()
    state.remove_exercise(id)
    http.empty(204)
  })
}
