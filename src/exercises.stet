// The routes that create and run exercises.
import json { Json }
import server/http { Created, Reply, Request, Response, SignedIn }
import server/private_rows { Private }
import server/verbs { Verbs }
import ./game/exercise { Exercise }
import ./game/setup { Districts, ForecasterCount, Name, Setup, WinterCount }
import ./state { database }

pub fn add_routes(edit router: http.Router<Text>) { router.write("POST /exercises", create) }

data NewExercise is Json {
  name: Name,
  winters: WinterCount = 3,
  forecasters: ForecasterCount = 1,
  districts: Districts,
}

data ExerciseId is Json { id: Text }

fn create(caller: SignedIn<Text>, request: Request, new: NewExercise) -> Response {
  NewExercise { name, winters, forecasters, districts } = new
  exercise = Exercise(Setup { name, winters, forecasters, districts })
  database.write(request, caller, (state, tx) => {
    id = tx.new_id()
    state.exercises.insert((tx.user_id, id), Private(id, exercise))
    Created(ExerciseId { id }).respond()
  })
}
