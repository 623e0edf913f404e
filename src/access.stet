// Who may do what. Handlers reach an exercise only through a Viewer, and don't test the caller
// themselves.
import error
import server/http { SignedIn }
import server/private_rows { Private, Reader }
import server/saved_state { Tx }
import ./fair_play
import ./game/exercise { Exercise, Report }
import ./game/refusal { Refusal }
import ./game/setup { Setup }
import ./game/weather { Signs }
import ./state { Player, Seat, State }

// A member who has a seat in one exercise.
pub check Viewer { reader: Reader, member_id: Text, pub readonly seat: Seat }

// Someone with no seat gets 404, as if the exercise didn't exist.
fn admit(state: State, exercise_id: Str, member_id: Str) -> Viewer {
  claim if succeeds { state.seat_of(result.reader.owner, member_id) == result.seat }

  seat = error.found(state.seat_of(exercise_id, member_id))
  Viewer { reader: private_rows.read_as(exercise_id), member_id, seat }
}

pub fn viewer_for(state: State, caller: SignedIn<Text>, exercise_id: Str) -> Viewer {
  admit(state, exercise_id, caller.id)
}

pub fn writer_for(state: State, tx: Tx, exercise_id: Str) -> Viewer {
  admit(state, exercise_id, tx.user_id)
}

pub fn Viewer.exercise(self, state: State) -> Exercise {
  stored = state.exercises.get(@reader.owner) else panic("a seat's exercise exists")
  stored.read(@reader) else panic("an exercise owns its row")
}

// Makes a move in the viewer's exercise, and saves it unless the rules of play refuse it.
pub fn Viewer.play<T: Owned>(
  self,
  edit state: State,
  move: fn(edit Exercise) -> T fails Refusal,
) -> T {
  var exercise = @exercise(state)
  outcome = move(edit exercise) catch refused { fail refused.to_error() }
  state.exercises.put(@reader.owner, Private(@reader.owner, exercise))
  outcome
}

// Fails with 404 unless that winter has been played.
pub fn Viewer.report(self, state: State, winter: Int) -> Report {
  stored = error.found(state.reports.get((@reader.owner, winter)))
  stored.read(@reader) else panic("an exercise owns its reports")
}

// The report of each winter that has been played.
pub fn Viewer.reports(self, state: State) -> List<Report> {
  List.filled_by(@exercise(state).winters_played, at => @report(state, at + 1))
}

pub fn Viewer.players(self, state: State) -> List<(Text, Player)> { state.players_in(@reader) }

fn wrong_seat(reason: error.Sentence) -> error.Error { error.forbidden(reason, code: "wrong_seat") }

pub fn Viewer.must_facilitate(self) {
  claim succeeds == (@seat is :facilitator)

  if @seat is not :facilitator { fail wrong_seat("only the facilitator may do that") }
}

// The proof of `State.rules` needs these claims.
fn advance(edit exercise: Exercise, turn: Int) -> Report? {
  claim if succeeds {
    fair_play.keeps_its_setup(old exercise, exercise)
      and fair_play.ends_turns_in_order(old exercise, exercise, :facilitator)
      and fair_play.only_adds_own_forecasts(old exercise, exercise, :facilitator)
      and fair_play.only_moves_own_household(old exercise, exercise, :facilitator)
      and fair_play.keeps_granted_treks(old exercise, exercise)
      and fair_play.gives_aid_fairly(old exercise, exercise)
      and (result is none) == (exercise.winters_played == (old exercise).winters_played)
  }

  claim if succeeds and result is some(report) {
    fair_play.report_joins_the_autumns(old exercise, exercise, report)
      and fair_play.reports_equal_aid(old exercise, exercise, report)
      and fair_play.reports_spending(old exercise, exercise, report)
  }

  exercise.advance(turn)
}

// Ending November gives away the winter, even if the result is never saved.
pub fn Viewer.end_turn(self, edit state: State, turn: Int) {
  claim if @seat is not :facilitator { fails and Exercise.advance never called }

  @must_facilitate()
  if @play(edit state, exercise => advance(edit exercise, turn)) is some(report) {
    state.reports.insert((@reader.owner, report.number), Private(@reader.owner, report))
  }
}

// Whoever has a copy can play ahead in it, and see every winter of the original.
pub fn Viewer.copy_winters(self, state: State, take setup: Setup) -> Exercise {
  claim succeeds == (@seat is :facilitator)
  claim if succeeds {
    result == Exercise(old setup, @exercise(state).secret_seed())
  }

  @must_facilitate()
  @exercise(state).with_same_winters(setup)
}

// Players may leave by themselves.
pub fn Viewer.must_be_able_to_unseat(self, member_id: Str) {
  if member_id != @member_id { @must_facilitate() }
}

fn Viewer.must_see_signs(self) {
  claim succeeds == (@seat is :facilitator | :forecaster(_))

  if @seat is :herder(_) { fail wrong_seat("only forecasters see the signs") }
}

pub fn Viewer.signs(self, state: State) -> List<List<Signs>> {
  claim if @seat is :herder(_) { fails and Exercise.signs never called }

  @must_see_signs()
  @exercise(state).signs() catch refused { fail refused.to_error() }
}

// Returns the number of the desk that the viewer issues forecasts from.
pub fn Viewer.own_desk(self) -> Int {
  claim if succeeds { @seat == :forecaster(result) } else { @seat is not :forecaster(_) }

  :forecaster(number) = @seat else fail wrong_seat("only a forecaster may do that")
  number
}

// Returns the number of the household that the viewer makes moves for.
pub fn Viewer.own_household(self) -> Int {
  claim if succeeds { @seat == :herder(result) } else { @seat is not :herder(_) }

  :herder(number) = @seat else fail wrong_seat("only a herder may do that")
  number
}

pub fn Viewer.must_see_household(self, number: Int) {
  if @seat != :herder(number) and @seat is not :facilitator {
    fail wrong_seat("only its herder and the facilitator see a household")
  }
}

// A district's herders speak for its pasture, unless they've been let into another. So does the
// facilitator, who plays its governor.
pub fn Viewer.must_speak_for(self, exercise: Exercise, district: Int) {
  may_answer = match @seat {
    :facilitator => true
    :forecaster(_) => false
    :herder(number) =>
      exercise.household(number) is some(own) and own.home == district and not own.has_been_let_in()
  }

  if not may_answer {
    fail wrong_seat("only the facilitator and the herders who stay in a district answer for it")
  }
}

pub fn Viewer.desks_with_visible_scores(self, exercise: Exercise) -> List<Int> {
  match @seat {
    :facilitator => List.filled_by(exercise.setup.forecasters, at => at + 1)
    :forecaster(number) => [number]
    :herder(_) => fail wrong_seat("only its forecaster and the facilitator see a score")
  }
}
