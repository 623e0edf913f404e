// How one write may change an exercise. `State.rules` applies these to every write, given the
// exercise as it `was` and as it is `now`. They don't call the moves in game/, so that a slip in a
// move isn't repeated here.
import ./game/exercise { Exercise }
import ./state { Seat }

fn turns_ended(exercise: Exercise) -> Int { 3 * exercise.winters_played + Int(exercise.month) }

pub fn keeps_its_setup(was: Exercise, now: Exercise) -> Bool {
  now.setup == was.setup and now.seed == was.seed
}

pub fn ends_turns_in_order(was: Exercise, now: Exercise, seat: Seat?) -> Bool {
  turns_ended(now) == turns_ended(was)
    or (seat == :facilitator
      and turns_ended(now) == turns_ended(was) + 1
      and was.winters_played < was.setup.winters)
}

// Within an autumn, the forecasts stay as they are, and any new one is the writer's own, for this
// month, and the first for its district.
pub fn only_adds_own_forecasts(was: Exercise, now: Exercise, seat: Seat?) -> Bool {
  if now.winters_played != was.winters_played { return true }
  (issued, all) = (was.bulletin.forecasts, now.bulletin.forecasts)
  issued.size <= all.size and all[..issued.size] == issued and every at in issued.size..all.size {
    new = all[at]
    seat == :forecaster(new.forecaster) and new.month == was.month and all[..at].all(other => {
      other.forecaster != new.forecaster
        or other.district != new.district
        or other.month != new.month
    })
  }
}
