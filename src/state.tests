// These tests break each rule in `State.rules` on purpose. The routes never do, so nothing else
// would notice if a rule were weakened or removed.
import ./game/setup { District, Setup }

fn stored_exercise(name: Str) -> Private<Exercise> {
  districts: List<District> = [District { name: "Uvs", households: 2 }]
  Private("drill", Exercise(Setup { name, winters: 2, forecasters: 1, districts }, 1))
}

fn seat(edit state: State, member_id: Str, place: Seat) {
  state.players.put(("drill", member_id), Player { name: member_id, seat: place })
}

// Returns whether the rules let `user_id` make this edit, where Fay runs an exercise, Bat plays,
// and there's an invitation to household 2.
fn is_allowed(user_id: Str, make_edit: fn(edit State)) -> Bool {
  var before = State {}
  before.exercises.put("drill", stored_exercise("Drill"))
  seat(edit before, "fay", :facilitator)
  seat(edit before, "bat", :herder(1))
  before.invite("drill", :herder(2), "code")
  var after = copy before, tx = saved_state.fake_tx(user_id, Moment.epoch())
  make_edit(edit after)
  saved_state.run_rules(before, after, edit tx)
  tx.broken_rule is none
}

test "only its players change an exercise, and only its facilitator deletes it" {
  user = each("fay", "bat", "stranger")
  expect is_allowed(user, state => state.exercises.put("drill", stored_exercise("Changed")))
    == (user != "stranger")
  expect is_allowed(user, state => state.exercises.remove("drill")) == (user == "fay")
  expect not is_allowed(user, state => state.exercises.put("unrun", stored_exercise("Drill")))
}

test "members take seats by invitation, and only the facilitator unseats another" {
  user = each("fay", "bat", "stranger")
  expect is_allowed(user, state => seat(edit state, "stranger", :herder(2))) == (user == "stranger")
  expect not is_allowed(user, state => seat(edit state, user, :forecaster(1)))
  expect is_allowed(user, state => state.remove_player("drill", "bat")) == (user != "stranger")
}

test "only the facilitator invites" {
  user = each("fay", "bat", "stranger")
  expect is_allowed(user, state => state.invite("drill", :forecaster(1), "other"))
    == (user == "fay")
}
