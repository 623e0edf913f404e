// These tests break each rule in `State.rules` on purpose. The routes never do, so nothing else
// would notice if a rule were weakened or removed.
import ./game/setup { District, Setup }
import ./game/winter { Winter }

fn stored_exercise(name: Str) -> Private<Exercise> {
  districts: List<District> = [District { name: "Uvs", households: 2 }]
  Private("drill", Exercise(Setup { name, winters: 2, forecasters: 1, districts }, 1))
}

fn stored_report(number: Int) -> Private<Report> {
  Private("drill", Report {
    number,
    forecasts: [],
    winter: Winter { districts: [], outcomes: [], unprepared: [] },
  })
}

fn seat(edit state: State, member_id: Str, place: Seat) {
  state.players.put(("drill", member_id), Player { name: member_id, seat: place })
}

// Returns whether the rules let `user_id` make this edit, where Fay runs an exercise, Bat plays,
// and there's an invitation to household 2.
fn is_allowed(user_id: Str, make_edit: fn(edit State)) -> Bool {
  var before = State {}
  before.exercises.put("drill", stored_exercise("Drill"))
  seat(edit before, "fay", :facilitator)
  seat(edit before, "bat", :herder(1))
  before.reports.put(("drill", 1), stored_report(1))
  before.invite("drill", :herder(2), "code")
  var after = copy before, tx = saved_state.fake_tx(user_id, Moment.epoch())
  make_edit(edit after)
  saved_state.run_rules(before, after, edit tx)
  tx.broken_rule is none
}

test "only its players change an exercise, and only its facilitator deletes it" {
  user = each("fay", "bat", "stranger")
  expect is_allowed(user, state => state.exercises.put("drill", stored_exercise("Changed")))
    == (user != "stranger")
  expect is_allowed(user, state => state.exercises.remove("drill")) == (user == "fay")
  expect not is_allowed(user, state => state.exercises.put("unrun", stored_exercise("Drill")))
}

test "members take seats by invitation, and only the facilitator unseats another" {
  user = each("fay", "bat", "stranger")
  expect is_allowed(user, state => seat(edit state, "stranger", :herder(2))) == (user == "stranger")
  expect not is_allowed(user, state => seat(edit state, user, :forecaster(1)))
  expect is_allowed(user, state => state.remove_player("drill", "bat")) == (user != "stranger")
}

test "only the facilitator invites" {
  user = each("fay", "bat", "stranger")
  expect is_allowed(user, state => state.invite("drill", :forecaster(1), "other"))
    == (user == "fay")
}

test "only the facilitator ends a winter, and its report lasts as long as the exercise" {
  user = each("fay", "bat", "stranger")
  expect is_allowed(user, state => state.reports.put(("drill", 2), stored_report(2)))
    == (user == "fay")
  expect not is_allowed(user, state => state.reports.put(("drill", 1), stored_report(2)))
  expect not is_allowed(user, state => state.reports.remove(("drill", 1)))
}

test "a removed facilitator's exercise leaves no rows behind" {
  var state = State {}, tx = saved_state.fake_tx("fay", Moment.epoch())
  state.exercises.put("drill", stored_exercise("Drill"))
  state.reports.put(("drill", 1), stored_report(1))
  state.invite("drill", :herder(2), "code")
  seat(edit state, "fay", :facilitator)
  seat(edit state, "bat", :herder(1))
  state.remove_member(edit tx, "fay")
  expect state.exercises.size()
      + state.reports.size()
      + state.players.size()
      + state.invitations.size()
    == 0
}
