// The stored data, and the rules that every change to it has to pass.
import server/private_rows { Private }
import server/saved_state { Tx }
import server/store
import ./game/exercise { Exercise }

const max_exercises = 50

// An exercise's key is its facilitator and its id.
pub type State { pub exercises: store.Table<(Text, Text), Private<Exercise>> = store.Table() }
pub State is store.Tables

pub const database = saved_state.Database<State>.new()

// Deletes a removed member's exercises. The library calls it as that member.
pub fn State.remove_member(edit self, edit tx: Tx, _member_id: Str) {
  State { exercises: _ } = self  // A new table won't compile until it's listed here.
  _ = @exercises.remove_range(:under(tx.user_id))
}

pub State is saved_state.Stored {
  keeps_members = true

  fn rules(before: State, after: State, edit tx: Tx) {
    State { exercises } = after  // A new table won't compile until it's listed here.

    only_own = exercises.all_changes(before.exercises, ((owner, _), _, _) => owner == tx.user_id)
    tx.guard_rule("only its facilitator changes an exercise", only_own)

    tx.guard_rule(
      "a member runs at most 50 exercises",
      exercises.count_under(tx.user_id) <= max_exercises,
      message: "You already run 50 exercises. Delete one first.",
    )
  }
}
