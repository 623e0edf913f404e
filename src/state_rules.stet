// The rules that every change to the stored data has to pass. Each is checked on every write, and
// one with a `proved require` is also proved of every route.
part of state

import ./fair_play

const max_exercises = 50

pub State is saved_state.Stored {
  keeps_members = true

  fn rules(before: State, after: State, edit tx: Tx) {
    // A new table won't compile until it's listed here.
    State { exercises: _, reports: _, players: _, invitations: _ } = after

    // Without a `proved require` here, the groups' own wouldn't be passed on to the routes.
    only_players_write = tx.keeps_rule(
      "only its players change an exercise, and only its facilitator deletes it",
      after.exercises.all_changes(before.exercises, (id, was, now) => match (was, now) {
        (none, _) => after.seat_of(id, tx.user_id) == :facilitator
        (_, none) => before.seat_of(id, tx.user_id) == :facilitator
        else => before.seat_of(id, tx.user_id) is not none
      }),
    )
    proved require only_players_write

    rules_of_play(before, after, edit tx)
    rules_of_aid(before, after, edit tx)
    rules_of_reports(before, after, edit tx)
    rules_of_seats(before, after, edit tx)
  }
}

// Whether `rule` holds of each exercise that a change edits, given its id and the exercise as it
// was and is now. One that's created or deleted passes.
fn all_edits(before: State, after: State, rule: fn(Str, Exercise, Exercise) -> Bool) -> Bool {
  after.exercises.all_changes(before.exercises, (id, old_row, new_row) => {
    reader = private_rows.read_as(id)
    stored_before = old_row else return true
    stored_after = new_row else return true
    stored_before.read(reader) is some(was)
      and stored_after.read(reader) is some(now)
      and rule(id, was, now)
  })
}

// Whether `rule` holds of each report that a change saves, with its exercise as it was and is now.
fn all_new_reports(
  before: State,
  after: State,
  rule: fn(Exercise, Exercise, Report) -> Bool,
) -> Bool {
  after.reports.all_changes(before.reports, ((id, _), _, new_row) => {
    reader = private_rows.read_as(id)
    stored = new_row else return true
    stored.read(reader) is some(report)
      and before.exercises.get(id)?.read(reader) is some(was)
      and after.exercises.get(id)?.read(reader) is some(now)
      and rule(was, now, report)
  })
}

fn rules_of_play(before: State, after: State, edit tx: Tx) {
  setup_is_fixed = tx.keeps_rule(
    "an exercise's setup and seed never change",
    all_edits(before, after, (_, was, now) => fair_play.keeps_its_setup(was, now)),
  )
  proved require setup_is_fixed

  turns_end_in_order = tx.keeps_rule(
    "only the facilitator ends a turn, one at a time",
    all_edits(before, after, (id, was, now) => {
      fair_play.ends_turns_in_order(was, now, before.seat_of(id, tx.user_id))
    }),
  )
  proved require turns_end_in_order

  forecasts_are_own_and_final = tx.keeps_rule(
    "a forecast comes from its own desk, and is final",
    all_edits(before, after, (id, was, now) => {
      fair_play.only_adds_own_forecasts(was, now, before.seat_of(id, tx.user_id))
    }),
  )
  proved require forecasts_are_own_and_final

  moves_are_own = tx.keeps_rule(
    "only its herder moves a household, and only its hosts answer it",
    all_edits(before, after, (id, was, now) => {
      fair_play.only_moves_own_household(was, now, before.seat_of(id, tx.user_id))
    }),
  )
  proved require moves_are_own

  granted_treks_stand = tx.keeps_rule(
    "a granted trek is final",
    all_edits(before, after, (_, was, now) => fair_play.keeps_granted_treks(was, now)),
  )
  proved require granted_treks_stand
}

fn rules_of_aid(before: State, after: State, edit tx: Tx) {
  aid_is_fair = tx.keeps_rule(
    "aid goes out as a turn ends, equally to those due, and is paid for",
    all_edits(before, after, (_, was, now) => fair_play.gives_aid_fairly(was, now)),
  )
  proved require aid_is_fair

  novembers_aid_is_equal = tx.keeps_rule(
    "November's aid goes equally to those due",
    all_new_reports(before, after, fair_play.reports_equal_aid),
  )
  proved require novembers_aid_is_equal

  spending_is_reported = tx.keeps_rule(
    "a report accounts for what the fund spent",
    all_new_reports(before, after, fair_play.reports_spending),
  )
  proved require spending_is_reported
}

fn rules_of_reports(before: State, after: State, edit tx: Tx) {
  winter_gets_a_report = tx.keeps_rule(
    "the write that ends a winter adds its report",
    all_edits(before, after, (id, was, now) => {
      now.winters_played == was.winters_played
        or (after.reports.has((id, now.winters_played))
          and not before.reports.has((id, now.winters_played)))
    }),
  )
  proved require winter_gets_a_report

  report_joins_the_autumns = tx.keeps_rule(
    "a winter is reported, and the next autumn starts from its report",
    all_new_reports(before, after, fair_play.report_joins_the_autumns),
  )
  proved require report_joins_the_autumns

  reports_are_final = tx.keeps_rule(
    "only the facilitator ends a winter, and its report lasts as long as the exercise",
    after.reports.all_changes(before.reports, ((id, _), was, now) => {
      before.seat_of(id, tx.user_id) == :facilitator
        and (was is none or (now is none and not after.exercises.has(id)))
    }),
  )
  proved require reports_are_final

  no_report_is_early = tx.keeps_rule(
    "no report is saved before its winter",
    after.reports.all_changes(before.reports, ((id, winter), _, now) => {
      now is none
        or (after.exercises.get(id)?.read(private_rows.read_as(id)) is some(exercise)
          and exercise.winters_played == winter)
    }),
  )
  proved require no_report_is_early
}

fn rules_of_seats(before: State, after: State, edit tx: Tx) {
  tx.guard_rule(
    "members take seats by invitation, and only the facilitator unseats another",
    after.players.all_changes(before.players, ((id, member_id), _, now) => {
      player =
        now else return member_id == tx.user_id or before.seat_of(id, tx.user_id) == :facilitator
      member_id == tx.user_id
        and (before.invitations.has(player.seat.key(id)) or not before.exercises.has(id))
    }),
  )

  only_facilitator_invites = tx.keeps_rule(
    "only the facilitator invites",
    after.invitations.all_changes(before.invitations, ((id, _, _), _, now) => {
      now is none or before.seat_of(id, tx.user_id) == :facilitator
    }),
  )
  proved require only_facilitator_invites

  tx.guard_rule(
    "a member runs at most 50 exercises",
    after.players.count_by(it => it.facilitator, tx.user_id) <= max_exercises,
    message: "You already run 50 exercises. Delete one first.",
  )
}
