// The stored data, and the rules that every change to it has to pass.
import sha256
import server/private_rows { Private, Reader }
import server/saved_state { Tx }
import server/store
import ./fair_play
import ./game/exercise { Exercise, Report }

const max_exercises = 50

// A forecaster's seat has the number of their desk, and a herder's that of their household.
pub type Seat = facilitator | forecaster(Int) | herder(Int)

pub fn Seat.role(self) -> Str {
  match self {
    :facilitator => "facilitator"
    :forecaster(_) => "forecaster"
    :herder(_) => "herder"
  }
}

pub fn Seat.number(self) -> Int? {
  match self {
    :facilitator => none
    :forecaster(number) | :herder(number) => number
  }
}

fn Seat.key(self, exercise_id: Str) -> (Text, Text, Int) {
  (exercise_id, @role(), @number() else 0)
}

pub data Player { name: Text, seat: Seat }

data PlayerIndexes {
  member: store.Index<Text>,
  facilitator: store.Index<Text>,
  seat: store.Index<(Text, Text, Int)>,
}

PlayerIndexes is store.Indexes<(Text, Text), Player> {
  fn add_keys(edit self, key: (Text, Text), player: Player) {
    (exercise_id, member_id) = key
    @member.add(member_id)
    if player.seat is :facilitator { @facilitator.add(member_id) }
    @seat.add_unique(player.seat.key(exercise_id))
  }
}

// Whoever has an invitation's code may take its seat, once. Only a hash of the code is stored.
data Invitation { seat: Seat, code_hash: [u8; 32] }
data InvitationIndexes { code_hash: store.Index<[u8; 32]> }

InvitationIndexes is store.Indexes<(Text, Text, Int), Invitation> {
  fn add_keys(edit self, _key: (Text, Text, Int), invitation: Invitation) {
    @code_hash.add_unique(invitation.code_hash)
  }
}

// A private row's owner is its exercise, and access.stet lets only that exercise's players read it.
pub type State {
  pub exercises: store.Table<Text, Private<Exercise>> = store.Table(),
  // By exercise and winter. These are on disk, since one member's can take 110 MB of memory.
  pub reports: store.Table<(Text, Int), Private<Report>, store.OnDisk> = store.Table(),
  // by exercise and member
  players: store.Table<(Text, Text), Player, store.InMemory, PlayerIndexes> = store.Table(),
  // by `Seat.key`
  invitations: store.Table<(Text, Text, Int), Invitation, store.InMemory, InvitationIndexes> =
    store.Table(),
}

pub State is store.Tables

pub const database = saved_state.Database<State>.new()

pub fn State.seat_of(self, exercise_id: Str, member_id: Str) -> Seat? {
  @players.get((exercise_id, member_id))?.seat
}

// Each player of the reader's exercise, with their member id.
pub fn State.players_in(self, reader: Reader) -> List<(Text, Player)> {
  @players.all()
    .under(reader.owner)
    .to_list()
    .map((((_, member_id), player)) => (member_id, player))
}

pub fn State.exercise_ids_of(self, member_id: Str, cursor: Str, limit: Int) -> store.Page<Text> {
  @players.all_with_key(it => it.member, member_id).page(cursor, limit, ((id, _), _) => id)
}

pub fn State.is_taken(self, exercise_id: Str, seat: Seat) -> Bool {
  @players.count_by(it => it.seat, seat.key(exercise_id)) > 0
}

// This replaces any earlier invitation to the seat.
pub fn State.invite(edit self, exercise_id: Str, seat: Seat, code: Str) {
  @invitations.put(seat.key(exercise_id), Invitation { seat, code_hash: sha256.sha256(code) })
}

// Returns the exercise's id and the seat that the code is for.
pub fn State.invitation(self, code: Str) -> (Text, Seat)? {
  ((exercise_id, _, _), invitation) = try @invitations.find(it => it.code_hash, sha256.sha256(code))
  (exercise_id, invitation.seat)
}

// Seats the member that the change is for, which uses up any invitation to that seat.
pub fn State.add_player(edit self, tx: Tx, exercise_id: Str, seat: Seat) {
  member = tx.members.get(tx.user_id) else panic("a signed-in member exists")
  @invitations.remove(seat.key(exercise_id))
  @players.insert((exercise_id, tx.user_id), Player { name: member.name, seat })
}

pub fn State.remove_player(edit self, exercise_id: Str, member_id: Str) {
  @players.remove((exercise_id, member_id))
}

// The member that the change is for becomes its facilitator. Returns its id.
pub fn State.add_exercise(edit self, edit tx: Tx, take exercise: Exercise) -> Text {
  id = tx.new_id()
  @exercises.insert(id, Private(id, exercise))
  @add_player(tx, id, :facilitator)
  id
}

pub fn State.remove_exercise(edit self, id: Str) {
  // A new table won't compile until it's listed here.
  State { exercises: _, reports: _, players: _, invitations: _ } = self
  @exercises.remove(id)
  _ = @reports.remove_range(:under(id))
  _ = @players.remove_range(:under(id))
  _ = @invitations.remove_range(:under(id))
}

// Deletes one exercise that a removed member ran, or else frees their seats in the others. The
// library calls it as that member, until it returns false. A change holds every report that it
// removes in memory, so it can't take all of their exercises at once.
pub fn State.remove_member(edit self, edit tx: Tx, _member_id: Str) -> Bool {
  if @players.all_with_key(it => it.facilitator, tx.user_id).keys() is [(id, _), ..] {
    @remove_exercise(id)
    return true
  }

  for key in @players.all_with_key(it => it.member, tx.user_id).keys() { @players.remove(key) }
  false
}

// Whether `rule` holds of a stored exercise that was edited. One that was created or deleted
// passes.
fn if_edited(
  was: Private<Exercise>?,
  now: Private<Exercise>?,
  reader: Reader,
  rule: fn(Exercise, Exercise) -> Bool,
) -> Bool {
  stored_before = was else return true
  stored_after = now else return true
  stored_before.read(reader) is some(earlier)
    and stored_after.read(reader) is some(later)
    and rule(earlier, later)
}

// Whether `rule` holds of each report that a change saves, with its exercise before and after.
fn all_new_reports(
  before: State,
  after: State,
  rule: fn(Exercise, Exercise, Report) -> Bool,
) -> Bool {
  after.reports.all_changes(before.reports, ((id, _), _, now) => {
    reader = private_rows.read_as(id)
    stored = now else return true
    stored.read(reader) is some(report)
      and before.exercises.get(id)?.read(reader) is some(earlier)
      and after.exercises.get(id)?.read(reader) is some(later)
      and rule(earlier, later, report)
  })
}

pub State is saved_state.Stored {
  keeps_members = true

  fn rules(before: State, after: State, edit tx: Tx) {
    // A new table won't compile until it's listed here.
    State { exercises, reports, players, invitations } = after

    by_its_players = exercises.all_changes(before.exercises, (id, was, now) => match (was, now) {
      (none, _) => after.seat_of(id, tx.user_id) == :facilitator
      (_, none) => before.seat_of(id, tx.user_id) == :facilitator
      else => before.seat_of(id, tx.user_id) is not none
    })

    kept_by_its_players = tx.keeps_rule(
      "only its players change an exercise, and only its facilitator deletes it",
      by_its_players,
    )
    proved require kept_by_its_players

    is_set = exercises.all_changes(before.exercises, (id, was, now) => {
      if_edited(was, now, private_rows.read_as(id), fair_play.keeps_its_setup)
    })

    kept_set = tx.keeps_rule("an exercise's setup and seed never change", is_set)
    proved require kept_set

    in_order = exercises.all_changes(before.exercises, (id, was, now) => {
      if_edited(was, now, private_rows.read_as(id), (earlier, later) => {
        fair_play.ends_turns_in_order(earlier, later, before.seat_of(id, tx.user_id))
      })
    })

    kept_in_order = tx.keeps_rule("only the facilitator ends a turn, one at a time", in_order)
    proved require kept_in_order

    own_forecasts = exercises.all_changes(before.exercises, (id, was, now) => {
      if_edited(was, now, private_rows.read_as(id), (earlier, later) => {
        fair_play.only_adds_own_forecasts(earlier, later, before.seat_of(id, tx.user_id))
      })
    })

    kept_own_forecasts =
      tx.keeps_rule("a forecast comes from its own desk, and is final", own_forecasts)
    proved require kept_own_forecasts

    own_moves = exercises.all_changes(before.exercises, (id, was, now) => {
      if_edited(was, now, private_rows.read_as(id), (earlier, later) => {
        fair_play.only_moves_own_household(earlier, later, before.seat_of(id, tx.user_id))
      })
    })

    kept_own_moves =
      tx.keeps_rule("only its herder moves a household, and only its hosts answer it", own_moves)
    proved require kept_own_moves

    treks_stand = exercises.all_changes(before.exercises, (id, was, now) => {
      if_edited(was, now, private_rows.read_as(id), fair_play.keeps_granted_treks)
    })

    kept_treks = tx.keeps_rule("a granted trek is final", treks_stand)
    proved require kept_treks

    is_reported = exercises.all_changes(before.exercises, (id, was, now) => {
      if_edited(was, now, private_rows.read_as(id), (earlier, later) => {
        later.winters_played == earlier.winters_played
          or (reports.has((id, later.winters_played))
            and not before.reports.has((id, later.winters_played)))
      })
    })

    kept_reported = tx.keeps_rule("the write that ends a winter adds its report", is_reported)
    proved require kept_reported

    is_carried_over = all_new_reports(before, after, fair_play.is_reported)
    kept_carried_over = tx.keeps_rule(
      "a winter is reported, and the next autumn starts from its report",
      is_carried_over,
    )
    proved require kept_carried_over

    is_fair_aid = exercises.all_changes(before.exercises, (id, was, now) => {
      if_edited(was, now, private_rows.read_as(id), fair_play.gives_aid_fairly)
    })

    kept_fair_aid = tx.keeps_rule(
      "aid goes out as a turn ends, equally to those due, and is paid for",
      is_fair_aid,
    )
    proved require kept_fair_aid

    is_equal_aid = all_new_reports(before, after, fair_play.reports_equal_aid)
    kept_equal_aid = tx.keeps_rule("November's aid goes equally to those due", is_equal_aid)
    proved require kept_equal_aid

    is_accounted = all_new_reports(before, after, fair_play.reports_spending)
    kept_accounted = tx.keeps_rule("a report accounts for what the fund spent", is_accounted)
    proved require kept_accounted

    is_final = reports.all_changes(before.reports, ((id, _), was, now) => {
      before.seat_of(id, tx.user_id) == :facilitator
        and (was is none or (now is none and not exercises.has(id)))
    })

    kept_final = tx.keeps_rule(
      "only the facilitator ends a winter, and its report lasts as long as the exercise",
      is_final,
    )
    proved require kept_final

    is_played = reports.all_changes(before.reports, ((id, winter), _, now) => {
      now is none
        or (exercises.get(id)?.read(private_rows.read_as(id)) is some(exercise)
          and exercise.winters_played == winter)
    })

    kept_played = tx.keeps_rule("no report is saved before its winter", is_played)
    proved require kept_played

    by_invitation = players.all_changes(before.players, ((id, member_id), _, now) => {
      player =
        now else return member_id == tx.user_id or before.seat_of(id, tx.user_id) == :facilitator
      member_id == tx.user_id
        and (before.invitations.has(player.seat.key(id)) or not before.exercises.has(id))
    })

    tx.guard_rule(
      "members take seats by invitation, and only the facilitator unseats another",
      by_invitation,
    )

    by_facilitator = invitations.all_changes(before.invitations, ((id, _, _), _, now) => {
      now is none or before.seat_of(id, tx.user_id) == :facilitator
    })

    kept_by_facilitator = tx.keeps_rule("only the facilitator invites", by_facilitator)
    proved require kept_by_facilitator

    tx.guard_rule(
      "a member runs at most 50 exercises",
      players.count_by(it => it.facilitator, tx.user_id) <= max_exercises,
      message: "You already run 50 exercises. Delete one first.",
    )
  }
}
