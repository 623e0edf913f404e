// The stored data. state_rules.stet has the rules that every change to it has to pass.
import sha256
import server/private_rows { Private, Reader }
import server/saved_state { Tx }
import server/store
import ./game/exercise { Exercise, Report }

part state_rules

// A forecaster's seat has the number of their desk, and a herder's that of their household.
pub type Seat = facilitator | forecaster(Int) | herder(Int)

pub fn Seat.role(self) -> Str {
  match self {
    :facilitator => "facilitator"
    :forecaster(_) => "forecaster"
    :herder(_) => "herder"
  }
}

pub fn Seat.number(self) -> Int? {
  match self {
    :facilitator => none
    :forecaster(number) | :herder(number) => number
  }
}

fn Seat.key(self, exercise_id: Str) -> (Text, Text, Int) {
  (exercise_id, @role(), @number() else 0)
}

pub data Player { name: Text, seat: Seat }

data PlayerIndexes {
  member: store.Index<Text>,
  facilitator: store.Index<Text>,
  seat: store.Index<(Text, Text, Int)>,
}

PlayerIndexes is store.Indexes<(Text, Text), Player> {
  fn add_keys(edit self, key: (Text, Text), player: Player) {
    (exercise_id, member_id) = key
    @member.add(member_id)
    if player.seat is :facilitator { @facilitator.add(member_id) }
    @seat.add_unique(player.seat.key(exercise_id))
  }
}

// Whoever has an invitation's code may take its seat, once. Only a hash of the code is stored.
data Invitation { seat: Seat, code_hash: [u8; 32] }
data InvitationIndexes { code_hash: store.Index<[u8; 32]> }

InvitationIndexes is store.Indexes<(Text, Text, Int), Invitation> {
  fn add_keys(edit self, _key: (Text, Text, Int), invitation: Invitation) {
    @code_hash.add_unique(invitation.code_hash)
  }
}

// A private row's owner is its exercise, and access.stet lets only that exercise's players read it.
pub type State {
  pub exercises: store.Table<Text, Private<Exercise>> = store.Table(),
  // By exercise and winter. These are on disk, since one member's can take 110 MB of memory.
  pub reports: store.Table<(Text, Int), Private<Report>, store.OnDisk> = store.Table(),
  // by exercise and member
  players: store.Table<(Text, Text), Player, store.InMemory, PlayerIndexes> = store.Table(),
  // by `Seat.key`
  invitations: store.Table<(Text, Text, Int), Invitation, store.InMemory, InvitationIndexes> =
    store.Table(),
}

pub State is store.Tables

pub const database = saved_state.Database<State>.new()

pub fn State.seat_of(self, exercise_id: Str, member_id: Str) -> Seat? {
  @players.get((exercise_id, member_id))?.seat
}

// Each player of the reader's exercise, with their member id.
pub fn State.players_in(self, reader: Reader) -> List<(Text, Player)> {
  @players.all()
    .under(reader.owner)
    .to_list()
    .map((((_, member_id), player)) => (member_id, player))
}

pub fn State.exercise_ids_of(self, member_id: Str, cursor: Str, limit: Int) -> store.Page<Text> {
  @players.all_with_key(it => it.member, member_id).page(cursor, limit, ((id, _), _) => id)
}

pub fn State.is_taken(self, exercise_id: Str, seat: Seat) -> Bool {
  @players.count_by(it => it.seat, seat.key(exercise_id)) > 0
}

// This replaces any earlier invitation to the seat.
pub fn State.invite(edit self, exercise_id: Str, seat: Seat, code: Str) {
  @invitations.put(seat.key(exercise_id), Invitation { seat, code_hash: sha256.sha256(code) })
}

// Returns the exercise's id and the seat that the code is for.
pub fn State.invitation(self, code: Str) -> (Text, Seat)? {
  ((exercise_id, _, _), invitation) = try @invitations.find(it => it.code_hash, sha256.sha256(code))
  (exercise_id, invitation.seat)
}

// Seats the member that the change is for, which uses up any invitation to that seat.
pub fn State.add_player(edit self, tx: Tx, exercise_id: Str, seat: Seat) {
  member = tx.members.get(tx.user_id) else panic("a signed-in member exists")
  @invitations.remove(seat.key(exercise_id))
  @players.insert((exercise_id, tx.user_id), Player { name: member.name, seat })
}

pub fn State.remove_player(edit self, exercise_id: Str, member_id: Str) {
  @players.remove((exercise_id, member_id))
}

// The member that the change is for becomes its facilitator. Returns its id.
pub fn State.add_exercise(edit self, edit tx: Tx, take exercise: Exercise) -> Text {
  id = tx.new_id()
  @exercises.insert(id, Private(id, exercise))
  @add_player(tx, id, :facilitator)
  id
}

pub fn State.remove_exercise(edit self, id: Str) {
  // A new table won't compile until it's listed here.
  State { exercises: _, reports: _, players: _, invitations: _ } = self
  @exercises.remove(id)
  _ = @reports.remove_range(:under(id))
  _ = @players.remove_range(:under(id))
  _ = @invitations.remove_range(:under(id))
}

// Deletes one exercise that a removed member ran, or else frees their seats in the others. The
// library calls it as that member, until it returns false. A change holds every report that it
// removes in memory, so it can't take all of their exercises at once.
pub fn State.remove_member(edit self, edit tx: Tx, _member_id: Str) -> Bool {
  if @players.all_with_key(it => it.facilitator, tx.user_id).keys() is [(id, _), ..] {
    @remove_exercise(id)
    return true
  }

  for key in @players.all_with_key(it => it.member, tx.user_id).keys() { @players.remove(key) }
  false
}
