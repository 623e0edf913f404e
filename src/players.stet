// The routes that put members in an exercise's seats, and take them out.
import codec
import error
import json { Json }
import server/http { Created, Reply, Request, Response, SignedIn }
import server/verbs { Verbs }
import ./access
import ./state { database, Player, Seat }

pub fn add_routes(edit router: http.Router<Text>) {
  router.read("GET /exercises/:id/players", list)
  router.write("POST /exercises/:id/invitations", invite)
  router.write("POST /seats", accept)
  router.write("DELETE /exercises/:id/players/:member", remove)
}

data PlayerView is Json { member: Text, name: Text, role: Text, number: Int? }
data PlayerList is Json { players: List<PlayerView> }

fn view(member_id: Str, player: Player) -> PlayerView {
  PlayerView {
    member: member_id,
    name: player.name,
    role: player.seat.role(),
    number: player.seat.number(),
  }
}

fn list(caller: SignedIn<Text>, request: Request, id: Str) -> PlayerList {
  database.read(request, state => {
    var players = access.viewer_for(state, caller, id)
      .players(state)
      .map(((member_id, player)) => view(member_id, player))
    players.sort_by(player => (player.role[..], player.number else 0))
    PlayerList { players }
  })
}

type Role = forecaster | herder
data NewInvitation is Json { role: Role, number: Int }
data Code is Json { code: Text }

fn invite(caller: SignedIn<Text>, request: Request, id: Str, new: NewInvitation) -> Response {
  database.write(request, caller, (state, tx) => {
    viewer = access.writer_for(state, tx, id)
    viewer.must_facilitate()
    setup = viewer.exercise(state).setup
    (seat, seat_count) = match new.role {
      :forecaster => (Seat.forecaster(new.number), Int(setup.forecasters))
      :herder => (Seat.herder(new.number), setup.household_count())
    }

    if not (1 <= new.number <= seat_count) {
      fail error.bad_request("the exercise has no such seat", code: "no_such_seat")
    }

    if state.is_taken(id, seat) {
      fail error.conflict("someone has that seat", code: "seat_taken")
    }

    code = codec.hex(Random.bytes(16))
    state.invite(id, seat, code)
    tx.mark_response_secret()
    Created(Code { code }).respond()
  })
}

data Seated is Json { id: Text, role: Text, number: Int? }

fn accept(caller: SignedIn<Text>, request: Request, given: Code) -> Response {
  database.write(request, caller, (state, tx) => {
    (id, seat) = error.found(state.invitation(given.code))
    if state.seat_of(id, tx.user_id) is not none {
      fail error.conflict("you already have a seat in this exercise", code: "already_seated")
    }

    state.add_player(tx, id, seat)
    Created(Seated { id, role: seat.role(), number: seat.number() }).respond()
  })
}

// The household or the desk stays as it is, for whoever is seated there next.
fn remove(caller: SignedIn<Text>, request: Request, id: Str, member: Str) -> Response {
  database.write(request, caller, (state, tx) => {
    access.writer_for(state, tx, id).must_be_able_to_unseat(member)
    if error.found(state.seat_of(id, member)) is :facilitator {
      fail error.conflict(
        "the facilitator can't leave, but can delete the exercise",
        code: "facilitator",
      )
    }

    state.remove_player(id, member)
    http.empty(204)
  })
}
