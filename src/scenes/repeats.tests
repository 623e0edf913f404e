// What a write gets when it's sent again under the same idempotency key.
import server/scenarios { anonymous, as_user }
import ./team { accept, create, invite, move, new_team, sign_up, Team, with_server }

with scenarios

test "a repeated move gets its first reply, even if the player has since lost their seat" {
  with_server(() => {
    team = new_team()
    Team { path, fay, bat, .. } = team
    (sales, sale) = ("{path}/sales", move(1, "animals", 40))
    seller = bat.with_header("idempotency-key", "sale")
    first = seller.post(sales, sale)
    expect fay.delete(team.player_path(2)).status() == 204

    repeated = seller.post(sales, sale)
    expect repeated.status() == 200 and repeated.body == first.body
    refused = bat.with_header("idempotency-key", "another").post(sales, sale)
    expect refused.status() == 404 and refused.text_at("error") == "not_found"
    expect fay.get("{path}/households/1").json_at("assets")
      == `{"animals":160,"hay_kg":1000,"cash":6800000}`
  })
}

test "a repeated invitation doesn't show its code again, and that code still works" {
  with_server(() => {
    fay = sign_up("fay")
    (path, inviter) = ("/exercises/{create(fay)}", fay.with_header("idempotency-key", "invite"))
    (first, repeated) = (invite(inviter, path, "herder", 1), invite(inviter, path, "herder", 1))
    expect first.status() == 201
    expect repeated.status() == 409 and repeated.text_at("error") == "already_done"
    expect accept(sign_up("bat"), first).status() == 201
  })
}

test "the routes for accounts take a repeat for a new request" {
  with_server(() => {
    credentials = `{"name":"ann","password":"ann password"}`
    joiner = anonymous().with_header("idempotency-key", "join")
    expect joiner.post("/join", credentials).status() == 200
    repeated = joiner.post("/join", credentials)
    expect repeated.status() == 409 and repeated.text_at("error") == "taken"

    visitor = anonymous().with_header("idempotency-key", "login")
    logins = List.filled_by(2, _ => visitor.post("/login", credentials))
    expect logins[0].text_at("token") != logins[1].text_at("token")

    first = as_user("ann").with_login(logins[0]).with_header("idempotency-key", "logout")
    expect List.filled_by(2, _ => first.post("/logout", "").status()) == [204, 401]
    second = as_user("ann").with_login(logins[1]).with_header("idempotency-key", "leave")
    expect List.filled_by(2, _ => second.delete("/me").status()) == [204, 401]
  })
}
