// Accounts, and what goes when one is deleted.
import server/scenarios { becomes_true, day, wait }
import ./team { accept, create, invite, new_team, sign_up, Team, with_server }

with scenarios

test "an old session needs the password to delete the account" {
  with_server(() => {
    ann = sign_up("ann")
    wait(day)
    expect ann.delete("/me").status() == 403
    expect ann.call("DELETE", "/me", `{"password":"ann password"}`).status() == 204
  })
}

test "deleting an account frees its seats, and deletes the exercises that it ran" {
  with_server(() => {
    Team { path, fay, bat, saran, .. } = new_team()
    expect bat.delete("/me").status() == 204
    expect becomes_true(1m, () => fay.get("{path}/players").int_at("players.size") == 4)
    expect fay.delete("/me").status() == 204
    expect becomes_true(1m, () => saran.get("{path}/players").status() == 404)
  })
}

test "a deleted account's exercises and seats all go, even if the server is killed meanwhile" {
  with_server(() => {
    (fay, ann) = (sign_up("fay"), sign_up("ann"))
    paths = [(fay, ann), (ann, fay), (ann, fay), (ann, fay)].map(((facilitator, player)) => {
      path = "/exercises/{create(facilitator)}"
      expect accept(player, invite(facilitator, path, "herder", 1)).status() == 201
      path
    })

    expect ann.delete("/me").status() == 204
    scenarios.kill()
    scenarios.start([])
    expect becomes_true(1m, () => fay.get("{paths[0]}/players").int_at("players.size") == 1)
    expect fay.get("/exercises").int_at("exercises.size") == 1
  })
}
