// These tests run the real server on a simulated network, disk and clock.
import server/access_test { Customer }
import server/request_search
import server/scenarios { TestClient, anonymous, as_user, day, wait }

with scenarios

fn with_server(scenario: fn()) { scenarios.run(main, scenario) }

fn sign_up(name: Str) -> TestClient {
  as_user(name).with_login(anonymous().post("/join", "name={name}&password={name}+password", :form))
}

fn log_in(name: Str) -> TestClient {
  as_user(name)
    .with_login(anonymous().post("/login", "name={name}&password={name}+password", :form))
}

fn with_districts(districts: Str) -> Text { `{"name":"Drill","districts":[` + districts + "]}" }

const one_district = `{"name":"Uvs","households":31}`

test "an exercise needs 1 to 21 districts, with 1 to 60 households in all" {
  with_server(() => {
    ann = sign_up("ann")
    reserve = `{"name":"Reserve","households":0}`
    expect ann.post("/exercises", with_districts(one_district + ",{reserve}".repeat(20))).status()
      == 201
    for districts in [
      "",
      reserve,
      "{one_district},{one_district}",
      one_district + ",{reserve}".repeat(21),
    ] {
      expect ann.post("/exercises", with_districts(districts)).status() == 400
    }

    expect anonymous().post("/exercises", with_districts(one_district)).status() == 401
  })
}

test "a member runs at most 50 exercises" {
  with_server(() => {
    ann = sign_up("ann")
    for _ in 0..50 {
      expect ann.post("/exercises", with_districts(one_district)).status() == 201
    }

    expect ann.post("/exercises", with_districts(one_district)).status() == 409
  })
}

test "an old session needs the password to delete the account" {
  with_server(() => {
    ann = sign_up("ann")
    wait(day)
    expect ann.delete("/me").status() == 403
    expect ann.call("DELETE", "/me", `{"password":"ann password"}`).status() == 204
  })
}

// A customer is one team with its own exercise. The next two tests find each route by themselves.
fn set_up_customer(name: Str) -> Customer {
  (owner, spare) = (sign_up(name), log_in(name))
  expect owner.post("/exercises", with_districts(one_district)).status() == 201
  Customer { people: [owner], leavers: [(spare, spare.new_request("POST", "/logout", ""))] }
}

test "each route keeps teams apart" {
  set_time_limit(5m)
  access_test.run(with_server, set_up_customer)
}

test "no sequence of requests breaks a rule" (seed: request_search.Seed) {
  request_search.run(with_server, seed, set_up_customer)
}
