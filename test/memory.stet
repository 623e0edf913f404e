// Two members play out as many of the largest exercises as they may, on a server with little
// memory. Another team has to be able to carry on.
import exec
import web
import ./built_server { create_largest, end_turn, sign_up, start, winters }

fn use_up_quota(member: web.Client) {
  for _ in 0..50 {
    id = create_largest(member)
    for turn in 1..=3 * winters { end_turn(member, id, turn) }
  }
}

fn main() {
  server = start([exec.EnvVar { name: "STET_MEMORY", value: "128M" }])
  (fay, ann, dorj) = (sign_up("fay"), sign_up("ann"), sign_up("dorj"))
  drill = create_largest(fay)
  use_up_quota(ann)
  use_up_quota(dorj)
  for turn in 1..=3 { end_turn(fay, drill, turn) }
  _ = exec.stop(server, :kill, 0s)
}
