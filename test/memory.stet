// Two members play out as many of the largest exercises as they may, on a server with little
// memory. Another team has to be able to carry on, and such an account has to be deletable.
import exec
import tasks
import web
import ./built_server {
  accept, create_largest, end_turn, exercise_ids, invite, sign_up, start, winters,
}

// Returns the exercises' ids.
fn use_up_quota(member: web.Client) -> List<Text> {
  List.filled_by(50, _ => {
    id = create_largest(member)
    for turn in 1..=3 * winters { end_turn(member, id, turn) }
    id
  })
}

// A deleted account's exercises are removed in the background.
fn wait_until_gone(player: web.Client, id: Str) {
  for _ in 0..300 {
    if not exercise_ids(player).has(id) { return }
    _ = tasks.sleep(100ms)
  }

  panic("the deleted account's exercise is still there")
}

fn main() {
  server = start([exec.EnvVar { name: "STET_MEMORY", value: "128M" }])
  (fay, ann, dorj) = (sign_up("fay"), sign_up("ann"), sign_up("dorj"))
  drill = create_largest(fay)
  anns_drill = use_up_quota(ann)[0]
  _ = use_up_quota(dorj)
  for turn in 1..=3 { end_turn(fay, drill, turn) }

  accept(fay, invite(ann, anns_drill, "herder", 1))
  _ = ann.request("/me", web.Request { method: "DELETE" })
  wait_until_gone(fay, anns_drill)
  _ = exec.stop(server, :kill, 0s)
}
