// Where an exercise's winters come from: a random seed, or another exercise that it copies.
import json
import tasks
import server/scenarios { TestClient }
import ../game/weather
import ./team {
  accept, at_turn, create, create_with_seed, districts_of, invite, last_seed, move, new_team, Setup,
  sign_up, Team, with_server,
}

with scenarios

// What a district was shown to have in one year, as JSON. `signs` has an item for each turn.
data ShownSeason { signs: List<Text>, grass_percent: Text, weeks: List<Text>, was_dzud: Text }

// Plays a year from its September, and returns each district's season.
fn play_year(facilitator: TestClient, id: Str, winter: Int) -> List<ShownSeason> {
  path = "/exercises/{id}"
  autumn = [3 * winter - 2, 3 * winter - 1, 3 * winter].map(turn => {
    signs = facilitator.get("{path}/signs")
    expect facilitator.post("{path}/advance", at_turn(turn)).status() == 200
    signs
  })

  played = facilitator.get("{path}/winters/{winter}")
  List.filled_by(played.int_at("districts.size"), at => ShownSeason {
    signs: autumn.map(signs => signs.json_at("districts.{at}.signs")),
    grass_percent: played.json_at("districts.{at}.grass_percent"),
    weeks: List.filled_by(20, week => played.json_at("districts.{at}.weeks.{week}.weather")),
    was_dzud: played.json_at("districts.{at}.was_dzud"),
  })
}

fn play_years(facilitator: TestClient, id: Str, winters: Int) -> List<List<ShownSeason>> {
  List.filled_by(winters, at => play_year(facilitator, id, at + 1))
}

test "nobody sees the seed" {
  with_server(() => {
    (fay, oyun, bat) = (sign_up("fay"), sign_up("oyun"), sign_up("bat"))
    seed = 8_765_432_101_234_567
    created = create_with_seed(fay, Setup {}, seed)
    id = created.text_at("id")
    path = "/exercises/{id}"
    expect accept(oyun, invite(fay, path, "forecaster", 1)).status() == 201
    expect accept(bat, invite(fay, path, "herder", 1)).status() == 201
    for reply in [
      created,
      fay.post("/exercises", Setup { same_winters_as: id }.body()),
      fay.post("{path}/advance", at_turn(1)),
      fay.get("/exercises"),
      fay.get(path),
      oyun.get(path),
      bat.get(path),
    ] {
      expect reply.contains("Drill") and not reply.contains("seed") and not reply.contains("{seed}")
    }
  })
}

// A player who could choose seeds would try them in turn, until the signs were their facilitator's.
test "nobody chooses a seed" {
  with_server(() => {
    Team { fay, oyun, .. } = new_team()
    setup = `{"name":"Drill","districts":[{"name":"Uvs","households":2}],"seed":2027}`
    for member in [oyun, fay] {
      listed = member.get("/exercises").body
      refused = member.post("/exercises", setup)
      expect refused.status() == 400
      expect refused.text_at("error") == "unknown_name" and refused.text_at("field") == "seed"
      expect member.get("/exercises").body == listed
    }
  })
}

test "each exercise has its own weather, from a seed that's too large to search for" {
  with_server(() => {
    fay = sign_up("fay")
    var seeds = Set<Int>(), winters = Set<List<Text>>()
    for _ in 0..8 {
      id = create(fay, Setup { districts: districts_of([31]) })
      seed = last_seed()
      weeks = play_year(fay, id, 1)[0].weeks
      expect weeks == weather.draw(seed, 1, 1)[0].weather.weeks.map(week => json.encode(week))
      seeds.add(seed)
      winters.add(weeks)
    }

    expect seeds.size == 8 and winters.size == 8
    expect seeds.any(seed => seed >= 1 << 48)
  })
}

test "a copy has its original's winters, and none of its seats, moves or results" {
  with_server(() => {
    (fay, bat) = (sign_up("fay"), sign_up("bat"))
    a = create(fay)
    when_new = fay.get("/exercises/{a}")
    expect accept(bat, invite(fay, "/exercises/{a}", "herder", 1)).status() == 201
    expect bat.post("/exercises/{a}/sales", move(1, "animals", 40)).status() == 200
    winters = play_years(fay, a, 3)

    b = create(fay, Setup { same_winters_as: a })
    path = "/exercises/{b}"
    expect fay.get(path).int_at("turn.number") == 1
    expect fay.get(path).body == when_new.body.replace(a, b)
    expect fay.get("{path}/players").int_at("players.size") == 1
    expect bat.get(path).status() == 404 and fay.get("{path}/winters/1").status() == 404
    for number in 1..=2 {
      expect fay.get("{path}/households/{number}").int_at("assets.animals") == 200
    }

    expect play_years(fay, b, 3) == winters
  })
}

test "a copy may have more districts and winters or fewer, however far its original has got" {
  played = each(0, 1, 3)
  with_server(() => {
    fay = sign_up("fay")
    a = create(fay, Setup { winters: 3, districts: districts_of([2, 0]) })
    var winters = play_years(fay, a, played)
    more = Setup { winters: 4, districts: districts_of([5, 1, 0]), same_winters_as: a }
    fewer = Setup { winters: 2, districts: districts_of([60]), same_winters_as: a }
    larger = play_years(fay, create(fay, more), 4)
    smaller = play_years(fay, create(fay, fewer), 2)
    for winter in played + 1..=3 { winters.push(play_year(fay, a, winter)) }

    expect larger.all(seasons => seasons.size == 3) and not larger[..3].has(larger[3])
    for at in 0..3 { expect larger[at][..2] == winters[at] }
    for at in 0..2 { expect smaller[at] == winters[at][..1] }
  })
}

test "only its facilitator copies an exercise, and a stranger can't tell that it exists" {
  with_server(() => {
    team = new_team()
    Team { fay, oyun, bat, .. } = team
    dorj = sign_up("dorj")
    setup = Setup { same_winters_as: team.id() }.body()
    for player in [oyun, bat] {
      refused = player.post("/exercises", setup)
      expect refused.status() == 403 and refused.text_at("error") == "wrong_seat"
    }

    unknown = dorj.post("/exercises", Setup { same_winters_as: "nope" }.body())
    expect unknown.status() == 404 and unknown.text_at("error") == "not_found"
    expect bat.delete(team.player_path(2)).status() == 204
    for refused in [
      dorj.post("/exercises", setup),
      bat.post("/exercises", setup),
      fay.post("/exercises", Setup { same_winters_as: "" }.body()),
      fay.post("/exercises", Setup { same_winters_as: "x".repeat(60_000) }.body()),
    ] {
      expect refused.status() == 404 and refused.body == unknown.body
    }

    expect [fay, oyun, bat, dorj].map(member => member.get("/exercises").int_at("exercises.size"))
      == [1, 1, 0, 0]
  })
}

test "a copy outlasts its original, and passes its winters on" {
  with_server(() => {
    fay = sign_up("fay")
    a = create(fay)
    b = create(fay, Setup { same_winters_as: a })
    winters = play_years(fay, a, 3)
    _ = play_years(fay, b, 3)
    pages = [1, 2, 3].map(winter => "/exercises/{b}/winters/{winter}")
    reports = pages.map(page => fay.get(page).body)

    expect fay.delete("/exercises/{a}").status() == 204
    expect pages.map(page => fay.get(page).body) == reports
    expect fay.post("/exercises", Setup { same_winters_as: a }.body()).text_at("error")
      == "not_found"
    expect play_years(fay, create(fay, Setup { same_winters_as: b }), 3) == winters
  })
}

test "a copy that races its original's deletion has its winters, or isn't made" {
  with_server(() => {
    fay = sign_up("fay")
    smallest = Setup { winters: 1, districts: districts_of([1]) }
    a = create(fay, smallest)
    winter = play_year(fay, a, 1)
    (copied, deleted) = simulate(
      only: [],
      () => tasks.all(
        () => fay.post("/exercises", Setup { ..smallest, same_winters_as: a }.body()),
        () => fay.delete("/exercises/{a}"),
      ),
    )

    expect deleted.status() == 204
    if copied.status() == 201 {
      expect play_year(fay, copied.text_at("id"), 1) == winter
    } else {
      expect copied.status() == 404 and fay.get("/exercises").int_at("exercises.size") == 0
    }
  })
}
