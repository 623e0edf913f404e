// How the herds on one pasture share its grass through a winter.
import json { Json }
import ./herd { alive_in, appetite_kg, grazed_in, Herd }
import ./weather { Week }

// `standing_kg` is the grass that's left as the week begins.
pub data PastureWeek is Json { standing_kg: Size, reachable_kg: Size, eaten_kg: Size }

pub data Grazing { herds: List<Herd>, weeks: List<PastureWeek> }

// Herders move camp so as to make the grass last, and graze an even part of what's left each week.
// The snow decides how much of that part the animals can reach.
fn reachable_kg(standing_kg: Size, week: Week, weeks_left: Int) -> Size {
  require weeks_left >= 1
  claim 100 * result <= standing_kg * week.reachable_percent()
  claim result == even_part(standing_kg, week, weeks_left)

  standing_kg * week.reachable_percent() / 100 / weeks_left
}

// Whether these are the weeks of a pasture that began with `grass_kg`, under this weather. No more
// is eaten than the snow leaves reachable, and no grass is eaten twice.
pub spec fn is_pasture_of(weeks: [PastureWeek], grass_kg: Int, weather: [Week]) -> Bool {
  weeks.size == weather.size and every at, week in weeks {
    week.standing_kg == grass_kg - weeks[..at].sum(earlier => earlier.eaten_kg)
      and week.eaten_kg <= week.reachable_kg
      and 100 * week.reachable_kg <= week.standing_kg * weather[at].reachable_percent()
      and week.reachable_kg == even_part(week.standing_kg, weather[at], weeks.size - at)
  }
}

spec fn even_part(standing_kg: Int, week: Week, weeks_left: Int) -> Int {
  opaque
  standing_kg * week.reachable_percent() / 100 / max(weeks_left, 1)
}

// What a herd of `animals` grazes in a week, among `all_animals`: its share of what can be reached,
// or what it needs at that temperature, whichever is less.
pub spec fn ration_kg(animals: Int, all_animals: Int, reachable: Int, celsius: Int) -> Int {
  opaque

  claim if animals == 0 { result == 0 }

  min(share_of(reachable, animals, all_animals), appetite_kg(animals, celsius))
}

spec fn share_of(grass_kg: Int, animals: Int, all_animals: Int) -> Int {
  if all_animals == 0 { 0 } else { grass_kg * animals / all_animals }
}

pub spec fn alive(herd: Herd, week: Int) -> Int { alive_in(herd.first_animals, herd.weeks, week) }

// Whether each of the herds had its ration in this week.
pub spec fn are_fed(herds: [Herd], week: Int, reachable: Int, celsius: Int) -> Bool {
  opaque
  every herd in herds {
    grazed_in(herd.weeks, week)
      == ration_kg(alive(herd, week), herds.sum(each => alive(each, week)), reachable, celsius)
  }
}

spec fn is_continued(herd: Herd, earlier: Herd) -> Bool {
  herd.first_animals == earlier.first_animals
    and herd.weeks.size == earlier.weeks.size + 1
    and herd.weeks[..earlier.weeks.size] == earlier.weeks
}

// Every animal is offered the same, whether it's a guest or at home.
fn shares_kg(herds: [Herd], grass_kg: Size) -> List<Size> {
  claim result.size == herds.size and result.sum() <= grass_kg
  claim every at, herd in herds {
    result[at] == share_of(grass_kg, herd.animals, herds.sum(each => each.animals))
  }

  all_animals = herds.sum(herd => herd.animals)
  if all_animals == 0 { return List.filled(herds.size, 0) }
  var shares = List<Size>()
  for at, herd in herds {
    invariant shares.sum() * all_animals <= grass_kg * herds[..at].sum(each => each.animals)

    shares.push(grass_kg * herd.animals / all_animals)
  }

  shares
}

// Adds week number `now`, counting from 0, to each herd's record. Returns what they ate.
fn graze_week(edit herds: List<Herd>, now: Size, grass_kg: Size, celsius: Int) -> Size {
  proved require every herd in herds { herd.weeks.size == now }
  claim result <= grass_kg and result == herds.sum(herd => grazed_in(herd.weeks, now))
  claim herds.size == (old herds).size
  claim every at, herd in herds { is_continued(herd, (old herds)[at]) }
  claim are_fed(herds, now, grass_kg, celsius)

  shares = shares_kg(herds, grass_kg)
  spec before = herds
  var eaten_kg = 0
  for at in 0..herds.size {
    invariant 0 <= eaten_kg <= shares[..at].sum()
    invariant herds.size == before.size
    invariant every i in at..herds.size { herds[i] == before[i] }
    invariant every i in 0..at {
      is_continued(herds[i], before[i])
        and grazed_in(herds[i].weeks, now)
          == min(shares[i], appetite_kg(before[i].animals, celsius))
    }

    herds[at].live_week(shares[at], celsius)
    eaten_kg += herds[at].weeks[now].grazed_kg
  }

  prove every i in 0..herds.size { alive(herds[i], now) == before[i].animals }
  prove herds.sum(each => alive(each, now)) == before.sum(each => each.animals)
  eaten_kg
}

// Later weeks don't change what the records say of an earlier one.
proof fn week_is_kept(before: [Herd], herds: [Herd], week: Int, reachable: Int, celsius: Int) {
  require herds.size == before.size
  require every at, herd in herds {
    is_continued(herd, before[at]) and 0 <= week < before[at].weeks.size
  }

  claim herds.sum(herd => grazed_in(herd.weeks, week))
    == before.sum(herd => grazed_in(herd.weeks, week))
  claim if are_fed(before, week, reachable, celsius) { are_fed(herds, week, reachable, celsius) }

  prove herds.sum(each => alive(each, week)) == before.sum(each => alive(each, week))
}

// Whether each herd had its ration in every week of this weather, and what the pasture lost is what
// the herds' own records say they ate.
pub spec fn is_grazing_in(grazing: Grazing, weather: [Week]) -> Bool {
  grazing.weeks.size == weather.size
    and every herd in grazing.herds { herd.weeks.size == weather.size }
    and every at, week in grazing.weeks {
      are_fed(grazing.herds, at, week.reachable_kg, weather[at].celsius)
        and grazing.herds.sum(herd => grazed_in(herd.weeks, at)) == week.eaten_kg
    }
}

// Takes the herds through the winter, on a pasture that begins with `grass_kg`.
pub fn graze(take herds: List<Herd>, grass_kg: Size, weather: [Week]) -> Grazing {
  require every herd in herds { herd.weeks.is_empty() }
  claim result.herds.size == (old herds).size
  claim is_pasture_of(result.weeks, grass_kg, weather)
  claim is_grazing_in(result, weather)

  // No animal changes herds.
  claim every at, herd in result.herds { herd.first_animals == (old herds)[at].first_animals }

  var weeks = List<PastureWeek>(), standing_kg = grass_kg
  for at, week in weather {
    invariant weeks.size == at
    invariant every i, past in weeks {
      past.reachable_kg == even_part(past.standing_kg, weather[i], weather.size - i)
    }

    spec before = herds
    within_reach = reachable_kg(standing_kg, week, weather.size - at)
    eaten_kg = graze_week(edit herds, at, within_reach, week.celsius)
    prove every i, past in weeks {
      are_fed(herds, i, past.reachable_kg, weather[i].celsius)
        and herds.sum(herd => grazed_in(herd.weeks, i)) == past.eaten_kg
    } by {
      week_is_kept(before, herds, i, past.reachable_kg, weather[i].celsius)
    }

    weeks.push(PastureWeek { standing_kg, reachable_kg: within_reach, eaten_kg })
    standing_kg -= eaten_kg
  }

  Grazing { herds, weeks }
}
