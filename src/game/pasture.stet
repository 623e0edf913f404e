// How the herds on one pasture share its grass through a winter.
import json { Json }
import ./herd { Herd }
import ./weather { Week }

// `standing_kg` is the grass that's left as the week begins.
pub data PastureWeek is Json { standing_kg: Size, reachable_kg: Size, eaten_kg: Size }

pub data Grazing { herds: List<Herd>, weeks: List<PastureWeek> }

// Herders move camp so as to make the grass last, and graze an even part of what's left each week.
// The snow decides how much of that part the animals can reach.
fn reachable_kg(standing_kg: Size, week: Week, weeks_left: Int) -> Size {
  require weeks_left >= 1
  claim 100 * result <= standing_kg * week.reachable_percent()

  standing_kg * week.reachable_percent() / 100 / weeks_left
}

spec fn grazed_in(herd: Herd, week: Int) -> Int { herd.weeks.get(week)?.grazed_kg else 0 }

spec fn is_continued(herd: Herd, earlier: Herd) -> Bool {
  herd.first_animals == earlier.first_animals and herd.weeks.size == earlier.weeks.size + 1
}

// Every animal is offered the same, whether it's a guest or at home.
fn shares_kg(herds: [Herd], grass_kg: Size) -> List<Size> {
  claim result.size == herds.size and result.sum() <= grass_kg

  all_animals = herds.sum(herd => herd.animals)
  if all_animals == 0 { return List.filled(herds.size, 0) }
  var shares = List<Size>()
  for at, herd in herds {
    invariant shares.sum() * all_animals <= grass_kg * herds[..at].sum(each => each.animals)

    shares.push(grass_kg * herd.animals / all_animals)
  }

  shares
}

// Adds week number `now`, counting from 0, to each herd's record. Returns what they ate.
fn graze_week(edit herds: List<Herd>, now: Size, grass_kg: Size, celsius: Int) -> Size {
  proved require every herd in herds { herd.weeks.size == now }
  claim result <= grass_kg and result == herds.sum(herd => grazed_in(herd, now))
  claim herds.size == (old herds).size
  claim every at, herd in herds { is_continued(herd, (old herds)[at]) }
  claim every earlier in 0..now {
    herds.sum(herd => grazed_in(herd, earlier)) == (old herds).sum(herd => grazed_in(herd, earlier))
  }

  shares = shares_kg(herds, grass_kg)
  var eaten_kg = 0
  for at in 0..herds.size {
    invariant 0 <= eaten_kg <= shares[..at].sum()

    herds[at].live_week(shares[at], celsius)
    eaten_kg += herds[at].weeks[now].grazed_kg
  }

  eaten_kg
}

// Takes the herds through the winter, on a pasture that begins with `grass_kg`.
pub fn graze(take herds: List<Herd>, grass_kg: Size, weather: [Week]) -> Grazing {
  require every herd in herds { herd.weeks.is_empty() }
  claim result.weeks.size == weather.size and result.herds.size == (old herds).size

  // In each week, what the herds' own records say they ate is no more than the snow left reachable.
  claim every at, week in result.weeks {
    result.herds.sum(herd => grazed_in(herd, at)) == week.eaten_kg
      and week.eaten_kg <= week.reachable_kg
      and 100 * week.reachable_kg <= week.standing_kg * weather[at].reachable_percent()
  }

  // No grass is eaten twice.
  claim every at, week in result.weeks {
    week.standing_kg == grass_kg - result.weeks[..at].sum(earlier => earlier.eaten_kg)
  }

  // No animal changes herds.
  claim every at, herd in result.herds { herd.first_animals == (old herds)[at].first_animals }

  var weeks = List<PastureWeek>(), standing_kg = grass_kg
  for at, week in weather {
    within_reach = reachable_kg(standing_kg, week, weather.size - at)
    eaten_kg = graze_week(edit herds, at, within_reach, week.celsius)
    weeks.push(PastureWeek { standing_kg, reachable_kg: within_reach, eaten_kg })
    standing_kg -= eaten_kg
  }

  Grazing { herds, weeks }
}
