// One herd's winter: what it eats, how its condition holds up, and how many die.
import ./weather { Percent }

// Below this condition, animals start to die.
const starving_condition = 40

// `animals` and `condition` are as the week ends. `condition` means nothing in a week that began
// with no animals, so this isn't Json, and results.stet decides what's shown.
pub data HerdWeek {
  grazed_kg: Size,
  hay_fed_kg: Size,
  condition: Percent,
  died: Size,
  animals: Size,
}

pub type Herd {
  pub readonly first_animals: Size,
  pub readonly animals: Size,
  pub readonly hay_kg: Size,
  pub readonly condition: Percent,
  pub readonly weeks: List<HerdWeek> = [],
}
  // Every animal that began the winter is alive, or died in one of its weeks.
  claim @animals + @weeks.sum(week => week.died) == @first_animals
  // Each week's count is the one before it, less that week's deaths.
  claim @animals == alive_in(@first_animals, @weeks, @weeks.size)
  claim every at, week in @weeks {
    week.animals == alive_in(@first_animals, @weeks, at) - week.died
      and week.animals <= @first_animals
  }

// The animals that are alive as week number `at` begins, counting from 0.
pub spec fn alive_in(first_animals: Int, weeks: [HerdWeek], at: Int) -> Int {
  weeks.get(at - 1)?.animals else first_animals
}

pub spec fn grazed_in(weeks: [HerdWeek], at: Int) -> Int { weeks.get(at)?.grazed_kg else 0 }

pub fn Herd.new(animals: Size, hay_kg: Size, condition: Percent) -> Herd {
  Herd { first_animals: animals, animals, hay_kg, condition }
}

// An animal needs 10 kg a week, and another for every 4 degrees below -20.
pub fn need_kg(celsius: Int) -> Size { 10 + max(-20 - celsius, 0) / 4 }

pub spec fn appetite_kg(animals: Int, celsius: Int) -> Int {
  animals * if celsius < -20 { 10 + (-20 - celsius) / 4 } else { 10 }
}

// A full ration gains a point a week, and none at all loses 13.
fn next_condition(condition: Percent, fed_kg: Size, needed_kg: Size) -> Percent {
  claim (result < condition) == (fed_kg < needed_kg and condition > 0)

  if fed_kg >= needed_kg { return min(condition + 1, 100) }
  hunger_percent = (100 * (needed_kg - fed_kg)).ceil_div(needed_kg)
  max(condition - hunger_percent.ceil_div(8), 0)
}

// The weekly toll rises to a tenth of the herd. It's rounded up, or a small herd could never die.
fn deaths(animals: Size, condition: Percent) -> Size {
  claim result <= animals
  claim (result > 0) == (animals > 0 and condition < starving_condition)

  (animals * max(starving_condition - condition, 0)).ceil_div(10 * starving_condition)
}

// The herd grazes as much of `offered_kg` as it needs, and hay makes up the rest while it lasts.
pub fn Herd.live_week(edit self, offered_kg: Size, celsius: Int) {
  claim @first_animals == old @first_animals
  claim @weeks.size == (old @weeks).size + 1 and @weeks[..@weeks.size - 1] == old @weeks
  claim @weeks[@weeks.size - 1].grazed_kg == min(offered_kg, appetite_kg(old @animals, celsius))
  claim @hay_kg + @weeks[@weeks.size - 1].hay_fed_kg == old @hay_kg

  needed_kg = @animals * need_kg(celsius)
  grazed_kg = min(offered_kg, needed_kg)
  hay_fed_kg = min(needed_kg - grazed_kg, @hay_kg)
  condition = next_condition(@condition, grazed_kg + hay_fed_kg, needed_kg)
  died = deaths(@animals, condition)

  @hay_kg -= hay_fed_kg
  @condition = condition
  @animals -= died
  @weeks.push(HerdWeek { grazed_kg, hay_fed_kg, condition, died, animals: @animals })
}
