// How a year ends for one household, from September to the next September.
import json { Json }
import ./herd { alive_in, Herd, HerdWeek }
import ./household { Assets, Household, Preparations }

// What an animal earns in a year from wool, cashmere and milk, after the household's living costs.
const yearly_income = 5_000

// What it would cost to replace an animal or a kilogram of hay.
const animal_worth = 150_000
const hay_kg_worth = 400

pub data Headcount is Json { opening: Size, sold: Size, died: Size, born: Size, closing: Size }

// `camp` is the district that the household wintered in, and `closing` is what it starts the next
// September with.
pub data Outcome {
  camp: Int,
  preparations: Preparations,
  aid_kg: Size = 0,
  weeks: List<HerdWeek>,
  animals: Headcount,
  closing: Assets,
}

// One number by which two outcomes can be compared.
pub fn Outcome.worth(self) -> Int {
  @closing.cash + @closing.animals * animal_worth + @closing.hay_kg * hay_kg_worth
}

// The herd as winter begins. A trek leaves it thinner.
pub fn herd_of(household: Household) -> Herd {
  claim result.weeks.is_empty()
  claim result.first_animals == household.opening.animals - household.preparations.animals_sold

  // Hay that was sold isn't fed too.
  claim result.hay_kg + household.preparations.hay_sold_kg
    == household.opening.hay_kg + household.preparations.hay_bought_kg + household.aid_kg

  assets = household.assets()
  Herd(assets.animals, assets.hay_kg, if household.camp() == household.home { 80 } else { 70 })
}

// The young that are raised, less those eaten at home: up to 14 for each 100 survivors.
fn births(herd: Herd) -> Size { herd.animals * max(herd.condition - 30, 0) / 500 }

pub spec fn Outcome.alive(self, week: Int) -> Int {
  alive_in(@animals.opening - @animals.sold, @weeks, week)
}

pub spec fn accounts_for_every_animal(outcome: Outcome, household: Household) -> Bool {
  count = outcome.animals
  count.opening == household.opening.animals
    and count.sold == household.preparations.animals_sold
    and count.died == outcome.weeks.sum(week => week.died)
    and count.closing == outcome.closing.animals
    and count.opening + count.born == count.sold + count.died + count.closing
    and every at, week in outcome.weeks { week.animals == outcome.alive(at) - week.died }
}

// `herd` is the household's herd at the end of winter. Half of any hay that's left spoils.
pub fn after_summer(household: Household, herd: Herd) -> Outcome {
  proved require herd.first_animals
    == household.opening.animals - household.preparations.animals_sold
  claim accounts_for_every_animal(result, household)
  claim result.camp == household.camp() and result.weeks == herd.weeks
  claim result.preparations == household.preparations and result.aid_kg == household.aid_kg

  born = births(herd)
  closing = Assets {
    animals: herd.animals + born,
    hay_kg: herd.hay_kg / 2,
    cash: household.assets().cash + herd.animals * yearly_income,
  }

  animals = Headcount {
    opening: household.opening.animals,
    sold: household.preparations.animals_sold,
    died: herd.weeks.sum(week => week.died),
    born,
    closing: closing.animals,
  }

  Outcome {
    camp: household.camp(),
    preparations: household.preparations,
    aid_kg: household.aid_kg,
    weeks: herd.weeks,
    animals,
    closing,
  }
}
