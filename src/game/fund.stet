// The fund that buys hay for the households in warned districts. Money is in tögrög.
import json { Json }
import server/store
import ./calendar { Month, Turn }
import ./forecasts { Bulletin }
import ./household { Household, prices_in }
import ./setup { AidKg }

// The aid that went out to one district as one turn ended.
pub data Delivery is Json {
  winter: Int,
  month: Month,
  district: Int,
  warned_by: List<Int>,
  households: Size,
  kg_each: Size,
  cost: Size,
}

// An exercise that was set up without aid has an empty fund. `deliveries` are this autumn's, and
// earlier ones are in their winters' reports, on disk.
pub type Fund { pub readonly left: Size, pub readonly deliveries: List<Delivery> = [] }
pub Fund is store.Row

pub fn Fund.new(left: Size) -> Fund { Fund { left } }

fn is_due(household: Household, bulletin: Bulletin) -> Bool {
  household.has_animals() and household.aid_kg == 0 and bulletin.is_warned(household.camp())
}

// Gives `hay_kg` to each household that's due aid as this turn ends, or else the most that the fund
// can give to them all.
pub fn Fund.release(
  edit self,
  edit households: List<Household>,
  bulletin: Bulletin,
  turn: Turn,
  hay_kg: AidKg,
  district_count: Size,
) {
  due_count = households.count(household => is_due(household, bulletin))
  if due_count == 0 { return }
  price = prices_in(turn.month).hay_kg
  kg_each = min(hay_kg, @left / (due_count * price))
  if kg_each == 0 { return }

  for district in 1..district_count + 1 {
    count =
      households.count(household => is_due(household, bulletin) and household.camp() == district)
    if count == 0 { continue }
    @deliveries.push(Delivery {
      winter: turn.winter,
      month: turn.month,
      district,
      warned_by: bulletin.warned_by(district),
      households: count,
      kg_each,
      cost: count * kg_each * price,
    })
  }

  @left -= due_count * kg_each * price
  for edit household in households {
    if is_due(household, bulletin) { household = household.with_aid(kg_each) }
  }
}
