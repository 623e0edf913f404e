// The fund that buys hay for the households in warned districts. Money is in tögrög.
import json { Json }
import server/store
import ./calendar { Month, Turn }
import ./forecasts { Bulletin }
import ./household { Amount, Household, Preparations, prices_in }
import ./setup { AidKg }

part aid_without_preparations, twin_autumns

// The aid that went out to one district as one turn ended.
pub data Delivery is Json {
  winter: Int,
  month: Month,
  district: Int,
  warned_by: List<Int>,
  households: Size,
  kg_each: Size,
  cost: Size,
}

// An exercise that was set up without aid has an empty fund. `deliveries` are this autumn's, and
// earlier ones are in their winters' reports, on disk. `standings` has every household's, for each
// of this autumn's turns that has ended.
pub type Fund {
  pub readonly left: Size,
  pub readonly deliveries: List<Delivery> = [],
  standings: List<List<Standing>> = [],
}

pub Fund is store.Row

pub fn Fund.new(left: Size) -> Fund { Fund { left } }

// Whether the household is due aid, if it has had none this autumn.
fn qualifies_for_aid(household: Household, bulletin: Bulletin) -> Bool {
  household.has_animals() and bulletin.is_warned(household.camp())
}

fn is_due(household: Household, bulletin: Bulletin) -> Bool {
  claim result
    == (household.opening.animals > household.preparations.animals_sold
      and household.aid_kg == 0
      and any forecast in bulletin.forecasts {
        forecast.warning and forecast.district == household.camp()
      })

  household.aid_kg == 0 and qualifies_for_aid(household, bulletin)
}

fn due_in(households: [Household], bulletin: Bulletin, district: Int) -> Size {
  households.count(household => is_due(household, bulletin) and household.camp() == district)
}

spec fn due_before(households: [Household], bulletin: Bulletin, district: Int) -> Int {
  households.count(household => is_due(household, bulletin) and household.camp() < district)
}

// `hay_kg`, or else the most whole kilograms that `left` buys for each of the households.
fn share_kg(hay_kg: AidKg, left: Size, households: Amount, price: Amount) -> Size {
  claim result <= hay_kg and households * result * price <= left
  claim result == hay_kg or households * (result + 1) * price > left

  min(hay_kg, left / (households * price))
}

// A delivery for each district in which households are due aid.
fn deliveries_to(
  households: [Household],
  bulletin: Bulletin,
  turn: Turn,
  kg_each: Size,
  district_count: Size,
) -> List<Delivery> {
  require every household in households { 1 <= household.camp() <= district_count }
  spec price = prices_in(turn.month).hay_kg
  claim result.sum(delivery => delivery.cost)
    == households.count(household => is_due(household, bulletin)) * kg_each * price
  claim every delivery in result {
    delivery.households == due_in(households, bulletin, delivery.district) > 0
      and delivery.kg_each == kg_each
      and delivery.cost == delivery.households * kg_each * price
  }

  var deliveries = List<Delivery>()
  for district in 1..district_count + 1 {
    invariant deliveries.sum(delivery => delivery.cost)
      == due_before(households, bulletin, district) * kg_each * price

    count = due_in(households, bulletin, district)
    prove due_before(households, bulletin, district + 1)
      == due_before(households, bulletin, district) + count
    if count == 0 { continue }
    deliveries.push(Delivery {
      winter: turn.winter,
      month: turn.month,
      district,
      warned_by: bulletin.warned_by(district),
      households: count,
      kg_each,
      cost: count * kg_each * prices_in(turn.month).hay_kg,
    })
  }

  deliveries
}

fn hand_out(edit households: List<Household>, bulletin: Bulletin, kg_each: Size) {
  claim households.size == (old households).size
  claim every at, was in old households {
    households[at] == if is_due(was, bulletin) { was.with_aid(kg_each) } else { was }
  }

  claim households.sum(household => household.aid_kg)
    == (old households).sum(household => household.aid_kg)
      + kg_each * (old households).count(household => is_due(household, bulletin))

  for edit household in households {
    if is_due(household, bulletin) { household = household.with_aid(kg_each) }
  }

  proof aid_adds_up(old households, households, bulletin, kg_each)
}

proof fn aid_adds_up(before: [Household], after: [Household], bulletin: Bulletin, kg_each: Size) {
  require after.size == before.size
  require every at, was in before {
    after[at].aid_kg == was.aid_kg + if is_due(was, bulletin) { kg_each } else { 0 }
  }

  claim after.sum(household => household.aid_kg)
    == before.sum(household => household.aid_kg)
      + kg_each * before.count(household => is_due(household, bulletin))

  if not before.is_empty() {
    aid_adds_up(before[..before.size - 1], after[..after.size - 1], bulletin, kg_each)
  }
}

// Gives the same share to each household that's due aid as this turn ends.
pub fn Fund.release(
  edit self,
  edit households: List<Household>,
  bulletin: Bulletin,
  turn: Turn,
  hay_kg: AidKg,
  district_count: Size,
) {
  spec month_price = prices_in(turn.month).hay_kg
  spec qualified = (old households).map(household => qualifies_for_aid(household, bulletin))
  spec all_due = (old households).count(household => is_due(household, bulletin))
  claim households.size == (old households).size
  claim every at, was in old households {
    households[at]
      == if is_due(was, bulletin) {
        was.with_aid(share_kg(hay_kg, old @left, all_due, month_price))
      } else {
        was
      }
  }

  // What leaves the fund is the price of the hay that households gain, and is what's recorded.
  claim old @left - @left
    == month_price * (
      households.sum(household => household.aid_kg)
        - (old households).sum(household => household.aid_kg)
    )
  claim old @left - @left
    == @deliveries.sum(delivery => delivery.cost) - (old @deliveries).sum(delivery => delivery.cost)
  claim (old @deliveries).size <= @deliveries.size
    and @deliveries[..(old @deliveries).size] == old @deliveries

  // A replay of this turn, from the standings that are kept, shares the aid out in the same way.
  claim @standings == old @standings + [standings_of(old households, bulletin)]
  claim if Ledger.of(old self, old households)
      .after_turn(turn.month, qualified, hay_kg) returns replayed {
    replayed == Ledger.of(self, households)
  }

  @standings.push(standings_of(households, bulletin))
  due_count = households.count(household => is_due(household, bulletin))
  if due_count == 0 { return }
  price = prices_in(turn.month).hay_kg
  kg_each = share_kg(hay_kg, @left, due_count, price)
  if kg_each == 0 { return }

  @deliveries.append(deliveries_to(households, bulletin, turn, kg_each, district_count))
  @left -= due_count * kg_each * price
  hand_out(edit households, bulletin, kg_each)
}
