// A household's animals, hay and money, and how it prepares in autumn. Money is in tögrög.
import json { Json }
import server/store
import ./calendar { Month }
import ./refusal { Refusal }

part thanks_to_aid

pub type Amount = Int where it >= 1

pub data Prices is Json { hay_kg: Amount, animal: Amount, trek: Amount, hay_sale_kg: Amount }

// What a kilogram of hay fetches, in every month.
const hay_sale_kg = 300

// Waiting for clearer signs has a cost: hay gets scarce, buyers pay less for thinner animals, and
// the trek to another district gets harder.
pub fn prices_in(month: Month) -> Prices {
  // Nobody makes money by buying hay and selling it again.
  claim result.hay_sale_kg == 300 < result.hay_kg

  match month {
    :september => Prices { hay_kg: 500, animal: 120_000, trek: 800_000, hay_sale_kg }
    :october => Prices { hay_kg: 625, animal: 100_000, trek: 1_100_000, hay_sale_kg }
    :november => Prices { hay_kg: 800, animal: 75_000, trek: 1_500_000, hay_sale_kg }
  }
}

pub data Assets is Json { animals: Size, hay_kg: Size, cash: Size }

pub const first_assets = Assets { animals: 200, hay_kg: 1_000, cash: 2_000_000 }

pub type RequestStatus = asked | granted | refused | unanswered

// A request to winter on another district's pasture. The cost of the trek is set aside when it's
// made, and comes back unless the household goes.
pub data PastureRequest is Json { district: Int, trek_cost: Size, status: RequestStatus }

pub data Preparations is Json {
  animals_sold: Size = 0,
  sale_income: Size = 0,
  hay_bought_kg: Size = 0,
  hay_cost: Size = 0,
  hay_sold_kg: Size = 0,
  hay_income: Size = 0,
  pasture_request: PastureRequest? = none,
}

fn Preparations.trek_cost(self) -> Size {
  if @pasture_request is some(request) and request.status is :asked | :granted {
    request.trek_cost
  } else {
    0
  }
}

// `opening` is what the household had at the start of September. Its preparations and this
// autumn's aid are kept apart from that, so that a replay can leave either out.
pub type Household {
  pub readonly home: Int,
  pub readonly opening: Assets,
  pub readonly preparations: Preparations = Preparations {},
  pub readonly aid_kg: Size = 0,
  pub readonly thanks_to_aid: ThanksToAid = ThanksToAid {},
}
  claim @preparations.hay_income == 300 * @preparations.hay_sold_kg
  // Nobody sells animals or hay, or spends money, that they don't have.
  claim @preparations.animals_sold <= @opening.animals
  claim @preparations.hay_sold_kg <= @opening.hay_kg + @preparations.hay_bought_kg + @aid_kg
  claim @preparations.hay_cost + @preparations.trek_cost()
    <= @opening.cash + @preparations.sale_income + @preparations.hay_income
  // Nor do they in the replay without aid.
  claim is_affordable_without_aid(@opening, @preparations, @thanks_to_aid)
  // That replay keeps every move, unless the household got aid and sold more hay than it began
  // with.
  claim @thanks_to_aid == ThanksToAid {}
    or (@aid_kg > 0 and @preparations.hay_sold_kg > @opening.hay_kg)

pub Household is store.Row

pub fn Household.new(home: Int, opening: Assets) -> Household { Household { home, opening } }

// The same household, with this much aid in all for this autumn.
pub fn Household.with_aid(self, aid_kg: Size) -> Household {
  require aid_kg >= @aid_kg

  Household { ..self, aid_kg }
}

pub fn Household.has_animals(self) -> Bool { @preparations.animals_sold < @opening.animals }

// What the household has now.
pub fn Household.assets(self) -> Assets {
  // The claims on trades rely on this. A trek is paid for unless it was refused or unanswered.
  spec done = @preparations
  spec set_aside = match done.pasture_request?.status {
    none | some(:refused | :unanswered) => 0
    else => done.pasture_request?.trek_cost else 0
  }

  claim result.animals + done.animals_sold == @opening.animals
  claim result.hay_kg + done.hay_sold_kg == @opening.hay_kg + done.hay_bought_kg + @aid_kg
  claim result.cash + done.hay_cost + set_aside
    == @opening.cash + done.sale_income + done.hay_income

  Assets {
    animals: @opening.animals - @preparations.animals_sold,
    hay_kg: @opening.hay_kg + @preparations.hay_bought_kg + @aid_kg - @preparations.hay_sold_kg,
    cash: @opening.cash
      + @preparations.sale_income
      + @preparations.hay_income
      - @preparations.hay_cost
      - @preparations.trek_cost(),
  }
}

// Whether the household has this much more than it had `earlier` in the same autumn.
spec fn Household.differs_by(
  self,
  earlier: Household,
  animals: Int,
  hay_kg: Int,
  cash: Int,
) -> Bool {
  (now, was) = (@preparations, earlier.preparations)
  @opening == earlier.opening
    and @aid_kg == earlier.aid_kg
    and now.pasture_request == was.pasture_request
    and was.animals_sold - now.animals_sold == animals
    and (now.hay_bought_kg - now.hay_sold_kg) - (was.hay_bought_kg - was.hay_sold_kg) == hay_kg
    and (now.sale_income + now.hay_income - now.hay_cost)
        - (was.sale_income + was.hay_income - was.hay_cost)
      == cash
}

pub fn Household.buy_hay(edit self, kg: Amount, prices: Prices) {
  claim succeeds == (kg * prices.hay_kg <= (old self).assets().cash)
  claim if fails { self == old self }
  claim if succeeds { replays_hay_purchase(old self, self, kg, prices) }
  claim if succeeds {
    @differs_by(old self, animals: 0, hay_kg: kg, cash: -kg * prices.hay_kg)
  }

  // This divides, since the cost of an absurd order would overflow.
  if kg > @assets().cash / prices.hay_kg { fail Refusal.too_little_cash }
  @thanks_to_aid.record_hay_purchase(@without_aid(), kg, prices)
  @preparations.hay_bought_kg += kg
  @preparations.hay_cost += kg * prices.hay_kg
}

pub fn Household.sell_hay(edit self, kg: Amount) {
  claim succeeds == (kg <= (old self).assets().hay_kg)
  claim if fails { self == old self }
  claim if succeeds { replays_hay_sale(old self, self, kg) }
  claim if succeeds {
    @differs_by(old self, animals: 0, hay_kg: -kg, cash: kg * 300)
  }

  if kg > @assets().hay_kg { fail Refusal.too_little_hay }
  @thanks_to_aid.record_hay_sale(@without_aid(), kg)
  @preparations.hay_sold_kg += kg
  @preparations.hay_income += kg * hay_sale_kg
}

pub fn Household.sell_animals(edit self, animals: Amount, prices: Prices) {
  claim succeeds == (animals <= (old self).assets().animals)
  claim if fails { self == old self }
  claim if succeeds {
    @differs_by(old self, animals: -animals, hay_kg: 0, cash: animals * prices.animal)
      and @thanks_to_aid == old @thanks_to_aid
  }

  if animals > @assets().animals { fail Refusal.too_few_animals }
  @preparations.animals_sold += animals
  @preparations.sale_income += animals * prices.animal
}

pub fn Household.ask_for_pasture(edit self, district: Int, prices: Prices) {
  claim if fails { self == old self }
  claim if succeeds { replays_request(old self, self, prices) }

  if district == @home { fail Refusal.home_district }
  if @preparations.pasture_request?.status is some(:asked | :granted) { fail Refusal.already_asked }
  if prices.trek > @assets().cash { fail Refusal.too_little_cash }
  @thanks_to_aid.record_request(@without_aid(), prices)
  @preparations.pasture_request = PastureRequest {
    district,
    trek_cost: prices.trek,
    status: :asked,
  }
}

// A granted trek is final, or it could be booked at September's price and called off in November.
pub fn Household.withdraw_request(edit self) {
  if @preparations.pasture_request is none { fail Refusal.no_request }
  if @has_been_let_in() { fail Refusal.already_granted }
  @thanks_to_aid.record_withdrawal()
  @preparations.pasture_request = none
}

// The first answer is final, so a household that has been let in can count on it.
pub fn Household.hear_answer(edit self, district: Int, is_granted: Bool) {
  request = @preparations.pasture_request else fail Refusal.no_request
  if request.district != district or request.status is not :asked { fail Refusal.no_request }
  status: RequestStatus = if is_granted { :granted } else { :refused }
  @preparations.pasture_request = PastureRequest { ..request, status }
}

// These preparations, with a request that's still waiting marked as unanswered.
pub spec fn Preparations.settled(self) -> Preparations {
  request = @pasture_request else return self
  if request.status is not :asked { return self }
  Preparations { ..self, pasture_request: PastureRequest { ..request, status: :unanswered } }
}

// Winter has come, so a household that's still waiting stays at home and keeps its money.
pub fn Household.stop_waiting(edit self) {
  claim @camp() == (old self).camp()
  claim @preparations == (old @preparations).settled()

  if edit @preparations.pasture_request is some(request) and request.status is :asked {
    request.status = :unanswered
  }
}

pub fn Household.has_been_let_in(self) -> Bool { @preparations.pasture_request?.status == :granted }

// The district whose pasture the household will winter on.
pub fn Household.camp(self) -> Int {
  // It's away from home only at the district that it asked, and only if the answer was yes.
  spec asked = @preparations.pasture_request
  claim if asked?.status == :granted { result == asked?.district } else { result == @home }

  if @preparations.pasture_request is some(request) and request.status is :granted {
    request.district
  } else {
    @home
  }
}
