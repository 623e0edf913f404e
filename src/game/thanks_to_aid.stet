// The bookkeeping for the replay without aid: what a household could do only thanks to its aid.
part of household

// The part of a household's preparations that it couldn't have made without this autumn's aid: hay
// that it wouldn't have had to sell, and what it then couldn't have paid for. Each move adds its
// own part, since that depends on the order of the moves.
pub data ThanksToAid {
  hay_sold_kg: Size = 0,
  hay_bought_kg: Size = 0,
  hay_cost: Size = 0,
  request: RequestWithoutAid = :same,
}

// Without aid, a household has the same request for pasture, unless only aid paid for it. Then it
// has what it had before, which is a refused request or none.
pub type RequestWithoutAid = same | earlier(PastureRequest?)

pub ThanksToAid is store.Row {
  version = 2

  fn upgrade(take old: ThanksToAidV1) -> ThanksToAid {
    ThanksToAid {
      hay_sold_kg: old.hay_sold_kg,
      hay_bought_kg: old.hay_bought_kg,
      hay_cost: old.hay_cost,
      request: if old.has_request { :earlier(old.earlier_request) } else { :same },
    }
  }
}

// Older builds saved this.
data ThanksToAidV1 {
  hay_sold_kg: Size = 0,
  hay_bought_kg: Size = 0,
  hay_cost: Size = 0,
  has_request: Bool = false,
  earlier_request: PastureRequest? = none,
}

pub ThanksToAidV1 is store.Row

// Each of these records a move that's about to be made. `unaided` is the household without its aid.
fn ThanksToAid.record_hay_purchase(edit self, unaided: Household, kg: Amount, prices: Prices) {
  extra_kg = max(kg - unaided.assets().cash / prices.hay_kg, 0)
  @hay_bought_kg += extra_kg
  @hay_cost += extra_kg * prices.hay_kg
}

fn ThanksToAid.record_hay_sale(edit self, unaided: Household, kg: Amount) {
  @hay_sold_kg += max(kg - unaided.assets().hay_kg, 0)
}

fn ThanksToAid.record_request(edit self, unaided: Household, prices: Prices) {
  needs_aid = prices.trek > unaided.assets().cash
  @request = if needs_aid { :earlier(unaided.preparations.pasture_request) } else { :same }
}

fn ThanksToAid.record_withdrawal(edit self) { @request = :same }

// The household as it would be if it had got no aid this autumn, and had made each of its moves as
// far as it then could.
pub fn Household.without_aid(self) -> Household {
  claim result.home == @home and result.opening == @opening and result.aid_kg == 0
  claim result.preparations.animals_sold == @preparations.animals_sold
    and result.preparations.sale_income == @preparations.sale_income
  claim if @aid_kg == 0 or @preparations.hay_sold_kg <= @opening.hay_kg {
    result.preparations == @preparations
  }

  hay_sold_kg = @preparations.hay_sold_kg - @thanks_to_aid.hay_sold_kg
  preparations = Preparations {
    ..@preparations,
    hay_bought_kg: @preparations.hay_bought_kg - @thanks_to_aid.hay_bought_kg,
    hay_cost: @preparations.hay_cost - @thanks_to_aid.hay_cost,
    hay_sold_kg,
    hay_income: hay_sold_kg * hay_sale_kg,
    pasture_request: match @thanks_to_aid.request {
      :same => @preparations.pasture_request
      :earlier(request) => request
    },
  }

  Household { home: @home, opening: @opening, preparations, thanks_to_aid: ThanksToAid {} }
}

// The rest of this file has the terms for the claims on Household and on its moves.
spec fn is_affordable_without_aid(opening: Assets, done: Preparations, extra: ThanksToAid) -> Bool {
  opaque
  bought_kg = done.hay_bought_kg - extra.hay_bought_kg
  sold_kg = done.hay_sold_kg - extra.hay_sold_kg
  hay_cost = done.hay_cost - extra.hay_cost
  trek_cost = if extra.request is :same { done.trek_cost() } else { 0 }
  bought_kg >= 0
    and hay_cost >= 0
    and 0 <= sold_kg <= opening.hay_kg + bought_kg
    and hay_cost + trek_cost <= opening.cash + done.sale_income + 300 * sold_kg
    and not (extra.request is :earlier(some(earlier)) and earlier.status is :asked | :granted)
}

// Whether, without aid, the household bought as much of this hay as it could pay for.
spec fn replays_hay_purchase(was: Household, now: Household, kg: Amount, prices: Prices) -> Bool {
  unaided = was.without_aid()
  bought_kg = min(kg, unaided.assets().cash / prices.hay_kg)
  cost = bought_kg * prices.hay_kg
  now.without_aid().differs_by(unaided, animals: 0, hay_kg: bought_kg, cash: -cost)
}

// Whether, without aid, it sold as much of this hay as it had.
spec fn replays_hay_sale(was: Household, now: Household, kg: Amount) -> Bool {
  unaided = was.without_aid()
  sold_kg = min(kg, unaided.assets().hay_kg)
  now.without_aid().differs_by(unaided, animals: 0, hay_kg: -sold_kg, cash: sold_kg * 300)
}

// Whether, without aid, it made the same request if it could pay, and otherwise changed nothing.
spec fn replays_request(was: Household, now: Household, prices: Prices) -> Bool {
  unaided = was.without_aid()
  if prices.trek > unaided.assets().cash { return now.without_aid() == unaided }
  now.without_aid().preparations
    == Preparations { ..unaided.preparations, pasture_request: now.preparations.pasture_request }
}
