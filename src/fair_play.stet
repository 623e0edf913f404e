// How one write may change an exercise. `State.rules` applies these to every write, given the
// exercise as it `was` and as it is `now`. They don't call the moves in game/, so that a slip in a
// move isn't repeated here.
import ./game/exercise { Exercise, Report }
import ./game/fund { Delivery }
import ./game/household { Household, PastureRequest, Preparations, Prices, prices_in }
import ./state { Seat }

fn turns_ended(exercise: Exercise) -> Int { 3 * exercise.winters_played + Int(exercise.month) }

pub fn keeps_its_setup(was: Exercise, now: Exercise) -> Bool {
  now.setup == was.setup and now.secret_seed() == was.secret_seed()
}

pub fn ends_turns_in_order(was: Exercise, now: Exercise, seat: Seat?) -> Bool {
  turns_ended(now) == turns_ended(was)
    or (seat == :facilitator
      and turns_ended(now) == turns_ended(was) + 1
      and was.winters_played < was.setup.winters)
}

// Within an autumn, the forecasts stay as they are, and any new one is the writer's own, for this
// month, and the first for its district.
pub fn only_adds_own_forecasts(was: Exercise, now: Exercise, seat: Seat?) -> Bool {
  if now.winters_played != was.winters_played { return true }
  (issued, all) = (was.bulletin.forecasts, now.bulletin.forecasts)
  issued.size <= all.size and all[..issued.size] == issued and every at in issued.size..all.size {
    new = all[at]
    seat == :forecaster(new.forecaster) and new.month == was.month and all[..at].all(other => {
      other.forecaster != new.forecaster
        or other.district != new.district
        or other.month != new.month
    })
  }
}

// Within an autumn, a household's preparations are changed only by its own herder's moves, or by an
// answer to its request. What it began the autumn with never changes.
pub fn only_moves_own_household(was: Exercise, now: Exercise, seat: Seat?) -> Bool {
  if now.winters_played != was.winters_played { return true }
  now.households.size == was.households.size and every at, earlier in was.households {
    later = now.households[at]
    later.home == earlier.home
      and later.opening == earlier.opening
      and (later.thanks_to_aid == earlier.thanks_to_aid or seat == :herder(at + 1))
      and (later.preparations == earlier.preparations
        or (seat == :herder(at + 1)
          and are_own_moves(earlier, later.preparations, prices_in(was.month)))
        or is_answer(was, earlier.preparations, later.preparations, seat))
  }
}

// Trades are final, and at this month's prices. A herder may ask or withdraw, but not answer.
fn are_own_moves(household: Household, now: Preparations, prices: Prices) -> Bool {
  was = household.preparations
  sold = i128(now.animals_sold - was.animals_sold)
  bought_kg = i128(now.hay_bought_kg - was.hay_bought_kg)
  sold_kg = i128(now.hay_sold_kg - was.hay_sold_kg)
  is_fair_trade = sold >= 0
    and now.sale_income - was.sale_income == sold * prices.animal
    and bought_kg >= 0
    and now.hay_cost - was.hay_cost == bought_kg * prices.hay_kg
    and sold_kg >= 0
    and now.hay_income - was.hay_income == sold_kg * prices.hay_sale_kg
  request = now.pasture_request else return is_fair_trade
  is_fair_trade
    and (was.pasture_request == request
      or (request.status is :asked
        and request.trek_cost == prices.trek
        and request.district != household.home))
}

// Whether all that changed is that a waiting request was answered, by a host or the facilitator. A
// host lives in the district, and hasn't been let into another.
fn is_answer(exercise: Exercise, was: Preparations, now: Preparations, seat: Seat?) -> Bool {
  asked = was.pasture_request else return false
  status = now.pasture_request?.status else return false
  is_host = seat is some(:herder(number))
    and 1 <= number <= exercise.households.size
    and exercise.households[number - 1].home == asked.district
    and exercise.households[number - 1].preparations.pasture_request?.status != :granted
  (is_host or seat == :facilitator)
    and asked.status is :asked
    and status is :granted | :refused
    and now == Preparations { ..was, pasture_request: PastureRequest { ..asked, status } }
}

// Whoever writes, a household that has been let in keeps that trek, at its cost, until the winter.
pub fn keeps_granted_treks(was: Exercise, now: Exercise) -> Bool {
  if now.winters_played != was.winters_played { return true }
  now.households.size == was.households.size and every at, earlier in was.households {
    request = earlier.preparations.pasture_request
    request?.status != :granted or now.households[at].preparations.pasture_request == request
  }
}

// When a winter is played, its report has the forecasts and preparations as they stood, and each
// household starts the next autumn with just what the report leaves it.
pub fn report_joins_the_autumns(was: Exercise, now: Exercise, report: Report) -> Bool {
  outcomes = report.winter.outcomes
  report.number == now.winters_played
    and report.forecasts == was.bulletin.forecasts
    and now.bulletin.forecasts.is_empty()
    and outcomes.size == was.households.size
    and outcomes.size == now.households.size
    and every at, outcome in outcomes {
      (earlier, later) = (was.households[at], now.households[at])
      outcome.animals.opening == earlier.opening.animals
        and outcome.preparations == when_winter_comes(earlier.preparations)
        and later.home == earlier.home
        and later.opening == outcome.closing
        and later.preparations == Preparations {}
    }
}

fn when_winter_comes(done: Preparations) -> Preparations {
  request = done.pasture_request else return done
  if request.status is not :asked { return done }
  Preparations { ..done, pasture_request: PastureRequest { ..request, status: :unanswered } }
}

// Within an autumn, the fund and the households' aid change only as a turn ends, and fairly.
pub fn gives_aid_fairly(was: Exercise, now: Exercise) -> Bool {
  if now.winters_played != was.winters_played { return true }
  aid_kg = now.households.map(household => household.aid_kg)
  if now.month == was.month {
    return now.fund == was.fund and aid_kg == was.households.map(household => household.aid_kg)
  }

  is_shared_equally(was, aid_kg) and is_paid_for(was, aid_kg, now.fund.left, now.fund.deliveries)
}

fn aid_in(report: Report) -> List<Size> { report.winter.outcomes.map(outcome => outcome.aid_kg) }

// November's aid is shared as fairly, and is in the winter's report. The next autumn starts with
// none.
pub fn reports_equal_aid(was: Exercise, now: Exercise, report: Report) -> Bool {
  is_shared_equally(was, aid_in(report)) and now.households.all(household => household.aid_kg == 0)
}

// The autumn's deliveries move to the report, and the fund keeps what they left.
pub fn reports_spending(was: Exercise, now: Exercise, report: Report) -> Bool {
  is_paid_for(was, aid_in(report), now.fund.left, report.aid?.deliveries else was.fund.deliveries)
    and now.fund.deliveries.is_empty()
}

fn was_due(exercise: Exercise, household: Household) -> Bool {
  household.aid_kg == 0
    and household.preparations.animals_sold < household.opening.animals
    and exercise.bulletin.forecasts.any(
      forecast => forecast.warning and forecast.district == household.camp()
    )
}

// `aid_kg` has each household's aid for this autumn, once the turn has ended. Only those that were
// due have gained any, and they all have the same.
fn is_shared_equally(was: Exercise, aid_kg: [Size]) -> Bool {
  aid_kg.size == was.households.size and every at, household in was.households {
    aid_kg[at] == household.aid_kg
      or (was_due(was, household)
        and every i, other in was.households { aid_kg[i] == aid_kg[at] or not was_due(was, other) })
  }
}

// The fund has lost just this month's price of the hay that was gained, and its deliveries say so.
fn is_paid_for(was: Exercise, aid_kg: [Size], left: Size, deliveries: [Delivery]) -> Bool {
  (spent, earlier) = (was.fund.left - left, was.fund.deliveries)
  gained_kg = aid_kg.sum() - was.households.sum(household => household.aid_kg)
  spent == gained_kg * prices_in(was.month).hay_kg
    and earlier.size <= deliveries.size
    and deliveries[..earlier.size] == earlier
    and spent == deliveries.sum(delivery => delivery.cost) - earlier.sum(delivery => delivery.cost)
}
