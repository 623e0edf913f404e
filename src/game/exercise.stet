// One exercise, from its first September to its last spring.
import server/store
import ./calendar { Month, Turn }
import ./forecasts { Bulletin, Forecast }
import ./fund { Delivery, Fund }
import ./household { Amount, first_assets, Household, Preparations, prices_in }
import ./outcome { Outcome }
import ./refusal { Refusal }
import ./setup { Seed, Setup }
import ./weather { Percent, Season, Signs }
import ./winter { is_winter_on, Land, replay_without_aid, resolve, Winter }

part copies, foretelling, secrecy

// The seed gives away every winter, so nobody chooses it or is shown it. If you add a method,
// add a `Question` for it in secrecy.stet.
pub type Exercise {
  pub readonly setup: Setup,
  seed: Seed,
  pub readonly winters_played: Size = 0,
  pub readonly month: Month = :september,
  pub readonly bulletin: Bulletin = Bulletin(),
  pub readonly households: List<Household>,
  pub readonly fund: Fund = Fund(0),
}

pub Exercise is store.Row

// `unaided` has what each household's outcome would have been without these deliveries.
pub data AidReport { deliveries: List<Delivery>, unaided: List<Outcome> }

// All that's kept of a finished winter. It has `aid` if the exercise was set up with that.
pub data Report { number: Int, forecasts: List<Forecast>, winter: Winter, aid: AidReport? = none }

pub fn Exercise.new(take setup: Setup, seed: Seed) -> Exercise {
  // Households are numbered district by district.
  var households = List<Household>()
  for at, district in setup.districts {
    households.grow_by(district.households, Household(at + 1, first_assets))
  }

  Exercise { setup, seed, households, fund: Fund(setup.aid?.fund else 0) }
}

// Starts a new exercise that has this one's winters, and nothing else of it.
pub fn Exercise.with_same_winters(self, take setup: Setup) -> Exercise { Exercise(setup, @seed) }

// main.stet lists who may call this, `with_same_winters` and `signs`.
pub fn Exercise.secret_seed(self) -> Seed { @seed }

pub fn Exercise.household(self, number: Int) -> Household? {
  if 1 <= number <= @households.size { @households[number - 1] } else { none }
}

// The numbers of the households whose home is this district.
pub fn Exercise.residents(self, district: Int) -> List<Int> {
  List
    .filled_by(@households.size, at => at + 1)
    .filter(number => @households[number - 1].home == district)
}

// Returns none once the last winter has been played.
pub fn Exercise.turn(self) -> Turn? {
  if @winters_played < @setup.winters { Turn.of(@winters_played + 1, @month) } else { none }
}

// Each move names the turn that it's meant for. So one that arrives late isn't made at another
// month's prices, and a facilitator's double click doesn't skip a month.
fn Exercise.must_be_at(self, turn_number: Int) {
  turn = @turn() else fail Refusal.finished
  if turn.number != turn_number { fail Refusal.wrong_turn }
}

fn Exercise.must_have_district(self, district: Int) {
  if not (1 <= district <= @setup.districts.size) { fail Refusal.no_such_district }
}

fn Exercise.coming_seasons(self) -> List<Season> {
  weather.draw(@seed, @winters_played + 1, @setup.districts.size)
}

fn Exercise.coming_lands(self) -> List<Land> {
  claim result.size == @setup.districts.size
  claim every at, district in @setup.districts {
    result[at] == Land.of(district, @coming_seasons()[at].weather)
  }

  seasons = @coming_seasons()
  List.filled_by(seasons.size, at => Land.of(@setup.districts[at], seasons[at].weather))
}

// For each district, the signs of the coming winter that have appeared so far.
pub fn Exercise.signs(self) -> List<List<Signs>> {
  claim succeeds == (@winters_played < @setup.winters)
  claim if succeeds {
    result.size == @setup.districts.size
      and every at, signs in result { signs == @coming_seasons()[at].signs[..Int(@month) + 1] }
  }

  turn = @turn() else fail Refusal.finished
  @coming_seasons().map(season => copy season.signs[..Int(turn.month) + 1])
}

pub fn Exercise.forecast(
  edit self,
  turn: Int,
  forecaster: Int,
  district: Int,
  percent: Percent,
  warning: Bool,
) -> Forecast {
  @must_be_at(turn)
  @must_have_district(district)
  forecast = Forecast { forecaster, district, month: @month, percent, warning }
  @bulletin.issue(forecast)
  forecast
}

pub fn Exercise.buy_hay(edit self, turn: Int, number: Int, kg: Amount) {
  @must_be_at(turn)
  @households[number - 1].buy_hay(kg, prices_in(@month))
}

pub fn Exercise.sell_hay(edit self, turn: Int, number: Int, kg: Amount) {
  @must_be_at(turn)
  @households[number - 1].sell_hay(kg)
}

pub fn Exercise.sell_animals(edit self, turn: Int, number: Int, animals: Amount) {
  @must_be_at(turn)
  @households[number - 1].sell_animals(animals, prices_in(@month))
}

pub fn Exercise.ask_for_pasture(edit self, turn: Int, number: Int, district: Int) {
  @must_be_at(turn)
  @must_have_district(district)
  @households[number - 1].ask_for_pasture(district, prices_in(@month))
}

pub fn Exercise.withdraw_request(edit self, turn: Int, number: Int) {
  @must_be_at(turn)
  @households[number - 1].withdraw_request()
}

pub fn Exercise.answer_request(edit self, turn: Int, guest: Int, district: Int, is_granted: Bool) {
  @must_be_at(turn)
  if @household(guest) is none { fail Refusal.no_such_household }
  @households[guest - 1].hear_answer(district, is_granted)
}

// Ends the turn, and sends out any aid that's due. November's end then brings the winter, whose
// report this returns, and the next September.
pub fn Exercise.advance(edit self, turn: Int) -> Report? {
  claim if succeeds { (result is not none) == (old @month is :november) }
  claim if succeeds and result is some(report) {
    is_winter_on(report.winter, old @households, (old self).coming_lands())
  }

  @must_be_at(turn)
  @release_aid()
  if @month.next() is some(next) {
    @month = next
    return none
  }

  @play_winter()
}

fn Exercise.release_aid(edit self) {
  claim @households.size == (old @households).size
  claim every at, now in @households {
    was = (old @households)[at]
    now.home == was.home
      and now.opening == was.opening
      and now.preparations == was.preparations
      and now.thanks_to_aid == was.thanks_to_aid
  }

  aid = @setup.aid else return
  turn = Turn.of(@winters_played + 1, @month)
  @fund.release(edit @households, @bulletin, turn, aid.hay_kg, @setup.districts.size)
}

fn Exercise.aid_without_preparations(self) -> List<Size> {
  aid = @setup.aid else return List.filled(@households.size, 0)
  @fund.aid_without_preparations(@households, aid.hay_kg)
}

fn Exercise.play_winter(edit self) -> Report {
  claim @setup == old @setup and @seed == old @seed
  claim @winters_played == old @winters_played + 1 and @month is :september
  claim result.number == @winters_played
  claim result.forecasts == (old @bulletin).forecasts and @bulletin.forecasts.is_empty()
  claim is_winter_on(result.winter, old @households, (old self).coming_lands())
  claim @households.size == (old @households).size
  claim every at, household in @households {
    count = result.winter.outcomes[at].animals
    (old @households)[at].opening.animals + count.born
      == (old @households)[at].preparations.animals_sold + count.died + household.opening.animals
  }

  claim every at, outcome in result.winter.outcomes {
    (was, now) = ((old @households)[at], @households[at])
    outcome.animals.opening == was.opening.animals
      and outcome.preparations == was.preparations.settled()
      and now.home == was.home
      and now.opening == outcome.closing
      and now.preparations == Preparations {}
  }

  claim @fund.left == (old @fund).left and @fund.deliveries.is_empty()
  claim if result.aid is some(aid) {
    aid.deliveries == (old @fund).deliveries
  } else {
    @setup.aid is none
  }

  claim result.winter.outcomes.map(outcome => outcome.aid_kg)
    == (old @households).map(household => household.aid_kg)
  claim every household in @households { household.aid_kg == 0 }

  lands = @coming_lands()
  for edit household in @households { household.stop_waiting() }
  prove every at, household in @households {
    was = (old @households)[at]
    household.camp() == was.camp()
      and household.preparations == was.preparations.settled()
      and household.home == was.home
      and household.opening == was.opening
  }

  report = Report {
    number: @winters_played + 1,
    forecasts: @bulletin.forecasts,
    winter: resolve(@households, @aid_without_preparations(), lands),
    aid: @setup.aid.map(_ => AidReport {
      deliveries: @fund.deliveries,
      unaided: replay_without_aid(@households, lands),
    }),
  }

  for at, edit household in @households {
    household = Household(household.home, report.winter.outcomes[at].closing)
  }

  @winters_played += 1
  @month = :september
  @bulletin = Bulletin()
  @fund = Fund(@fund.left)
  report
}
