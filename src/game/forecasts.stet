// The forecasts that are issued for one winter.
import json { Json }
import server/store
import ./calendar { Month }
import ./refusal { Refusal }
import ./weather { Percent }

// `percent` is the probability of a dzud, and is what's scored. `warning` tells herders to act, so
// that a forecaster needn't inflate the number to be heard.
pub data Forecast is Json {
  forecaster: Int,
  district: Int,
  month: Month,
  percent: Percent,
  warning: Bool,
}

fn Forecast.has_same_slot(self, other: Forecast) -> Bool {
  @forecaster == other.forecaster and @district == other.district and @month == other.month
}

pub type Bulletin { pub readonly forecasts: List<Forecast> = [] }
pub Bulletin is store.Row

pub fn Bulletin.new() -> Bulletin { Bulletin {} }

// A forecast is final. If it could be replaced, a forecaster could alarm the herders with one
// number and be scored on another.
pub fn Bulletin.issue(edit self, forecast: Forecast) {
  claim fails == (old @forecasts).any(earlier => earlier.has_same_slot(forecast))
  claim @forecasts == if succeeds { old @forecasts + [forecast] } else { old @forecasts }

  if @forecasts.any(earlier => earlier.has_same_slot(forecast)) { fail Refusal.already_issued }
  @forecasts.push(forecast)
}

fn Forecast.warns(self, district: Int) -> Bool { @warning and @district == district }

// A warning stands for the rest of the autumn, whatever is forecast later.
pub fn Bulletin.is_warned(self, district: Int) -> Bool {
  @forecasts.any(forecast => forecast.warns(district))
}

// The forecasters who have warned this district, in order of number.
pub fn Bulletin.warned_by(self, district: Int) -> List<Int> {
  claim every at in 1..result.size { result[at - 1] < result[at] }
  claim every desk: Int {
    result.has(desk) == any forecast in @forecasts {
      forecast.forecaster == desk and forecast.district == district and forecast.warning
    }
  }

  var desks =
    @forecasts.filter(forecast => forecast.warns(district)).map(forecast => forecast.forecaster)
  desks.sort()
  desks.dedup()
  desks
}
