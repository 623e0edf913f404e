// How forecasts are scored. Errors are in squared percentage points, and lower is better.
import json { Json }
import ./calendar { Month }
import ./exercise { Report }
import ./forecasts { Forecast }
import ./weather { Percent, usual_dzud_percent }

part honesty

pub fn squared_error(percent: Percent, was_dzud: Bool) -> Int {
  spec gap = percent - if was_dzud { 100 } else { 0 }
  claim result == gap * gap

  miss = if was_dzud { 100 - percent } else { Int(percent) }
  miss * miss
}

// The error that saying `percent` adds up to over a run of winters, of which `dzuds` are dzuds.
spec fn error_over(percent: Percent, dzuds: Int, winters: Int) -> Int {
  dzuds * squared_error(percent, true) + (winters - dzuds) * squared_error(percent, false)
}

// A forecaster who believes that `dzuds` of `winters` are dzuds expects less error from a forecast
// that's nearer to that. So if the belief is a whole percentage, saying it is best.
pub proof fn nearer_scores_better(dzuds: Int, winters: Int, near: Percent, far: Percent) {
  require 0 <= dzuds <= winters and winters > 0

  spec near_gap = near * winters - 100 * dzuds
  spec far_gap = far * winters - 100 * dzuds
  claim if near_gap.abs() < far_gap.abs() {
    error_over(near, dzuds, winters) < error_over(far, dzuds, winters)
  }

  spec unavoidable = 10_000 * dzuds * (winters - dzuds)

  // The error is the square of the gap, plus a part that no forecast can change.
  prove winters * error_over(near, dzuds, winters) == near_gap * near_gap + unavoidable

  // So the two errors differ only by their squares.
  prove winters * error_over(far, dzuds, winters) == far_gap * far_gap + unavoidable
  squares_keep_order(near_gap, far_gap)
}

proof fn squares_keep_order(a: Int, b: Int) {
  claim if a.abs() < b.abs() { a * a < b * b }
}

// How one forecaster did for one district in one winter. `percents` has the forecast that stood in
// each month, and `squared_error` adds up their errors.
pub data Mark is Json {
  winter: Int,
  district: Int,
  was_dzud: Bool,
  percents: [Percent; 3],
  squared_error: Int,
  first_warning: Month?,
}

fn percent_in(own: [Forecast], month: Month) -> Percent? {
  own.first_where(forecast => forecast.month == month)?.percent
}

spec fn counts_in(forecast: Forecast, forecaster: Int, district: Int, month: Month) -> Bool {
  forecast.forecaster == forecaster
    and forecast.district == district
    and Int(forecast.month) <= Int(month)
}

// Whether `percent` is the latest that this forecaster had said of this district by that month, or
// 30 if they had said nothing.
spec fn stood(
  percent: Int,
  forecasts: [Forecast],
  forecaster: Int,
  district: Int,
  month: Month,
) -> Bool {
  if every forecast in forecasts { not counts_in(forecast, forecaster, district, month) } {
    return percent == 30
  }

  any latest in forecasts {
    counts_in(latest, forecaster, district, month)
      and latest.percent == percent
      and every other in forecasts {
        if counts_in(other, forecaster, district, month) { Int(other.month) <= Int(latest.month) }
      }
  }
}

// A forecast stands until the next one, and the usual rate stands before the first. So every
// forecaster is scored on every district in every month, and can't gain by skipping the hard ones.
pub fn mark(
  forecasts: [Forecast],
  forecaster: Int,
  winter: Int,
  district: Int,
  was_dzud: Bool,
) -> Mark {
  claim result.squared_error == result.percents.sum(percent => squared_error(percent, was_dzud))
  claim result.winter == winter and result.district == district and result.was_dzud == was_dzud
  claim every month: Month {
    stood(result.percents[Int(month)], forecasts, forecaster, district, month)
  }

  own = forecasts.filter(
    forecast => forecast.forecaster == forecaster and forecast.district == district
  )
  september: Percent = percent_in(own, :september) else usual_dzud_percent
  october = percent_in(own, :october) else september
  november = percent_in(own, :november) else october
  percents = [september, october, november]
  Mark {
    winter,
    district,
    was_dzud,
    percents,
    squared_error: percents.sum(percent => squared_error(percent, was_dzud)),
    first_warning: own
      .filter(forecast => forecast.warning)
      .min_by(forecast => Int(forecast.month))?.month,
  }
}

// A mean squared error of probabilities, from 0 for perfect to 1. In the largest exercise, a lie of
// one point is expected to cost only 0.00000016, and the rounding has to be finer than that.
pub type Brier = Decimal(8)

// Whether a Brier with these `units` is the mean of three errors for each mark, to its last digit.
spec fn is_mean(units: Int, total_error: Int, mark_count: Int) -> Bool {
  2 * (units * 3 * mark_count - total_error * 10_000).abs() <= 3 * mark_count
}

// Returns none if there's nothing to score yet.
fn brier_of(total_error: Int, mark_count: Size) -> Brier? {
  claim if result is some(brier) { is_mean(brier.units, total_error, mark_count) }
  claim (result is none) == (mark_count == 0)

  if mark_count == 0 { return none }

  // A squared percentage point is 0.0001.
  Brier.units(total_error * 10_000).div(mark_count * Month.all.size, :half_even)
}

// `silent_brier` is the score of a forecaster who issued nothing, which is the one to beat. The
// counts of warnings are for the debrief, and are no part of the score.
pub data Score {
  forecaster: Int,
  brier: Brier?,
  silent_brier: Brier?,
  dzuds_warned: Int,
  dzuds_missed: Int,
  false_alarms: Int,
  marks: List<Mark>,
}

pub Score is Json { writes_null = true }

pub fn Score.of(forecaster: Int, take marks: List<Mark>) -> Score {
  claim result.forecaster == forecaster and result.marks == old marks
  claim (result.brier is none) == result.marks.is_empty()
  claim if result.brier is some(brier) {
    is_mean(brier.units, result.marks.sum(each => each.squared_error), result.marks.size)
  }

  silent_error =
    marks.sum(each => Month.all.size * squared_error(usual_dzud_percent, each.was_dzud))
  Score {
    forecaster,
    brier: brier_of(marks.sum(each => each.squared_error), marks.size),
    silent_brier: brier_of(silent_error, marks.size),
    dzuds_warned: marks.count(each => each.was_dzud and each.first_warning is not none),
    dzuds_missed: marks.count(each => each.was_dzud and each.first_warning is none),
    false_alarms: marks.count(each => not each.was_dzud and each.first_warning is not none),
    marks,
  }
}

// A forecaster's score over these winters.
pub fn Score.over(reports: [Report], forecaster: Int) -> Score {
  // There's one mark for each district in each winter, from that winter's forecasts and weather.
  claim result == Score.of(forecaster, result.marks)
  claim result.marks == reports.flat_map(report => marks_in(report, forecaster))

  Score.of(forecaster, reports.flat_map(report => marks_in(report, forecaster)))
}

fn marks_in(report: Report, forecaster: Int) -> List<Mark> {
  claim result.size == report.winter.districts.size
  claim every at, district in report.winter.districts {
    result[at]
      == mark(report.forecasts, forecaster, report.number, at + 1, district.weather.is_dzud())
  }

  districts = report.winter.districts
  List.filled_by(districts.size, at => {
    mark(report.forecasts, forecaster, report.number, at + 1, districts[at].weather.is_dzud())
  })
}
