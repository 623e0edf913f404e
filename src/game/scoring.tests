fn said(month: Month, percent: Percent, warning: Bool = false) -> Forecast {
  Forecast { forecaster: 1, district: 1, month, percent, warning }
}

test "a forecast stands until the next, and the usual rate stands before the first" {
  expect mark([], 1, 1, 1, true).percents == [30, 30, 30]
  expect mark([said(:october, 80)], 1, 1, 1, true).percents == [30, 80, 80]
  expect mark([said(:november, 0), said(:september, 100)], 1, 1, 1, true).percents == [100, 100, 0]
}

test "another forecaster's forecast doesn't count, and nor does another district's" {
  others = [
    Forecast { ..said(:october, 80, true), forecaster: 2 },
    Forecast { ..said(:october, 80, true), district: 2 },
  ]
  expect mark(others, 1, 1, 1, true) == mark([], 1, 1, 1, true)
}

test "a warning counts from its first month, and doesn't change the error" {
  warned =
    mark([said(:september, 40), said(:october, 60, true), said(:november, 70, true)], 1, 1, 1, true)
  expect warned.first_warning == :october and warned.squared_error == 3_600 + 1_600 + 900
}

test "the score runs from 0 for certain and right to 1 for certain and wrong" {
  certain = [said(:september, 100)]
  expect Score.of(1, [mark(certain, 1, 1, 1, true)]).brier == 0
  expect Score.of(1, [mark(certain, 1, 1, 1, false)]).brier == 1
  expect Score.of(1, []).brier is none
}

test "over ten winters with seven dzuds, 70 percent gets the best score of all" {
  scores = List.filled_by(101, percent => {
    marks = List.filled_by(10, at => mark([said(:september, percent)], 1, at + 1, 1, at < 7))
    Score.of(1, marks).brier else panic("there are marks")
  })

  expect scores[70] == 0.21 and scores.count(score => score <= scores[70]) == 1
}

// What a forecaster who believes in `belief` can expect, times 100, from saying `percent` in
// November, beside these other marks.
fn expected_score(belief: Percent, percent: Percent, others: List<Mark>) -> Brier {
  forecasts = [said(:september, belief), said(:november, percent)]
  scores = [true, false].map(was_dzud => {
    Score.of(1, others + [mark(forecasts, 1, 1, 1, was_dzud)]).brier else panic("there are marks")
  })

  scores[0] * belief + scores[1] * (100 - belief)
}

// With four decimal places, some of these lies were rounded to a better score than the truth.
test "a lie of one point isn't lost in the rounding, even in the largest exercise" {
  others = List.filled(each(0, 5, 209), mark([], 1, 1, 2, false))
  for belief in 1..100 {
    for lie in [belief - 1, belief + 1] {
      expect expected_score(belief, lie, others) > expected_score(belief, belief, others)
    }
  }
}
