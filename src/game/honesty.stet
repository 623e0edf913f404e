// Proves that a lie worsens the score that's shown, after it has been averaged and rounded. The
// server doesn't call any of this.
part of scoring

import ./setup { max_districts, max_winters }

// A district's winter that a forecaster is unsure of. `belief` is their probability of a dzud. Its
// mark goes at position `at` among the others, which may depend on whether it is one.
pub data Outlook {
  forecaster: Int,
  winter: Int,
  district: Int,
  belief: Percent,
  others_if_dzud: List<Mark>,
  others_if_not: List<Mark>,
  at: Size,
}
  where at <= others_if_dzud.size,
    others_if_dzud.size == others_if_not.size,
    others_if_dzud.size < max_winters * max_districts

fn Outlook.mark(self, forecasts: [Forecast], was_dzud: Bool) -> Mark {
  mark(forecasts, @forecaster, @winter, @district, was_dzud)
}

spec fn Outlook.others_error(self, was_dzud: Bool) -> Int {
  (if was_dzud { @others_if_dzud } else { @others_if_not }).sum(other => other.squared_error)
}

// The score that will be shown, in units of its last digit.
fn Outlook.shown(self, forecasts: [Forecast], was_dzud: Bool) -> Int {
  claim is_mean(
    result,
    @others_error(was_dzud) + @mark(forecasts, was_dzud).squared_error,
    @others_if_dzud.size + 1,
  )

  var marks = if was_dzud { @others_if_dzud } else { @others_if_not }
  marks.insert(@at, @mark(forecasts, was_dzud))
  (Score.of(@forecaster, marks).brier else panic("there's a mark")).units
}

// What to expect of a number, times 100, given a belief in a dzud.
spec fn expected(belief: Percent, if_dzud: Int, if_not: Int) -> Int {
  belief * if_dzud + (100 - belief) * if_not
}

// `lying` differs from `honest` in some months, in each of which `honest` has the belief.
pub proof fn a_lie_worsens_the_shown_score(
  outlook: Outlook,
  honest: [Forecast],
  lying: [Forecast],
) {
  spec belief = outlook.belief
  spec truth = outlook.mark(honest, true)
  spec lie = outlook.mark(lying, true)
  claim if is_lie(belief, truth.percents, lie.percents) {
    expected(belief, outlook.shown(honest, true), outlook.shown(honest, false))
      < expected(belief, outlook.shown(lying, true), outlook.shown(lying, false))
  }

  if is_lie(belief, truth.percents, lie.percents) {
    lie_adds_error(belief, truth.percents, lie.percents)
    expected_rounding(outlook, honest)
    expected_rounding(outlook, lying)
    cancel_count(
      expected(belief, outlook.shown(honest, true), outlook.shown(honest, false)),
      expected(belief, outlook.shown(lying, true), outlook.shown(lying, false)),
      outlook.others_if_dzud.size + 1,
    )
  }
}

spec fn is_lie(belief: Percent, truths: [Percent; 3], lies: [Percent; 3]) -> Bool {
  truths != lies and every month in 0..3 { truths[month] == belief or truths[month] == lies[month] }
}

spec fn expected_error(belief: Percent, percents: [Percent; 3]) -> Int {
  error_over(percents[0], belief, 100)
    + error_over(percents[1], belief, 100)
    + error_over(percents[2], belief, 100)
}

proof fn lie_adds_error(belief: Percent, truths: [Percent; 3], lies: [Percent; 3]) {
  require is_lie(belief, truths, lies)
  claim expected_error(belief, lies) >= expected_error(belief, truths) + 100

  // A lie costs the square of its size.
  prove every said in lies {
    error_over(said, belief, 100)
      == error_over(belief, belief, 100) + 100 * (said - belief) * (said - belief)
  }

  prove every said in lies {
    if said != belief { (said - belief) * (said - belief) >= 1 }
  }
}

// The score to expect is within half a digit of the error to expect.
proof fn expected_rounding(outlook: Outlook, forecasts: [Forecast]) {
  spec belief = outlook.belief
  spec count = outlook.others_if_dzud.size + 1
  spec score = expected(belief, outlook.shown(forecasts, true), outlook.shown(forecasts, false))
  spec error = expected(belief, outlook.others_error(true), outlook.others_error(false))
    + expected_error(belief, outlook.mark(forecasts, true).percents)
  claim 2 * (score * 3 * count - error * 10_000).abs() <= 300 * count

  spec if_dzud = outlook.mark(forecasts, true)
  spec if_not = outlook.mark(forecasts, false)
  mean_of_means(
    belief,
    outlook.shown(forecasts, true),
    outlook.shown(forecasts, false),
    outlook.others_error(true) + if_dzud.squared_error,
    outlook.others_error(false) + if_not.squared_error,
    count,
  )
}

// Weighting two scores by a belief adds nothing to their rounding.
proof fn mean_of_means(belief: Percent, a: Int, b: Int, a_total: Int, b_total: Int, count: Int) {
  require is_mean(a, a_total, count), is_mean(b, b_total, count)
  claim 2 * (expected(belief, a, b) * 3 * count - expected(belief, a_total, b_total) * 10_000).abs()
    <= 300 * count
}

proof fn cancel_count(a: Int, b: Int, count: Int) {
  claim if count >= 1 and a * 3 * count < b * 3 * count { a < b }
}
