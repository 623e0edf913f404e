test "hay makes up what the pasture lacks, until it runs out" {
  var herd = Herd(100, 700, 80)
  for offered_kg in [5_000, 500, 500] { herd.live_week(offered_kg, -10) }
  expect herd.weeks.map(week => (week.grazed_kg, week.hay_fed_kg, week.condition))
    == [(1_000, 0, 81), (500, 500, 82), (500, 200, 78)]
  expect herd.hay_kg == 0 and herd.animals == 100
}

test "deep cold raises what an animal needs" {
  expect [5, -23, -24, -36].map(celsius => need_kg(celsius)) == [10, 10, 11, 14]
}

test "a herd with nothing to eat weakens first, and then dies" {
  var herd = Herd(200, 0, 80)
  for _ in 0..7 { herd.live_week(0, -10) }
  expect herd.weeks.map(week => week.condition) == [67, 54, 41, 28, 15, 2, 0]
  expect herd.weeks.map(week => week.died) == [0, 0, 0, 6, 13, 18, 17]
}

test "even one animal can starve" {
  var herd = Herd(1, 0, 80)
  for _ in 0..20 { herd.live_week(0, -10) }
  expect herd.animals == 0
}
