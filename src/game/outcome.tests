import ./household { first_assets, prices_in }

test "a herd starts winter in condition 80, or 70 after a trek" {
  var household = Household(1, first_assets)
  expect herd_of(household).condition == 80
  household.ask_for_pasture(2, prices_in(:september))
  expect herd_of(household).condition == 80

  is_granted = each(true, false)
  household.hear_answer(2, is_granted)
  expect herd_of(household).condition == if is_granted { 70 } else { 80 }
}

test "a herd grows by up to 14 percent, by its condition in spring" {
  (animals, condition, born) = each(
    (200, 100, 28),
    (200, 80, 20),
    (200, 33, 1),
    (200, 30, 0),
    (200, 0, 0),
    (1_000, 31, 2),
    (7, 100, 0),
    (8, 100, 1),
  )
  household = Household(1, Assets { animals, hay_kg: 0, cash: 0 })
  expect after_summer(household, Herd(animals, 0, condition)).animals.born == born
}

test "survivors earn 5,000 each, half of the hay spoils, and worth prices what's left" {
  var household = Household(1, first_assets)
  household.sell_animals(100, prices_in(:september))
  outcome = after_summer(household, Herd(100, 301, 80))
  expect outcome.closing == Assets { animals: 110, hay_kg: 150, cash: 14_500_000 }
  expect outcome.worth() == 14_500_000 + 110 * 150_000 + 150 * 400
}
