test "a row needs a big saving unless over a third of it repeats" {
  expect [0, 1, 100, 101].map(days => Evidence.close_fit.raised_for_row(days, 300))
    == [none, :big_saving, :big_saving, none]
  expect Evidence.any_fit.raised_for_row(100, 300) is none
}

test "a roster may hide its rotations if it's under ten weeks or 100,000 duties" {
  expect may_hide_rotations(5000, 69) and not may_hide_rotations(5000, 70)
  expect may_hide_rotations(999, 100) and not may_hide_rotations(1000, 100)
}

test "unclear cycles have to save over a tenth, unless over a tenth of the force has clear ones" {
  expect believes_unclear_cycles(1000, 899, 5, 50) and not believes_unclear_cycles(1000, 900, 5, 50)
  expect believes_unclear_cycles(1000, 999, 6, 50)
  expect not believes_unclear_cycles(1000, 1000, 6, 50)
}
