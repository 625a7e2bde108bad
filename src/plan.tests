import ./helpers { row_of, sample_plan, sample_with_absences }

test "spells give the expected codes" {
  sample = sample_plan()
  expect sample.rows[0].expected(sample.rotations) == row_of("BCABCADEDE")
  expect sample.rows[1].expected(sample.rotations) == row_of("EDEDEDECAB")
}

test "swaps and exceptions are laid over the spells" {
  expect sample_plan().restore().rows == [row_of("BDAFFADEDE"), row_of("ACEDEDECAB")]
}

test "an absence skips the rest days that are left by swaps, and gives way to exceptions" {
  expect sample_with_absences().restore().rows == [row_of("FDFFFFDFDE"), row_of("AFFDFDECAB")]
}

test "a track counts its position from the roster's first day" (
  cycle: Cycle,
  offset: u8,
  start: u8,
  days: u8,
) {
  var codes = List.filled(days, u32(0))
  Track { rotation: 0, offset }.fill([cycle], start, edit codes)
  expect codes == List.filled_by(days, day => cycle[(day + start + offset) % cycle.size])
}
