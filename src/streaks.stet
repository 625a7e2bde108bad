// A *streak* is as many days in a row as hold the same code.
import ./roster { Code }

// Returns the first day of the streak that `day` is in.
pub fn start_of(held: [Code], day: Size) -> Size {
  require day < held.size
  claim result <= day and every other in result..day { held[other] == held[day] }
  claim result == 0 or held[result - 1] != held[day]

  var start = day
  while start > 0 and held[start - 1] == held[day] { start -= 1 }
  start
}

// Returns the day after the streak that `day` is in.
pub fn end_of(held: [Code], day: Size) -> Size {
  require day < held.size
  claim day < result <= held.size and every other in day..result { held[other] == held[day] }
  claim result == held.size or held[result] != held[day]

  var end = day + 1
  while end < held.size and held[end] == held[day] { end += 1 }
  end
}
