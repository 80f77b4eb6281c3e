// Returns the lit lengths from the start date on, when the natural day changes at a steady rate.
fn season(days: Int, natural_at_start: Int, daily_change: Int, goal: Goal) -> List<Length> {
  var natural = List<Length>()
  for day in -7..days { natural.push(natural_at_start + daily_change * day) }
  copy lit_lengths(natural, goal)[7..]
}

test "on a daily timer the day grows a little each day, and stops at the target" {
  expect season(13, 600, 0, Goal { target: 620 })
    == [600, 602, 604, 606, 608, 610, 612, 615, 617, 619, 620, 620, 620]
}

test "in autumn the climb starts from the start date's natural day, and not from last week's" {
  expect season(9, 600, -4, Goal { target: 960 }) == [600, 602, 604, 606, 608, 610, 612, 615, 617]
}

test "in spring the lights add nothing while the sun outruns the limit" {
  expect season(9, 600, 3, Goal { target: 960 }) == [600, 603, 606, 609, 612, 615, 618, 621, 624]
}

test "a natural day that's longer than the target is left alone until it has shrunk" {
  expect season(5, 966, -3, Goal { target: 960 }) == [966, 963, 960, 960, 960]
}

test "a flock that's already lit starts from its current lighting" {
  expect season(3, 600, 0, Goal { target: 960, current: 840 }) == [840, 842, 844]
}

test "current lighting that's shorter than the natural day changes nothing" {
  expect season(3, 600, 0, Goal { target: 960, current: 480 }) == [600, 602, 604]
}

test "current lighting that's longer than the target drops to it at once" {
  expect season(3, 600, 0, Goal { target: 960, current: 1080 }) == [960, 960, 960]
}

test "in the polar night the day grows from nothing" {
  expect season(8, 0, 0, Goal { target: 960 }) == [0, 2, 4, 6, 8, 10, 12, 15]
}
