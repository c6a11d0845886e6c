test period {
  :fps_25    => 120_000_000_000
  :fps_29_97 => 100_100_000_000
  :fps_59_94 => 50_050_000_000
  :fps_23_98 => 125_125_000_000
}

test "30000 frames of 29.97 take exactly 1001 seconds" {
  expect 30_000 * period(:fps_29_97) == 1001 * ticks_per_second
}

test "a frame's length names its format, by a clock that's up to 400 ppm off" {
  format = each(Format.all)
  ppm = each(-400, -1, 0, 1, 400)
  expect with_period(period(format) + period(format) * ppm / 1_000_000) == format
}

test "a gap that's halfway between 29.97 and 30 is neither" {
  expect with_period((period(:fps_29_97) + period(:fps_30)) / 2) is none
}

test "odd gaps have no format" {
  gap = each(0, -period(:fps_25), ticks_per_second, Int.min_value(), Int.max_value())
  expect with_period(gap) is none
}

test is_half_of {
  :fps_25, :fps_50       => true
  :fps_29_97, :fps_59_94 => true
  :fps_50, :fps_25       => false
  :fps_30, :fps_59_94    => false
}
