test ns_between {
  5, 12              => 7
  12, 5              => -7
  u64.max_value(), 6 => 7
  6, u64.max_value() => -7
  0, 500_000_001     => none
  0, 1 << 63         => none
}

test untrimmed_ticks {
  0, 40_000_000, 0        => 120_000_000_000
  0, 40_004_000, 100_000  => 120_000_000_000
  39_996_000, 0, -100_000 => -120_000_000_000
}

// The frame starts at 1,000,000, behind 3000 ns of cable, with a tolerance of 500 ns.
fn verdict_after(pulses: [u64]) -> Verdict {
  var check = FrameCheck.new(1_000_000, 3000, 0)
  for pulse in pulses { check.hear(pulse) }
  check.verdict(500, 0, 0)
}

test verdict_after {
  []                     => :unmeasured
  [1_003_500]            => :within
  [1_002_500]            => :within
  [1_003_501]            => :outside
  [1_000_500]            => :outside
  [1_000_000]            => :unmeasured
  [1_002_000, 1_003_000] => :within
  [1_003_000, 1_004_000] => :within
}

test "a clock that's pulled by 180 ppm leaves 180 ns less tolerance on a cable of 1 ms" {
  (first_trim, last_trim) = each((-100_000, 80_000), (80_000, -100_000))
  (pulse, verdict) = each((1_000_320, Verdict.within), (1_000_321, :outside))
  var check = FrameCheck.new(0, 1_000_000, first_trim)
  check.hear(u64(pulse))
  expect check.verdict(500, last_trim, 80_000) == verdict
}
