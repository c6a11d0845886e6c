test ns_between {
  5, 12              => 7
  12, 5              => -7
  u64.max_value(), 6 => 7
  6, u64.max_value() => -7
  0, 500_000_001     => none
  0, 1 << 63         => none
}

test untrimmed_ticks {
  0, 40_000_000, 0        => 120_000_000_000
  0, 40_004_000, 100_000  => 120_000_000_000
  39_996_000, 0, -100_000 => -120_000_000_000
}

// The frame starts at 1,000,000, behind 3000 ns of cable, with a tolerance of 500 ns.
fn verdict_after(pulses: [u64]) -> Verdict {
  var check = FrameCheck.new(1_000_000, 3000)
  for pulse in pulses { check.hear(pulse) }
  check.verdict(500)
}

test verdict_after {
  []                     => :unmeasured
  [1_003_500]            => :within
  [1_002_500]            => :within
  [1_003_501]            => :outside
  [1_000_500]            => :outside
  [1_000_000]            => :unmeasured
  [1_002_000, 1_003_000] => :within
  [1_003_000, 1_004_000] => :within
}
