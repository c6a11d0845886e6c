test ns_between {
  5, 12              => 7
  12, 5              => -7
  u64.max_value(), 6 => 7
  6, u64.max_value() => -7
  0, 500_000_001     => none
  0, 1 << 63         => none
}

test untrimmed_ticks {
  0, 40_000_000, 0        => 120_000_000_000
  0, 40_004_000, 100_000  => 120_000_000_000
  39_996_000, 0, -100_000 => -120_000_000_000
}

// The frame starts at 1,000,000, behind 3000 ns of cable, with a tolerance of 500 ns, of which
// jitter may take 100.
fn verdict_after(pulses: [u64]) -> Verdict {
  var check = FrameCheck.new(1_000_000, 3000, 0)
  for pulse in pulses { check.hear(pulse) }
  check.verdict(500, 100, 0, 0)
}

test verdict_after {
  []                     => :unmeasured
  [1_003_400]            => :within
  [1_002_600]            => :within
  [1_003_401]            => :outside
  [1_002_599]            => :outside
  [1_003_501]            => :outside
  [1_000_500]            => :outside
  [1_000_000]            => :unmeasured
  [1_002_000, 1_003_000] => :within
  [1_003_000, 1_004_000] => :within
}

test "a clock that's pulled by 180 ppm leaves 180 ns less tolerance on a cable of 1 ms" {
  (first_trim, last_trim) = each((-100_000, 80_000), (80_000, -100_000))
  (pulse, verdict) = each((1_000_320, Verdict.within), (1_000_321, :outside))
  var check = FrameCheck.new(0, 1_000_000, first_trim)
  check.hear(u64(pulse))
  expect check.verdict(500, 0, last_trim, 80_000) == verdict
}

test "a frame is late if its pulse comes before the cable's delay is up" {
  (pulse, late_ns) = each((1_002_500, 500), (1_003_000, 0), (1_003_200, -200))
  var check = FrameCheck.new(1_000_000, 3000, 0)
  check.hear(1_004_000)
  expect check.lateness(500) is none
  check.hear(u64(pulse))
  check.hear(1_002_000)
  expect check.lateness(500) == late_ns * ticks_per_ns
}

test "a pulse is only disputed by one that's nearer, and only until a better one is heard" {
  var check = FrameCheck.new(0, 3000, 0)
  check.hear(2700)
  check.dispute(3300)
  expect check.verdict(500, 100, 0, 0) == :within
  check.dispute(3000)
  expect check.verdict(500, 100, 0, 0) == :unmeasured and check.lateness(500) is none
  check.hear(3100)
  expect check.lateness(500) == -100 * ticks_per_ns
}

fn frames_until(end: u64) -> Int? { FrameCheck.new(1000, 0, 0).step_to(end, :fps_25, 0)?.frames }

test frames_until {
  999         => none
  1000        => none
  1001        => 1
  60_000_999  => 1
  60_001_000  => 2
  480_000_000 => 12
  500_001_001 => none
}

test "a change of 180 ppm, up to 1 ms into a frame, leaves its length in doubt by 180 ns" {
  step = FrameCheck.new(0, 0, each(-80_000, 280_000)).step_to(40_004_000, :fps_25, 100_000)
  expect step == Stretch { frames: 1, ticks: 120_000_000_000, slack: 180 * ticks_per_ns }
}

test "a pulse that has been heard is measured again by a new delay" {
  (delay_ns, late_ns) = each<(CableDelay, Int)>((3100, -100), (3200, 0), (3500, 300))
  var check = FrameCheck.new(0, 3000, 0)
  check.hear(3200)
  check.set_cable_delay(each(0, 1_000_000))
  check.set_cable_delay(delay_ns)
  expect check.lateness(500) == late_ns * ticks_per_ns
}
