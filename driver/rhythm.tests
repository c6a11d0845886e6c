import ./format { ticks_per_ns }

const us = 1000 * ticks_per_ns

fn is_odd(gaps_us: [Int], tolerance: Tolerance = us / 2) -> Bool {
  var rhythm = OddRhythm.new(tolerance)
  for gap_us in gaps_us { rhythm.hear_gap(gap_us * us) }
  rhythm.is_found
}

// It takes three equal gaps in a row, and then outlasts other gaps.
expect is_odd([40_020, 40_020, 40_020, 80_040, 7])
expect not is_odd([40_020, 40_020, 7, 40_020, 40_020])
expect not is_odd([40_020, 40_030, 40_020, 40_030])

// These are a format, lost pulses, a burst of strays, and jitter that a wide tolerance allows.
expect not is_odd([40_016, 40_016, 40_016])
expect not is_odd([50_000, 50_000, 50_000])
expect not is_odd([400, 400, 400])
expect not is_odd([16_657, 16_657, 16_657], 10 * us)
