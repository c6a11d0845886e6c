fn is_echo_after(last_read: u64?, pulse: u64, tolerance_ns: ToleranceNs) -> Bool {
  EchoFilter { last_read }.is_echo(pulse, tolerance_ns)
}

test is_echo_after {
  none, 0, 500              => false
  1000, 1100, 500           => true
  1000, 900, 500            => true
  1000, 21_220, 500         => true
  1000, 21_221, 500         => false
  1000, 25_020, 10_000      => true
  u64.max_value(), 900, 500 => true
  40_000_000, 0, 500        => false
}

// The call for the frame at `start` reads a pulse at 0 and another at `second`, and then `pulse`.
fn is_echo_after_wait(second: u64, start: u64, pulse: u64) -> Bool {
  EchoFilter {}.after(0, start, 500).after(second, start, 500).is_echo(pulse, 500)
}

test is_echo_after_wait {
  900, 120_000_000, 120_000_300        => true
  900, 120_000_000, 121_020_220        => true
  900, 120_000_000, 121_020_221        => false
  900, 120_000_000, 80_000_000         => false
  900, 100_000_000, 100_000_300        => false
  10_000_000, 120_000_000, 120_000_300 => false
}
