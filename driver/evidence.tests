const ns = ticks_per_ns
const frame = Stretch { frames: 1, ticks: 40_000_000 * ns }

// Adds frames that are as long as the reference's, and were measured as this late.
fn Evidence.measure(edit self, count: Int, late_ns: Int?) {
  for _ in 0..count { @add(frame, late_ns.map(late => late * ns)) }
}

// The least tolerance that the present frame is shown to be within, with 100 ns of jitter.
fn Evidence.worst_ns(self) -> Int? {
  for tolerance in 0..2000 {
    if @shows_within(tolerance * ns, 100 * ns) { return tolerance }
  }

  none
}

fn worst_after(measured: Int, lost: Int) -> Int? {
  var evidence = Evidence.new()
  evidence.measure(measured, 0)
  evidence.measure(lost, none)
  evidence.worst_ns()
}

// The last pulse may be 100 ns off, and the rate 200 ns over the baseline.
test worst_after {
  0, 0     => none
  1, 0     => none
  2, 0     => 300
  5, 0     => 150
  5, 7     => 500
  101, 24  => 150
  128, 0   => 102
  129, 0   => 104
  129, 255 => 900
  129, 256 => none
}

test "a camera that's slipping is expected to go on slipping, whichever way" {
  sign = each(-1, 1)
  var evidence = Evidence.new()
  for late_ns in [0, 50, 100, 150, 200] { evidence.measure(1, sign * late_ns) }
  expect evidence.worst_ns() == 250 + 150
  evidence.measure(1, none)
  expect evidence.worst_ns() == 300 + 200
}

test "a shorter frame makes up for lateness, and its slack adds to the doubt" {
  var evidence = Evidence.new()
  evidence.measure(4, 300)
  evidence.add(Stretch { frames: 1, ticks: frame.ticks - 300 * ns, slack: 40 * ns }, 300 * ns)
  expect evidence.worst_ns() == 150 + 40

  // Once the next frame is measured, the slack only leaves the rate in doubt.
  evidence.measure(1, 0)
  expect evidence.worst_ns() == 100 + (200 + 40) / 5
}

test "a rate from long ago is forgotten" {
  var evidence = Evidence.new()
  for _ in 0..64 {
    evidence.add(Stretch { frames: 1, ticks: frame.ticks + 5000 * ns }, 0)
  }

  evidence.measure(65, 0)
  expect evidence.worst_ns() == 104
}

test "a shift moves the present frame, and keeps the baseline" {
  var evidence = Evidence.new()
  evidence.measure(5, 40)
  evidence = evidence.shifted(100 * ns)
  expect evidence.worst_ns() == 140 + 150
  evidence.measure(1, 140)
  expect evidence.worst_ns() == 140 + 140
  expect evidence.shifted(1_000_000 * ns) == Evidence.new()
}
