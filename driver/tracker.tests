import random

const ns = ticks_per_ns
const exact = formats.period(:fps_59_94)

// A tracker that has just heard a pulse at the start of a frame.
fn started() -> Tracker { Tracker.new(:fps_59_94, exact, 0, 500 * ns) }

// Runs a frame of this length, with pulses at these offsets from its end.
fn run_frame(edit tracker: Tracker, length: Int, offsets: [Int]) {
  for offset in offsets { tracker.hear(length + offset) }
  tracker.advance(length)
}

// How late the prediction is, for a pulse that's at the start of the frame.
fn error_ns(tracker: Tracker) -> Int {
  ((tracker.due + tracker.period / 2).floor_mod(tracker.period) - tracker.period / 2) / ns
}

test "coasting for an hour at a fractional rate drifts by nothing" {
  var tracker = started()
  for _ in 0..216_000 { run_frame(edit tracker, exact, []) }
  expect tracker.due == 0 and tracker.period == exact
}

test "it learns a period that its first guess missed" {
  real = exact + each(-200, 30, 200) * ns
  var tracker = started()
  for _ in 0..200 { run_frame(edit tracker, real, [0]) }
  expect (tracker.period - real).abs() < ns / 100 and error_ns(tracker) == 0
}

test "it filters out most of the jitter" (seed: u16) {
  var tracker = started(), rng = random.new(seed)
  for frame in 0..300 {
    run_frame(edit tracker, exact, [rng.between(-100, 100) * ns])
    if frame > 40 { expect error_ns(tracker).abs() < 85 }
  }
}

test "a stray beside the real pulse has no effect" {
  offsets = each([-900 * ns, 0], [0, 900 * ns], [-exact / 2, 0])
  var tracker = started()
  run_frame(edit tracker, exact, offsets)
  run_frame(edit tracker, exact, [])
  expect tracker.due == 0 and tracker.period == exact
}

test "a stray in place of the real pulse is ignored if it's outside the window" {
  var tracker = started()
  run_frame(edit tracker, exact, [each(-2501, 2501) * ns])
  run_frame(edit tracker, exact, [])
  expect tracker.due == 0 and tracker.period == exact
}

test "three misses put it in doubt, and a pulse on the beat ends that" {
  var tracker = started()
  for _ in 0..3 { run_frame(edit tracker, exact, []) }
  expect not tracker.tally.is_in_doubt()  // The third pulse could still come.
  run_frame(edit tracker, exact, [0])
  expect tracker.tally.is_in_doubt()
  run_frame(edit tracker, exact, [0])
  expect not tracker.tally.is_in_doubt()
}

test "the drift of a long outage isn't taken for a change of rate" {
  late = each(-2000, 450) * ns
  var tracker = started()
  for _ in 0..50 { run_frame(edit tracker, exact, [0]) }
  for _ in 0..33 { run_frame(edit tracker, exact, []) }
  for _ in 0..3 { run_frame(edit tracker, exact, [late]) }
  expect tracker.period == exact and tracker.due == late

  // It has learned from two of them, and the first counts as a fresh start's four.
  expect tracker.coast_limit(25, 0) == 5
}

test "an outage that's no longer than its memory costs it nothing" {
  var tracker = started()
  for _ in 0..50 { run_frame(edit tracker, exact, [0]) }
  for _ in 0..each(0, 32) { run_frame(edit tracker, exact, []) }
  for _ in 0..2 { run_frame(edit tracker, exact, [0]) }
  expect tracker.coast_limit(100, 0) == 66
}

test "a camera that's already late may coast for less long, but always for a few frames" {
  (late_ns, limit) = each((0, 98), (250, 39), (-250, 39), (500, 4))
  var tracker = started()
  for _ in 0..100 { run_frame(edit tracker, exact, [0]) }
  expect tracker.coast_limit(1000, late_ns * ns) == limit
    and tracker.coast_limit(2, late_ns * ns) == 2
}

test "the errors from before a long outage don't shorten the coasting after it" {
  var tracker = started()
  for frame in 0..50 {
    run_frame(edit tracker, exact, [(frame % 2 * 200 - 100) * ns])
  }

  for _ in 0..33 { run_frame(edit tracker, exact, []) }
  for _ in 0..12 { run_frame(edit tracker, exact, [0]) }
  expect tracker.coast_limit(10, 0) == 10
}

test "a reference that drifts out of its format isn't followed there" {
  edge = exact + exact * 400 / 1_000_000
  var tracker = Tracker.new(:fps_59_94, edge - 10 * ns, 0, 500 * ns)
  for _ in 0..50 { run_frame(edit tracker, edge + 10 * ns, [0]) }
  expect edge - 10 * ns < tracker.period <= edge
}

// Whether a pulse that's this early, with an echo that's `echo_ns` after the beat, counts as lost.
fn Tracker.disputes(self, lead_ns: Int, was_ringing: Bool, echo_ns: Int = 0) -> Bool {
  var tracker = copy self
  tracker.hear(exact - lead_ns * ns)
  tracker.hear_echo(exact - lead_ns * ns, exact + echo_ns * ns, was_ringing)
}

test "a rough prediction on a cable that rings only disputes a pulse that's out of tolerance" {
  (heard, lost, is_rough) = each((10, 0, true), (50, 0, false), (50, 34, true))
  was_ringing = each(false, true)
  var tracker = started()
  for _ in 0..heard { run_frame(edit tracker, exact, [0]) }
  for _ in 0..lost { run_frame(edit tracker, exact, []) }
  max_lead_ns = if is_rough and was_ringing { 500 } else { 200 }
  expect not tracker.disputes(max_lead_ns, was_ringing)
  expect tracker.disputes(max_lead_ns + 1, was_ringing)
}

test "only an echo that's within tolerance, and no further off than its pulse, disputes it" {
  (lead_ns, last_echo_ns) = each((300, 300), (2000, 500))
  expect started().disputes(lead_ns, false, last_echo_ns)
  expect not started().disputes(lead_ns, false, last_echo_ns + 1)
}

test "a loop that follows another takes its beat and its period, and keeps its own misses" {
  real = exact + 30 * ns
  var leader = started(), follower = started()
  for _ in 0..200 {
    run_frame(edit leader, real, [0])
    run_frame(edit follower, real, [])
  }

  follower.follow(leader, 900 * ns)
  expect follower.period == leader.period and follower.after_nearest_beat(leader.due) == -900 * ns
  expect follower.tally.is_in_doubt() and not leader.tally.is_in_doubt()
}

test "following another loop doesn't move a pulse that has been heard" {
  var follower = started()
  follower.hear(exact)
  follower.follow(started(), 300 * ns)
  expect follower.due == exact + 300 * ns and follower.nearest == -300 * ns
}

test "it's stale for three pulses after each that was lost, counting the first to come" {
  (lost, pulses) = each((1, 3), (4, 12), (30, 33))
  var tracker = started()
  for _ in 0..lost { run_frame(edit tracker, exact, []) }
  for _ in 0..pulses { run_frame(edit tracker, exact, [0]) }
  expect tracker.drift.is_stale()
  run_frame(edit tracker, exact, [0])
  expect not tracker.drift.is_stale()
}

test "the allowance for drift covers the fastest that's tested, and is small without any" {
  // At 0.5 ppm a second, each frame of 59.94 is 418 ticks longer than the last.
  growth = each(0, -418, 418)
  var tracker = started()
  for frame in 0..200 { run_frame(edit tracker, exact + growth * frame, [0]) }
  error_before = error_ns(tracker)
  for frame in 200..225 { run_frame(edit tracker, exact + growth * frame, []) }
  drifted_ns = (error_ns(tracker) - error_before).abs()
  expect drifted_ns <= tracker.drift_over(25) / ns <= drifted_ns + 45
}

test "the shortfall makes up for much of the lag behind a drift, and is nothing without one" (
  seed: u16,
) {
  // At 0.5 ppm a second, each frame of 25 is 2400 ticks longer than the last. The lag is 141 ns.
  (growth, least_ns, most_ns) = each((0, 0, 0), (2400, 45, 100), (-2400, -100, -45))
  var tracker = started(), rng = random.new(seed)
  for frame in 0..200 {
    run_frame(edit tracker, exact + growth * frame, [rng.between(-50, 50) * ns])
    if frame > 100 {
      expect least_ns * ns <= tracker.drift.shortfall <= most_ns * ns
    }
  }
}
