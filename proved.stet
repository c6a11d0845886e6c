// Laws about several calls. This file is only here for its proofs, and users can't import it.

import ./driver/detector { Detector }
import ./driver/evidence as weighing { Evidence, FrameError, Margin, Step, Truth }
import ./driver/format as formats { Format, ticks_per_ns }
import ./driver/meter { Meter, Offset }
import ./driver/timeline { has_rhythm, shows_format }
import ./driver/tolerance { Tolerance }
import ./genlock { Camera, Driver, Status, ToleranceNs }

// A reference in one format has a lone stray pulse, which makes the two gaps at `stray` anything at
// all. Whatever the detector said before, it never changes to any format but the real one. That's
// so for a list of any length, and so after every pulse.
pub fn hear_with_one_stray(edit detector: Detector, real: Format, gaps: [Int], stray: Int) {
  require detector.candidate is none or detector.candidate == real
  require every i, gap in gaps { i == stray or i == stray + 1 or could_be_real(gap, real) }

  claim detector.format == old detector.format or detector.format == real

  for i, gap in gaps {
    invariant detector.candidate is none
      or detector.candidate == real
      or (stray < i <= stray + 2 and detector.run <= i - stray)

    detector.hear_gap(gap)
  }
}

// One frame, or else a gap that's no format's frame, such as a long dropout.
fn could_be_real(gap: Int, real: Format) -> Bool {
  formats.fits(real, gap) or formats.with_period(gap) is none
}

// The same, of the whole driver. If the pulses that a call reads, and the three before them, are in
// one format apart from pulse number `stray`, then no other format is newly reported or set. That's
// so for any call, and so for every one.
pub fn run_frame_with_one_stray(edit driver: Driver, real: Format, stray: Int) uses Camera {
  spec first = (old driver).heard().pulses.size - 3
  spec before = (old driver).format()

  claim if has_one_stray(driver.heard().pulses, first, real, stray) {
    (driver.format() == before or driver.format() == real)
      and every Camera.set_format(format) returned _ { before == format or format == real }
  }

  _ = driver.on_frame()
  proof stray_shows_nothing(
    driver.heard().pulses,
    first + 3,
    real,
    stray,
    driver.format() else real,
  )
}

// A stray only spoils two gaps, so any three in a row have one that's real.
proof fn stray_shows_nothing(pulses: [Int], first: Int, real: Format, stray: Int, shown: Format) {
  claim if has_one_stray(pulses, first - 3, real, stray) and shows_format(pulses, first, shown) {
    shown == real
  }
}

// Whether no gap from pulse number `first` on is another format's frame, but those beside the
// stray.
spec fn has_one_stray(pulses: [Int], first: Int, real: Format, stray: Int) -> Bool {
  every i in max(first, 0)..pulses.size - 1 {
    i == stray - 1 or i == stray or every format: Format {
      format == real or not formats.is_within_400_ppm(pulses[i + 1] - pulses[i], format)
    }
  }
}

// The same, with no assumption about which formats the gaps fit. At any tolerance that's accepted,
// with jitter of up to a fifth of it, and by a clock that's up to 400 ppm off, neither that jitter
// nor a lone stray makes the driver report or set another format.
pub fn run_frame_with_jitter(edit driver: Driver, real: Format, source: Source) uses Camera {
  spec first = (old driver).heard().pulses.size - 3
  spec before = (old driver).format()
  spec jitter = (old driver).settings.tolerance_ns * ticks_per_ns / 5

  claim if formats.fits(real, source.period)
      and came_from(driver.heard().pulses, first, source, jitter) {
    (driver.format() == before or driver.format() == real)
      and every Camera.set_format(format) returned _ { before == format or format == real }
  }

  _ = driver.on_frame()
  proof jitter_shows_nothing(
    driver.heard().pulses,
    first + 3,
    real,
    source,
    driver.settings.tolerance_ns,
    driver.format() else real,
  )
}

// A reference with a steady period. Pulse number `stray` isn't one of its own, and came either as
// well as those or in place of one.
pub data Source { period: Int, stray: Int, is_stray_extra: Bool }

// Whether the real pulses from number `first` on were as far apart as their beats, give or take
// the jitter of each. That's only needed of those that are among four in a row.
spec fn came_from(pulses: [Int], first: Int, source: Source, jitter: Int) -> Bool {
  every i in max(first, 0)..pulses.size {
    every j in i + 1..min(i + 4, pulses.size) { is_on_beats(pulses, i, j, source, jitter) }
  }
}

spec fn is_on_beats(pulses: [Int], i: Int, j: Int, source: Source, jitter: Int) -> Bool {
  beats = j - i - Int(source.is_stray_extra and i < source.stray < j)
  i == source.stray
    or j == source.stray
    or (0 <= i < j < pulses.size
      and (pulses[j] - pulses[i] - beats * source.period).abs() <= 2 * jitter)
}

proof fn jitter_shows_nothing(
  pulses: [Int],
  first: Int,
  real: Format,
  source: Source,
  tolerance_ns: ToleranceNs,
  shown: Format,
) {
  claim if formats.fits(real, source.period)
      and came_from(pulses, first - 3, source, tolerance_ns * ticks_per_ns / 5)
      and shows_format(pulses, first, shown) {
    shown == real
  }
}

// No new frame is safe in another format than the last four pulses show, such as 25 on a reference
// of 50. The exception is twice their rate, since the camera may just have lost every other pulse.
pub fn run_frame_in_rhythm(edit driver: Driver, real: Format) -> Status uses Camera {
  spec last_start = (old driver).heard().origin

  claim if result.is_safe
      and driver.heard().origin != last_start
      and has_rhythm(driver.heard().pulses, driver.heard().pulses.size - 1, 3, real) {
    last Camera.frame returned now and (now.format == real or formats.is_twice(now.format, real))
  }

  driver.on_frame()
}

// Four clean pulses are enough to recognize any format, by a clock that's up to 400 ppm off.
pub fn hear_four_pulses(real: Format, gaps: [Int; 3]) -> Format? {
  claim if gaps.all(gap => formats.is_within_400_ppm(gap, real)) { result == real }

  var detector = Detector.new()
  detector.hear_gap(gaps[0])
  detector.hear_gap(gaps[1])
  detector.hear_gap(gaps[2])
  detector.format
}

// What the driver saw of one frame, or of several if it missed calls, and how much the cable delay
// was then raised by.
pub data Seen { step: Step, measured: FrameError?, raised: FrameError }

// The reference has a steady period, and `late` has how late each frame really was, and then the
// present one. However many pulses were lost, the camera was steered and the delay was changed, a
// frame that the evidence shows to be within tolerance really is.
pub fn weigh_frames(
  frames: [Seen],
  late: [Int],
  period: Int,
  jitter: Margin,
  tolerance: FrameError,
) -> Bool {
  require late.size == frames.size + 1
  proved require every i, frame in frames {
    was_seen_fairly(frame, late[i], late[i + 1], period, jitter)
  }

  claim if result { late[frames.size].abs() <= tolerance }

  var evidence = Evidence.new()
  spec var last_error = 0
  for i, frame in frames {
    invariant evidence.agrees_with(Truth { period, jitter, lateness: late[i], last_error })

    evidence.add(frame.step, frame.measured)
    evidence = evidence.shifted(frame.raised)
    spec last_error = if frame.measured is some(measured) { measured - late[i] } else { last_error }
  }

  proof weighing.is_sound(
    evidence,
    Truth { period, jitter, lateness: late[frames.size], last_error },
    tolerance,
    jitter,
  )
  evidence.shows_within(tolerance, jitter)
}

// Whether a frame was measured to within the jitter, if at all, and timed to within its slack.
spec fn was_seen_fairly(frame: Seen, late: Int, next_late: Int, period: Int, jitter: Int) -> Bool {
  real_ticks = frame.step.frames * period + next_late - frame.raised - late
  (frame.step.ticks - real_ticks).abs() <= frame.step.slack
    and if frame.measured is some(measured) { (measured - late).abs() <= jitter }
}

// One frame that had both pulses: how late the backup really was, and what its pulses showed.
pub data Pair { real: Int, seen: Offset, counts: Bool }

// A backup that drifts by twice the tolerance in 100 frames or fewer is never ready, with jitter of
// up to a fifth of the tolerance on each input. Frames with no pair only add to its drift.
pub fn measure_a_drift(pairs: [Pair], is_slow: Bool, tolerance: Tolerance) -> Bool {
  proved require every pair in pairs { 5 * (pair.seen - pair.real).abs() <= 2 * tolerance }
  proved require every i in 1..pairs.size {
    100 * gained(pairs[i - 1].real, pairs[i].real, is_slow) >= 2 * tolerance
  }

  claim not result

  var offsets = Meter.new(tolerance)
  for i, pair in pairs {
    invariant if offsets.pairs > 0 {
      i > 0
        and 50 * gained(offsets.anchor, pairs[i - 1].real, is_slow)
          >= (offsets.pairs - 21) * tolerance
    }

    if offsets.offset is none { offsets.start(pair.seen) }
    offsets.hear_pair(pair.seen, pair.counts)
    if offsets.is_ready() { return true }
  }

  false
}

spec fn gained(from: Int, to: Int, is_slow: Bool) -> Int {
  if is_slow { to - from } else { from - to }
}
