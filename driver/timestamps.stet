// Arithmetic on the camera's timestamps.

import ./evidence { FrameError, Step, Stretch }
import ./format as formats { Format, ticks_per_ns }
import ./lock { Verdict }
import ./settings { CableDelay, Trim }
import ./steering { Rate }
import ./tolerance { ToleranceNs, max_window_ns, window_ns }
import ./tracker { Time }

// Timestamps that are further apart than this, which is many frames, can't be related.
const max_gap_ns = 500_000_000

// Noise on a cable mustn't keep the driver reading forever. Any more wait for the next frame.
pub const max_pulses_per_frame = 64

// The driver is called, and so sets the trim, up to this long after a frame begins.
pub const max_latency_ns = 1_000_000

// Returns the nanoseconds from one timestamp to another, even if the counter wrapped between them.
pub fn ns_between(from: u64, to: u64) -> Int? {
  gap = Int.wrap(to -% from)
  if -max_gap_ns <= gap <= max_gap_ns { gap } else { none }
}

// Returns what the camera's clock would have counted between two timestamps if it had no trim.
pub fn untrimmed_ticks(from: u64, to: u64, trim: Trim) -> Time? {
  spec gap_ns = Int.wrap(to -% from)

  claim (result is none) == (gap_ns.abs() > 500_000_000)
  claim if result is some(ticks) {
    (ticks * (1_000_000_000 + trim) - gap_ns * ticks_per_ns * 1_000_000_000).abs()
      < 1_000_000_000 + trim
  }

  ticks = try ns_between(from, to) * ticks_per_ns
  ticks - ticks * trim / (1_000_000_000 + trim)
}

type Miss = Int where -2 * max_gap_ns <= it <= 2 * max_gap_ns

// Checks one frame against the pulses themselves, so that lock never rests on a prediction alone.
// The frame is in step if a pulse arrives one cable delay after its start.
pub type FrameCheck {
  pub readonly start: u64,
  pub readonly cable_delay_ns: CableDelay,

  // How long after that time the nearest pulse came. It's negative if the frame began late.
  pub readonly miss_ns: Miss? = none,

  // Whether that pulse may have been a stray, which hid the frame's own among its echoes.
  pub readonly is_disputed: Bool = false,
  pub readonly first_trim: Trim,
}
  claim if @arrival_ns() is some(ns) { ns.abs() <= max_gap_ns }

pub fn FrameCheck.new(start: u64, cable_delay_ns: CableDelay, trim: Trim) -> FrameCheck {
  FrameCheck { start, cable_delay_ns, first_trim: trim }
}

// How far the nearest pulse was from its time, either way.
pub spec fn FrameCheck.nearest_ns(self) -> Int? { (try @miss_ns).abs() }

pub fn FrameCheck.hear(edit self, pulse: u64) {
  miss = (ns_between(@start, pulse) else return) - @cable_delay_ns
  if @miss_ns is some(best) and best.abs() <= miss.abs() { return }
  (@miss_ns, @is_disputed) = (miss, false)
}

// Takes what seemed to be an echo, but may have been the real pulse. It never times the frame.
pub fn FrameCheck.dispute(edit self, echo: u64) {
  miss = (ns_between(@start, echo) else return) - @cable_delay_ns
  if @miss_ns is some(best) and miss.abs() < best.abs() { @is_disputed = true }
}

// How long after the frame's start its nearest pulse came.
pub fn FrameCheck.arrival_ns(self) -> Int? { @cable_delay_ns + try @miss_ns }

// Measures the frame by another delay, with the pulse that it has already.
pub fn FrameCheck.set_cable_delay(edit self, delay_ns: CableDelay) {
  claim @cable_delay_ns == delay_ns and @arrival_ns() == (old self).arrival_ns()
  claim @start == old @start and @first_trim == old @first_trim and @is_disputed == old @is_disputed

  if @arrival_ns() is some(arrival) { @miss_ns = arrival - delay_ns }
  @cable_delay_ns = delay_ns
}

pub type PulseNs = Int where -max_window_ns <= it <= max_window_ns

// How long after the end of the cable delay its pulse came, unless that was lost. One that's
// outside the window is a stray.
pub fn FrameCheck.pulse_ns(self, tolerance_ns: ToleranceNs) -> PulseNs? {
  miss = try @miss_ns
  if miss.abs() > window_ns(tolerance_ns) or @is_disputed { none } else { miss }
}

// How late the frame began, in ticks, if it had a pulse within tolerance.
pub fn FrameCheck.lateness(self, tolerance_ns: ToleranceNs) -> FrameError? {
  miss = try @pulse_ns(tolerance_ns)
  if miss.abs() > tolerance_ns { none } else { -miss * ticks_per_ns }
}

// What went by from this frame's start to `end`, which is several frames if calls were missed. It's
// none if the two can't be related.
pub fn FrameCheck.step_to(self, end: u64, format: Format, last_trim: Trim) -> Step? {
  claim (result is not none)
    == (untrimmed_ticks(@start, end, last_trim) is some(ticks) and ticks > 0)
  claim if result is some(step) { @is_true_step(step, end, format, last_trim) }

  length = try ns_between(@start, end) * ticks_per_ns
  if length <= 0 { return none }
  period = formats.period(format)
  Stretch {
    frames: if 2 * length < 3 * period { 1 } else { (length + period / 2) / period },
    ticks: try untrimmed_ticks(@start, end, last_trim),

    // The frame is counted as if it had its last trim throughout, but it began with its first.
    slack: ((last_trim - @first_trim).abs() * max_latency_ns * ticks_per_ns).ceil_div(
      1_000_000_000
    ),
  }
}

// Whether `step` is what went by from this frame's start to `end`, with enough slack for a trim
// that changed up to 1 ms into the frame. In that long, each ppb makes a thousandth of a
// nanosecond.
pub spec fn FrameCheck.is_true_step(
  self,
  step: Step,
  end: u64,
  format: Format,
  last_trim: Trim,
) -> Bool {
  untrimmed_ticks(@start, end, last_trim) == step.ticks
    and is_covered(@start, end, format, step.frames)
    and 1000 * step.slack >= (last_trim - @first_trim).abs() * ticks_per_ns
}

// Whether the time from `start` to `end` is this many frames or less, to the nearest.
pub spec fn is_covered(start: u64, end: u64, format: Format, frames: Int) -> Bool {
  opaque

  0
    <= 2 * Int.wrap(end -% start) * format.frames
    <= (2 * frames + 1) * format.seconds * 1_000_000_000
}

// A frame is only `within` if it has to be, with its pulse's timestamp off by up to `jitter_ns`.
// `last_trim` is the one that the frame ended with.
pub fn FrameCheck.verdict(
  self,
  tolerance_ns: ToleranceNs,
  jitter_ns: Size,
  last_trim: Trim,
  matching_trim: Rate,
) -> Verdict {
  miss = @pulse_ns(tolerance_ns) else return :unmeasured
  worst_ns = miss.abs() + jitter_ns + @miscount_ns(last_trim, matching_trim)
  if worst_ns <= tolerance_ns { :within } else { :outside }
}

// A clock that's being pulled miscounts the cable delay, which matters on a very long cable.
pub fn FrameCheck.miscount_ns(self, last_trim: Trim, matching_trim: Rate) -> Size {
  pull = max((@first_trim - matching_trim).abs(), (last_trim - matching_trim).abs())
  @cable_delay_ns * pull / 1_000_000_000
}
