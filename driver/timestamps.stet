// Arithmetic on the camera's timestamps.

import ./format { ticks_per_ns }
import ./lock { Verdict }
import ./settings { Trim }
import ./tracker { Time, stray_margin_ns }

// Timestamps that are further apart than this, which is many frames, can't be related.
const max_gap_ns = 500_000_000

// Returns the nanoseconds from one timestamp to another, even if the counter wrapped between them.
pub fn ns_between(from: u64, to: u64) -> Int? {
  gap = Int.wrap(to -% from)
  if -max_gap_ns <= gap <= max_gap_ns { gap } else { none }
}

// Returns what the camera's clock would have counted between two timestamps if it had no trim.
pub fn untrimmed_ticks(from: u64, to: u64, trim: Trim) -> Time? {
  ticks = try ns_between(from, to) * ticks_per_ns
  ticks - ticks * trim / (1_000_000_000 + trim)
}

// Checks one frame against the pulses themselves, so that lock never rests on a prediction alone.
pub type FrameCheck {
  pub readonly start: u64,

  // The frame is in step if a pulse arrives one cable delay after its start.
  pub readonly pulse_due: u64,
  pub readonly nearest_ns: Int? = none,
}

pub fn FrameCheck.new(start: u64, cable_delay_ns: Size) -> FrameCheck {
  FrameCheck { start, pulse_due: start +% u64(cable_delay_ns) }
}

pub fn FrameCheck.hear(edit self, pulse: u64) {
  offset = ns_between(@pulse_due, pulse) else return
  if @nearest_ns is some(nearest) and nearest <= offset.abs() { return }
  @nearest_ns = offset.abs()
}

pub fn FrameCheck.verdict(self, tolerance_ns: Size) -> Verdict {
  nearest = @nearest_ns else return :unmeasured
  if nearest <= tolerance_ns { return :within }

  // One that's further off is a stray, and this frame's own pulse was lost.
  if nearest <= tolerance_ns + stray_margin_ns { :outside } else { :unmeasured }
}
