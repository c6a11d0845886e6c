// Arithmetic on the camera's timestamps.

import ./format { ticks_per_ns }
import ./lock { Verdict }
import ./settings { CableDelay, Trim }
import ./steering { Rate }
import ./tracker { Time, stray_margin_ns }

// Timestamps that are further apart than this, which is many frames, can't be related.
const max_gap_ns = 500_000_000

// Returns the nanoseconds from one timestamp to another, even if the counter wrapped between them.
pub fn ns_between(from: u64, to: u64) -> Int? {
  gap = Int.wrap(to -% from)
  if -max_gap_ns <= gap <= max_gap_ns { gap } else { none }
}

// Returns what the camera's clock would have counted between two timestamps if it had no trim.
pub fn untrimmed_ticks(from: u64, to: u64, trim: Trim) -> Time? {
  ticks = try ns_between(from, to) * ticks_per_ns
  ticks - ticks * trim / (1_000_000_000 + trim)
}

// Checks one frame against the pulses themselves, so that lock never rests on a prediction alone.
// The frame is in step if a pulse arrives one cable delay after its start.
pub type FrameCheck {
  pub readonly start: u64,
  pub readonly cable_delay_ns: CableDelay,

  // How far from that time the nearest pulse was.
  pub readonly nearest_ns: Size? = none,
  first_trim: Trim,
}

pub fn FrameCheck.new(start: u64, cable_delay_ns: CableDelay, trim: Trim) -> FrameCheck {
  FrameCheck { start, cable_delay_ns, first_trim: trim }
}

pub fn FrameCheck.hear(edit self, pulse: u64) {
  distance = ((ns_between(@start, pulse) else return) - @cable_delay_ns).abs()
  if @nearest_ns is some(nearest) and nearest <= distance { return }
  @nearest_ns = distance
}

// `last_trim` is the one that the frame ended with.
pub fn FrameCheck.verdict(
  self,
  tolerance_ns: Size,
  last_trim: Trim,
  matching_trim: Rate,
) -> Verdict {
  nearest = @nearest_ns else return :unmeasured

  // One that's this far off is a stray, and the frame's own pulse was lost.
  if nearest > tolerance_ns + stray_margin_ns { return :unmeasured }

  // A clock that's being pulled miscounts the cable delay, which matters on a very long cable.
  pull = max((@first_trim - matching_trim).abs(), (last_trim - matching_trim).abs())
  doubt_ns = @cable_delay_ns * pull / 1_000_000_000
  if nearest + doubt_ns <= tolerance_ns { :within } else { :outside }
}
