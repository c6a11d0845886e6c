// All that the driver knows of the reference. The detector finds its rhythm, and hands that to the
// tracker, which follows it until it moves.

import ./detector { Detector }
import ./format { Format }
import ./tracker { Time, Tolerance, Tracker }

pub type Reference {
  pub readonly detector: Detector = Detector.new(),
  pub readonly tracker: Tracker? = none,
  last_pulse: Time? = none,
  tolerance: Tolerance,
}
  // The beat that's followed is always in the detected format.
  claim if @tracker is some(found) { @detector.format == found.format }

pub fn Reference.new(tolerance: Tolerance) -> Reference { Reference { tolerance } }

pub fn Reference.format(self) -> Format? { @detector.format }

pub fn Reference.hear(edit self, pulse: Time) {
  // A pulse with none before it counts as a gap that fits no format.
  @detector.hear_gap(if @last_pulse is some(last) { pulse - last } else { Int.max_value() })
  @last_pulse = pulse
  if edit @tracker is some(current) { current.hear(pulse) }

  // A steady rhythm that the tracker isn't following is a new reference, or one that has jumped.
  format = @detector.format else return
  period = @detector.steady_period() else return
  is_followed = @tracker is some(found) and found.format == format and not found.has_lost_the_beat()
  if not is_followed { @tracker = Tracker.new(format, period, pulse, @tolerance) }
}

// Moves the origin of time to the start of the camera's next frame.
pub fn Reference.advance(edit self, elapsed: Time) {
  require elapsed >= 0

  if edit @tracker is some(current) { current.advance(elapsed) }

  // A pulse that's too old to be a Time is many frames old, and so of no use to the detector.
  if @last_pulse is some(last) { @last_pulse = Time.of(last - elapsed) }
}

// For when it isn't known how much time has passed. The format is kept.
pub fn Reference.forget_timing(edit self) {
  @tracker = none
  @last_pulse = none
}
