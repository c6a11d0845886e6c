// The digital phase-locked loop. It predicts when the reference's next pulse is due, and corrects
// both that time and its idea of the period by each pulse that it hears.
//
// Its times are by the camera's untrimmed clock, so steering the camera doesn't disturb it. They
// count from the start of the camera's current frame, so they never grow.

import ./drift { DriftEstimate }
import ./evidence { Unmeasured }
import ./format as formats { Format, Period, ticks_per_ns, ticks_per_second }
import ./lock { CoastFrames }
import ./tally { Tally }
import ./tolerance { PulseError, Tolerance, max_jitter, max_pulse_error, window }

// Ticks from the start of the camera's current frame.
pub type Time = Int where -ticks_per_second <= it <= ticks_per_second

// As far apart as two inputs' pulses can be, with their cables.
pub type Span = Int where -ticks_per_second / 32 <= it <= ticks_per_second / 32

// When a pulse is due, by a loop or for another input.
type Beat = Int where -3 * ticks_per_second <= it <= 3 * ticks_per_second

pub type Tracker {
  pub readonly format: Format,
  pub readonly period: Period,

  // When the next pulse is due.
  pub readonly due: Int where -2 * ticks_per_second <= it <= 2 * ticks_per_second,

  tolerance: Tolerance,

  // How late the pulse that's nearest to `due` was, of those heard so far.
  nearest: PulseError? = none,

  pub readonly drift: DriftEstimate = DriftEstimate.new(),
  pub readonly tally: Tally,
}

// Starts from four pulses that were `period` apart, of which the last was at `pulse`.
pub fn Tracker.new(format: Format, period: Period, pulse: Time, tolerance: Tolerance) -> Tracker {
  Tracker { format, period, due: pulse + period, tolerance, tally: Tally.new() }
}

// How many frames the period can be trusted for, up to `wanted`, by a camera that's this late.
pub fn Tracker.coast_limit(self, wanted: CoastFrames, lateness: Time) -> CoastFrames {
  @drift.coast_limit(wanted, lateness.abs(), @tolerance)
}

// How far a drifting crystal may take the beat, in this many frames after a pulse.
pub fn Tracker.drift_over(self, frames: Unmeasured) -> Size {
  @drift.drift_over(frames, @format, @tolerance)
}

// Whether its pulses have all come lately, and shown little jitter and no drift.
pub fn Tracker.is_calm(self) -> Bool { not @drift.is_stale() and @drift.is_quiet(@tolerance) }

pub fn Tracker.hear(edit self, pulse: Time) {
  @pass_beats_before(pulse)
  offset = pulse - @due
  @tally.count_pulse(is_stray: offset.abs() > @tolerance)
  if not (-window(@tolerance) <= offset <= window(@tolerance)) { return }
  @tally.count_near_pulse(is_early: -offset > @max_jitter_lead())

  // A stray may come just before the real pulse, so nothing is learned until the window has closed.
  if @nearest is some(other) and other.abs() <= offset.abs() { return }
  @nearest = offset
}

// Takes what seems to be an echo of `pulse`, and returns whether that makes the beat count as lost.
// If the pulse was early and the echo is on the beat, then either a stray came just before the real
// pulse, or the reference has moved. So neither is believed, until four in a row have been early.
pub fn Tracker.hear_echo(edit self, pulse: Time, echo: Time, was_ringing: Bool) -> Bool {
  // An echo never gives the loop a time to learn from.
  claim identical(self, Tracker { ..old self, nearest: if result { none } else { old @nearest } })

  // Real pulses often come before a rough prediction. Leaving those out on a cable that rings would
  // hold up the lock, and bias the loop toward the echo.
  max_lead = if was_ringing and @drift.is_rough(@tolerance) {
    @tolerance
  } else {
    @max_jitter_lead()
  }

  lead = @due - pulse
  is_disputed = lead > max_lead
    and (echo - @due).abs() <= min(lead, @tolerance)
    and not @tally.keeps_coming_early()
  if is_disputed { @nearest = none }
  is_disputed
}

// For when the clock may have miscounted. It's taken like a long outage, so the next pulse only
// sets the phase.
pub fn Tracker.doubt_phase(edit self) { @drift.assume_long_outage() }

// Moves the origin of time to the start of the camera's next frame.
pub fn Tracker.advance(edit self, elapsed: Time) {
  require elapsed >= 0

  @pass_beats_before(elapsed)
  @due -= elapsed
}

// How many ticks the untrimmed clock counts in this many of the reference's own.
pub fn Tracker.by_clock(self, span: Span) -> Time {
  exact = formats.period(@format)
  span + span / ticks_per_ns * (@period - exact) / (exact / ticks_per_ns)
}

// How long after its own nearest beat this time is. It's negative if it's before.
pub fn Tracker.after_nearest_beat(self, time: Beat) -> Int {
  (time - @due + @period / 2).floor_mod(@period) - @period / 2
}

// Whether this time is halfway between two beats, as nearly as a pulse has to be on one.
pub fn Tracker.is_halfway(self, time: Time) -> Bool {
  @after_nearest_beat(time + @period / 2).abs() <= window(@tolerance)
}

// Takes over what another input's loop has learned, whose beat is `lead` before this one's. The
// tally is of its own input, and is kept.
pub fn Tracker.follow(edit self, other: Tracker, lead: Time) {
  claim @format == old @format and @tally == old @tally

  // No beat is skipped or passed twice. None is due a second ahead, but any other would do then.
  near = @due.clamp(-ticks_per_second, ticks_per_second)
  due = near
    + (other.due + lead - near + other.period / 2).floor_mod(other.period)
    - other.period / 2
  if @nearest is some(offset) {
    moved = offset + @due - due
    @nearest = if moved.abs() <= window(@tolerance) { moved } else { none }
  }

  (@due, @period, @drift) = (due, other.period, other.drift)
}

// A loop for an input whose own pulses haven't shown it a beat.
pub fn Tracker.unheard(format: Format, tolerance: Tolerance) -> Tracker {
  period = formats.period(format)
  Tracker { format, period, due: period / 2, tolerance, tally: Tally.unheard() }
}

// Jitter may make a pulse early, and may have misled the prediction by as much again.
fn Tracker.max_jitter_lead(self) -> PulseError { 2 * max_jitter(@tolerance) }

fn Tracker.pass_beats_before(edit self, now: Time) {
  claim @due >= now - max_pulse_error

  while @due + window(@tolerance) < now {
    decreases now - @due

    // With no pulse to correct it, the loop coasts at the period that it has learned.
    offset = @nearest.take()
    if offset is none { @drift.miss() }
    correction = if offset is some(late) { @learn(late) } else { 0 }
    @due += correction + @period
    @tally.count_beat(offset, @tolerance)
  }
}

// Corrects the period, and returns the correction to the phase. These gains fit a straight line to
// the pulses by least squares, which settles as fast as the jitter allows.
fn Tracker.learn(edit self, late: PulseError) -> PulseError {
  claim @due == old @due

  // The gains expect a pulse on most beats. They'd take the drift of a long outage for one frame's,
  // and spoil the period. So the first pulse after it only sets the phase.
  if not @drift.learn(late, @tolerance) { return late }

  memory = @drift.memory()
  scale = memory * (memory + 1)

  // A reference that drifts out of its format isn't followed there.
  period = @period + late * 6 / scale
  if formats.fits(@format, period) { @period = period }

  late * (4 * memory - 2) / scale
}
