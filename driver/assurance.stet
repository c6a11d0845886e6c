// Decides whether a frame is surely in step, even if the jitter was at its worst.
//
// The evidence does the part that's proved. This adds room for what it leaves out: a clock that's
// being pulled, the error in the backup's offset, and a crystal that drifts.

import ./ended { Ended, offset_doubt }
import ./evidence { Evidence, FrameError, Margin, measurement_life }
import ./format { ticks_per_ns }
import ./lock { CoastFrames }
import ./settings { Settings, tolerance_of }
import ./steering { Position, is_close }
import ./tolerance { max_jitter }
import ./tracker { Tracker }

pub type Assurance {
  pub readonly evidence: Evidence = Evidence.new(),

  // For how many more of the main's pulses the evidence may still rest on one of the backup's.
  rests_on_backup: Int where 0 <= it <= measurement_life = 0,
}

pub fn Assurance.new() -> Assurance { Assurance {} }

// Takes the frame that just ended, or starts again if that can't be relied on.
pub fn Assurance.update(edit self, ended: Ended?, settings: Settings) {
  // A big change of trim leaves so much doubt that it's better to start again after it.
  if ended is some(last) and last.step.slack <= max_jitter(tolerance_of(settings)) / 2 {
    @add(last, settings)
  } else {
    self = Assurance.new()
  }
}

pub fn Assurance.add(edit self, ended: Ended, settings: Settings) {
  // The evidence may have started again by itself, and then has none of the backup's pulses.
  if @evidence.age() == 0 { @rests_on_backup = 0 }

  lateness = ended.check.lateness(settings.tolerance_ns)
  @evidence.add(ended.step, lateness)
  if ended.is_by_backup {
    @rests_on_backup = measurement_life
  } else if @rests_on_backup > 0 and lateness is not none {
    @rests_on_backup -= 1
  }
}

// For when every frame turns out to have been this much later than it was measured.
pub fn Assurance.shift(edit self, later: FrameError) { @evidence = @evidence.shifted(later) }

// Whether the frame in progress has to be within tolerance. `position` is where `beat` puts it, and
// the clock may have miscounted the cable's delay by `miscount_ns`.
pub fn Assurance.is_sure(
  self,
  beat: Tracker,
  position: Position,
  miscount_ns: Size,
  settings: Settings,
) -> Bool {
  claim if result {
    is_close(position, settings) and is_vouched_for(@evidence, settings)
  }

  if not is_close(position, settings) or miscount_ns > settings.tolerance_ns { return false }
  tolerance = tolerance_of(settings) - miscount_ns * ticks_per_ns
  jitter = max_jitter(tolerance_of(settings)) + @doubt(settings)
  @evidence.shows_within(tolerance, jitter) and @has_room_to_drift(beat, tolerance, jitter)
}

// Whether the present frame is shown to be within tolerance, for jitter of up to a fifth of that.
pub spec fn is_vouched_for(evidence: Evidence, settings: Settings) -> Bool {
  opaque

  tolerance = settings.tolerance_ns * ticks_per_ns
  evidence.shows_within(tolerance, tolerance / 5)
}

// The most lost pulses in a row that a camera in this position may stay safe through.
pub fn Assurance.coast_limit(
  self,
  beat: Tracker,
  position: Position,
  settings: Settings,
) -> CoastFrames {
  beat.coast_limit(settings.coast_frames, position.lateness.abs() + @doubt(settings))
}

// How much further than jitter a measurement may be off.
fn Assurance.doubt(self, settings: Settings) -> Margin {
  if @rests_on_backup > 0 { offset_doubt(settings) } else { 0 }
}

// The evidence takes the clocks to keep their rates. That's only near enough while every pulse
// comes and the loop is quiet, since a drift then fits in the room that jitter isn't using.
fn Assurance.has_room_to_drift(self, beat: Tracker, tolerance: Margin, jitter: Margin) -> Bool {
  if @evidence.age() == 1 and beat.is_calm() { return true }
  room = Margin.of(tolerance - beat.drift_over(@evidence.age())) else return false

  // The loop's period is more recent than the evidence's, but is rough just after it has restarted.
  if beat.drift.is_stale() and beat.drift.is_young() and not @evidence.shows_within(room, jitter) {
    return false
  }

  @evidence.worst_at(beat.period) is some(worst) and worst + jitter <= room
}
