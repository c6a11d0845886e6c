// The digital phase-locked loop. It predicts when the reference's next pulse is due, and corrects
// both that time and its idea of the period by each pulse that it hears.
//
// Its times are by the camera's untrimmed clock, so steering the camera doesn't disturb it. They
// count from the start of the camera's current frame, so they never grow.

import ./evidence { Unmeasured }
import ./format as formats { Format, Period, ticks_per_ns, ticks_per_second }
import ./lock { CoastFrames }
import ./tally { Tally, pulses_to_start }
import ./tolerance { Tolerance, max_jitter, max_window_ns, window }

// Ticks from the start of the camera's current frame.
pub type Time = Int where -ticks_per_second <= it <= ticks_per_second

// As far apart as two inputs' pulses can be, with their cables.
pub type Span = Int where -ticks_per_second / 32 <= it <= ticks_per_second / 32

// When a pulse is due, by a loop or for another input.
type Beat = Int where -3 * ticks_per_second <= it <= 3 * ticks_per_second

// The loop starts with high gains, and lowers them until it's averaging over this many pulses. More
// would filter jitter better, but lag further behind a clock that's warming up.
const max_memory = 32

// Its error is averaged over about this many pulses, and takes this many to show a lag in full.
const error_memory = 16
const pulses_to_settle = 75

// Its error is also averaged with its sign, over about this many. That shows a lag sooner.
const bias_memory = 8

// The period goes uncorrected through a lost pulse, and is slower to catch up after several. So
// each counts as this many frames of its age, and each pulse that comes takes one off.
const staleness_per_loss = 3

// The limit on coasting is too rough to refuse this few lost pulses. `drift_over` decides on those.
const min_coast = 4

pub type Tracker {
  pub readonly format: Format,
  pub readonly period: Period,

  // When the next pulse is due.
  pub readonly due: Int where -2 * ticks_per_second <= it <= 2 * ticks_per_second,

  tolerance: Tolerance,

  // How late the pulse that's nearest to `due` was, of those heard so far.
  nearest: Offset? = none,

  // How many pulses it has learned from, and how far they've been from its prediction on average.
  heard: Int where pulses_to_start <= it <= pulses_to_settle = pulses_to_start,
  error: Int where 0 <= it <= max_offset = 0,

  // How late they've been on average. Jitter cancels out of this, and a drifting crystal doesn't.
  bias: Offset = 0,

  // How much later than `due` the next pulse is likely to be, since the loop trails a drift.
  pub readonly shortfall: Offset = 0,

  // How many frames older than usual its period is, since pulses were lost.
  staleness: Int where 0 <= it <= max_memory = 0,

  // Beats in a row that had no pulse to learn from.
  silence: Int where 0 <= it <= max_memory + 1 = 0,

  pub readonly tally: Tally,
}

const max_offset = max_window_ns * ticks_per_ns

type Offset = Int where -max_offset <= it <= max_offset

// Starts from four pulses that were `period` apart, of which the last was at `pulse`.
pub fn Tracker.new(format: Format, period: Period, pulse: Time, tolerance: Tolerance) -> Tracker {
  Tracker { format, period, due: pulse + period, tolerance, tally: Tally.new() }
}

// How many frames the period can be trusted for, up to `wanted`, by a camera that's already this
// late. It's an estimate, which test/warming.stet checks.
pub fn Tracker.coast_limit(self, wanted: CoastFrames, lateness: Time) -> CoastFrames {
  // A third of the tolerance is left for the jitter in the prediction.
  room = max(@tolerance * 2 / 3 - lateness.abs(), 0)

  // If each frame is d longer than the last, the lag is about d * heard * heard / 32, and n frames
  // after the period was right, the prediction is d * n * n / 2 out. The period is a mean, so it's
  // already some frames old.
  frames = (room * @heard * @heard / (16 * @lag())).isqrt()
  age = min(@heard, 40) / 2
  min(wanted, max(frames - age, min_coast))
}

// Whether it has yet to make up for pulses that were lost.
pub fn Tracker.is_stale(self) -> Bool { @staleness > 0 }

// Whether it has learned from too few pulses to be at its lowest gains.
pub fn Tracker.is_young(self) -> Bool { @heard < max_memory }

// Whether its pulses have been as near as half of the allowed jitter would leave them, with no lag.
pub fn Tracker.is_quiet(self) -> Bool { @error <= max_jitter(@tolerance) / 4 }

// How far a drifting crystal may take the beat from where the period puts it, in this many frames
// after a pulse. It's an estimate, which test/lossy_drift.stet and test/while_warming.stet check.
pub fn Tracker.drift_over(self, frames: Unmeasured) -> Size {
  // These are how much longer each frame is than the last, as in `coast_limit`. The mean error
  // trails a lag that's growing, so the bias is added. README.md allows as many ppb a second as the
  // tolerance has nanoseconds.
  shown = 32 * (@lag() + @bias.abs()) / (@heard * @heard)
  fastest =
    (@tolerance * @format.seconds * @format.seconds).ceil_div(@format.frames * @format.frames)

  age = @memory() * 3 / 4 + @staleness
  twice_the_sum = frames * (frames + 2 * age)
  (likely, most) = (shown * twice_the_sum / 2, fastest * twice_the_sum / 2)
  if @is_quiet() { return min(likely, most) }

  // Jitter leaves the period a little off, and this is five standard deviations of that. It can
  // also hide a drift that has just begun, so a frame of the fastest is always allowed for.
  noise = @tolerance / 128
  max(min(likely, most + noise), fastest * (age + 1) + noise)
}

pub fn Tracker.hear(edit self, pulse: Time) {
  @pass_beats_before(pulse)
  offset = pulse - @due
  @tally.count_pulse(is_stray: offset.abs() > @tolerance)
  if not (-window(@tolerance) <= offset <= window(@tolerance)) { return }
  @tally.count_near_pulse(is_early: -offset > @max_jitter_lead())

  // A stray may come just before the real pulse, so nothing is learned until the window has closed.
  if @nearest is some(other) and other.abs() <= offset.abs() { return }
  @nearest = offset
}

// Takes what seems to be an echo of `pulse`, and returns whether that makes the beat count as lost.
// If the pulse was early and the echo is on the beat, then either a stray came just before the real
// pulse, or the reference has moved. So neither is believed, until four in a row have been early.
pub fn Tracker.hear_echo(edit self, pulse: Time, echo: Time, was_ringing: Bool) -> Bool {
  // An echo never gives the loop a time to learn from.
  claim identical(self, Tracker { ..old self, nearest: if result { none } else { old @nearest } })

  // Real pulses often come before a rough prediction. Leaving those out on a cable that rings would
  // hold up the lock, and bias the loop toward the echo.
  is_rough = @is_young() or @silence > max_memory or @error > max_jitter(@tolerance)
  max_lead = if is_rough and was_ringing { @tolerance } else { @max_jitter_lead() }

  lead = @due - pulse
  is_disputed = lead > max_lead
    and (echo - @due).abs() <= min(lead, @tolerance)
    and not @tally.keeps_coming_early()
  if is_disputed { @nearest = none }
  is_disputed
}

// For when the clock may have miscounted. It's taken like a long outage, so the next pulse only
// sets the phase.
pub fn Tracker.doubt_phase(edit self) { @silence = max_memory + 1 }

// Moves the origin of time to the start of the camera's next frame.
pub fn Tracker.advance(edit self, elapsed: Time) {
  require elapsed >= 0

  @pass_beats_before(elapsed)
  @due -= elapsed
}

// How many ticks the untrimmed clock counts in this many of the reference's own.
pub fn Tracker.by_clock(self, span: Span) -> Time {
  exact = formats.period(@format)
  span + span / ticks_per_ns * (@period - exact) / (exact / ticks_per_ns)
}

// How long after its own nearest beat this time is. It's negative if it's before.
pub fn Tracker.lag_of(self, time: Beat) -> Int {
  (time - @due + @period / 2).floor_mod(@period) - @period / 2
}

// Whether this time is halfway between two beats, as nearly as a pulse has to be on one.
pub fn Tracker.is_halfway(self, time: Time) -> Bool {
  @lag_of(time + @period / 2).abs() <= window(@tolerance)
}

// Takes over what another input's loop has learned, whose beat is `lead` before this one's. The
// tally is of its own input, and is kept.
pub fn Tracker.follow(edit self, other: Tracker, lead: Time) {
  claim @format == old @format and @tally == old @tally

  // No beat is skipped or passed twice. None is due a second ahead, but any other would do then.
  near = @due.clamp(-ticks_per_second, ticks_per_second)
  due = near
    + (other.due + lead - near + other.period / 2).floor_mod(other.period)
    - other.period / 2
  if @nearest is some(offset) {
    moved = offset + @due - due
    @nearest = if moved.abs() <= window(@tolerance) { moved } else { none }
  }

  (@due, @period) = (due, other.period)
  (@heard, @error, @silence) = (other.heard, other.error, other.silence)
  (@bias, @shortfall, @staleness) = (other.bias, other.shortfall, other.staleness)
}

// A loop for an input whose own pulses haven't shown it a beat.
pub fn Tracker.unheard(format: Format, tolerance: Tolerance) -> Tracker {
  period = formats.period(format)
  Tracker { format, period, due: period / 2, tolerance, tally: Tally.unheard() }
}

fn Tracker.memory(self) -> Int { min(@heard, max_memory) }

// The loop lags behind a warming crystal. Jitter can't be told from that, so all of the error is
// taken for lag, with a little more for what an early miscount may hide.
fn Tracker.lag(self) -> Int { @error + @tolerance.ceil_div(60) }

// Jitter may make a pulse early, and may have misled the prediction by as much again.
fn Tracker.max_jitter_lead(self) -> Offset { 2 * max_jitter(@tolerance) }

fn Tracker.pass_beats_before(edit self, now: Time) {
  claim @due >= now - max_offset

  while @due + window(@tolerance) < now {
    decreases now - @due

    // With no pulse to correct it, the loop coasts at the period that it has learned.
    offset = @nearest.take()
    correction = if offset is some(late) { @learn(late) } else { 0 }
    @due += correction + @period
    @silence = if offset is none { min(@silence + 1, max_memory + 1) } else { 0 }
    @tally.count_beat(offset, @tolerance)
  }
}

// Corrects the period, and returns the correction to the phase. These gains fit a straight line to
// the pulses by least squares, which settles as fast as the jitter allows.
fn Tracker.learn(edit self, late: Offset) -> Offset {
  claim @due == old @due

  @staleness = (@staleness + staleness_per_loss * @silence - 1).clamp(0, max_memory)

  // The gains expect a pulse on most beats. They'd take the drift of a long outage for one frame's,
  // and spoil the period. So the first pulse after it only sets the phase, and learning starts
  // over.
  if @silence > @memory() {
    (@heard, @error, @bias, @shortfall) = (pulses_to_start, 0, 0, 0)
    return late
  }

  @error += (late.abs() - @error) / error_memory
  @bias += (late - @bias) / bias_memory
  @heard = min(@heard + 1, pulses_to_settle)
  @shortfall = @next_shortfall(late)
  memory = @memory()
  scale = memory * (memory + 1)

  // A reference that drifts out of its format isn't followed there.
  period = @period + late * 6 / scale
  if formats.fits(@format, period) { @period = period }

  late * (4 * memory - 2) / scale
}

// The loop trails a drifting crystal, and the steering trails the loop. Together they'd leave a
// backup too little of the tolerance, so the camera aims past the loop by what the bias shows.
fn Tracker.next_shortfall(self, late: Offset) -> Offset {
  // A drift keeps every pulse near the bias. After a stray or a move, they're far beyond it at
  // first, and then cross to the other side.
  if @is_young() or (late - @bias).abs() > @bias.abs() { return 0 }

  // A bias that jitter could have made is left out, and the fastest drift needs no more than this.
  shown = (@bias.abs() - @tolerance / 8).clamp(0, @tolerance / 5)

  // It grows no faster than a drift's lag does, so it's still small when they cross.
  @bias.sign() * min(shown, @shortfall.abs() + @tolerance / 128)
}
