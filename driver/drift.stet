// Estimates how fast the camera's crystal is drifting, from how far the pulses have been from the
// loop's prediction. No proof covers the estimates, so the scripts test/drift_* check them.
//
// If each frame is d longer than the last, the loop trails the pulses by a lag of about
// d * heard * heard / 32. And n frames after its period was right, it's d * n * n / 2 out.

import ./evidence { Unmeasured }
import ./format { Format }
import ./lock { CoastFrames }
import ./tally { pulses_to_start }
import ./tolerance { PulseError, Tolerance, max_jitter, max_pulse_error }

// The 32 in that lag.
const lag_divisor = 32

// The loop starts with high gains, and lowers them until it's averaging over this many pulses. More
// would filter jitter better, but lag further behind a clock that's warming up.
const max_memory = 32

// Its error is averaged over about this many pulses, and takes this many to show a lag in full.
const error_memory = 16
const pulses_to_settle = 75

// Its error is also averaged with its sign, over about this many. That shows a lag sooner.
const bias_memory = 8

// The period is a mean, so it's already some frames old. `coast_limit` takes that for half of the
// pulses that were heard, up to this many frames, and `drift_over` for this share of the memory.
const max_period_age = 20
const period_age_percent = 75

// The period goes uncorrected through a lost pulse, and is slower to catch up after several. So
// each counts as this many frames of its age, and each pulse that comes takes one off.
const staleness_per_loss = 3

// The limit on coasting is too rough to refuse this few lost pulses. `drift_over` decides on those.
const min_coast = 4

// All that a loop learns from its pulses, apart from its beat and its period.
pub type DriftEstimate {
  // How many pulses it has learned from, and how far they've been from its prediction on average.
  heard: Int where pulses_to_start <= it <= pulses_to_settle = pulses_to_start,
  error: Int where 0 <= it <= max_pulse_error = 0,

  // How late they've been on average. Jitter cancels out of this, and a drifting crystal doesn't.
  bias: PulseError = 0,

  // How much later than predicted the next pulse is likely to be, since the loop trails a drift.
  pub readonly shortfall: PulseError = 0,

  // How many frames older than usual the period is, since pulses were lost.
  staleness: Int where 0 <= it <= max_memory = 0,

  // Beats in a row that had no pulse to learn from.
  silence: Int where 0 <= it <= max_memory + 1 = 0,
}

pub fn DriftEstimate.new() -> DriftEstimate { DriftEstimate {} }

// How many pulses the loop is averaging over.
pub fn DriftEstimate.memory(self) -> Int { min(@heard, max_memory) }

// Whether the loop has learned from too few pulses to be at its lowest gains.
pub fn DriftEstimate.is_young(self) -> Bool { @heard < max_memory }

// Whether it has yet to make up for pulses that were lost.
pub fn DriftEstimate.is_stale(self) -> Bool { @staleness > 0 }

// Whether the pulses have been as near as half of the allowed jitter would leave them, with no lag.
// On average, jitter puts a pulse half of its limit away.
pub fn DriftEstimate.is_quiet(self, tolerance: Tolerance) -> Bool {
  @error <= max_jitter(tolerance) / 4
}

// Whether the prediction may be further out than jitter would put it.
pub fn DriftEstimate.is_rough(self, tolerance: Tolerance) -> Bool {
  @is_young() or @silence > max_memory or @error > max_jitter(tolerance)
}

// Takes a beat that had no pulse.
pub fn DriftEstimate.miss(edit self) { @silence = min(@silence + 1, max_memory + 1) }

pub fn DriftEstimate.assume_long_outage(edit self) { @silence = max_memory + 1 }

// Takes a beat whose pulse was this late. Returns false if that ended a long outage, which starts
// the learning again.
pub fn DriftEstimate.learn(edit self, late: PulseError, tolerance: Tolerance) -> Bool {
  @staleness = (@staleness + staleness_per_loss * @silence - 1).clamp(0, max_memory)
  if @silence > @memory() {
    self = DriftEstimate { staleness: @staleness }
    return false
  }

  @silence = 0
  @error += (late.abs() - @error) / error_memory
  @bias += (late - @bias) / bias_memory
  @heard = min(@heard + 1, pulses_to_settle)
  @shortfall = @next_shortfall(late, tolerance)
  true
}

// The loop trails a drifting crystal, and the steering trails the loop. Together they'd leave a
// backup too little of the tolerance, so the camera aims past the loop by what the bias shows.
fn DriftEstimate.next_shortfall(self, late: PulseError, tolerance: Tolerance) -> PulseError {
  // A drift keeps every pulse near the bias. After a stray or a move, they're far beyond it at
  // first, and then cross to the other side.
  if @is_young() or (late - @bias).abs() > @bias.abs() { return 0 }

  shown = (@bias.abs() - bias_from_jitter(tolerance)).clamp(0, max_shortfall(tolerance))
  @bias.sign() * min(shown, @shortfall.abs() + max_shortfall_growth(tolerance))
}

// How many frames the period can be trusted for, up to `wanted`, by a camera that's already `out`
// ticks from the beat.
pub fn DriftEstimate.coast_limit(
  self,
  wanted: CoastFrames,
  out: Size,
  tolerance: Tolerance,
) -> CoastFrames {
  room = max(coasting_room(tolerance) - out, 0)
  frames = (2 * room * @heard * @heard / (lag_divisor * @lag(tolerance))).isqrt()
  age = min(@heard / 2, max_period_age)
  min(wanted, max(frames - age, min_coast))
}

// How far a drifting crystal may take the beat from where the period puts it, in this many frames
// after a pulse.
pub fn DriftEstimate.drift_over(
  self,
  frames: Unmeasured,
  format: Format,
  tolerance: Tolerance,
) -> Size {
  // These are how much longer each frame is than the last. The mean error trails a lag that's
  // growing, so the bias is added.
  shown = lag_divisor * (@lag(tolerance) + @bias.abs()) / (@heard * @heard)
  fastest = fastest_drift(format, tolerance)

  age = @memory() * period_age_percent / 100 + @staleness
  twice_the_sum = frames * (frames + 2 * age)
  (likely, most) = (shown * twice_the_sum / 2, fastest * twice_the_sum / 2)
  if @is_quiet(tolerance) { return min(likely, most) }

  // Jitter can hide a drift that has just begun, so a frame of the fastest is always allowed for.
  noise = period_noise(tolerance)
  max(min(likely, most + noise), fastest * (age + 1) + noise)
}

// Jitter can't be told from the loop's lag, so all of the error is taken for lag.
fn DriftEstimate.lag(self, tolerance: Tolerance) -> Int { @error + hidden_lag(tolerance) }

// The rest are in ticks, and scale with the tolerance, as the allowed jitter and drift do.

// How much longer a frame may be than the last. README.md allows as many ppb a second as the
// tolerance has nanoseconds.
fn fastest_drift(format: Format, tolerance: Tolerance) -> Size {
  (tolerance * format.seconds * format.seconds).ceil_div(format.frames * format.frames)
}

// The lag that an early miscount may hide.
fn hidden_lag(tolerance: Tolerance) -> Size { tolerance.ceil_div(60) }

// How far out coasting may take a camera. The rest is left for the jitter in the prediction.
fn coasting_room(tolerance: Tolerance) -> Size { tolerance * 2 / 3 }

// Jitter leaves the period a little off, and this is five standard deviations of that.
fn period_noise(tolerance: Tolerance) -> Size { tolerance / 128 }

// The bias that jitter alone could make.
fn bias_from_jitter(tolerance: Tolerance) -> Size { tolerance / 8 }

// The fastest drift needs no more than this.
fn max_shortfall(tolerance: Tolerance) -> Size { tolerance / 5 }

// With each pulse, the shortfall grows no faster than a drift's lag does. So it's still small when
// the pulses cross the bias after a stray or a move.
fn max_shortfall_growth(tolerance: Tolerance) -> Size { tolerance / 128 }
