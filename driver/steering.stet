// Chooses the lines and the trim that bring a camera into step.

import ./format as formats { Format, Period, ticks_per_ns, ticks_per_second }
import ./settings { CableDelay, Limits, Pull, Settings, Trim, tolerance_of }
import ./tracker { Tracker }

const billion = 1_000_000_000

// Steady steering takes out this fraction of the error in each frame, so it doesn't chase jitter.
const steady_divisor = 8

// How late a camera's frame began, in ticks. It's negative if the frame was early.
pub type Lateness = Int where -ticks_per_second / 20 <= it <= ticks_per_second / 20

// A rate in parts per billion, which may be more than a camera's trim can reach.
pub type Rate = Int where -4 * billion <= it <= 4 * billion

// Where a camera stands against the reference.
pub data Position {
  lateness: Lateness,

  // The reference's period, by the camera's untrimmed clock.
  period: Period,

  // The trim at which the camera's frames are just as long as the reference's.
  matching_trim: Rate,
}

// What to do in one frame. Negative lines are dropped.
pub data Correction { extra_lines: Int, trim: Trim }

// The reference's frame began one cable delay before its pulse is due.
pub fn position(tracker: Tracker, cable_delay_ns: CableDelay) -> Position {
  period = tracker.period
  rate = matching_trim(tracker.format, period)

  // The delay is in true time, and the untrimmed clock counts a little more or less in that long.
  true_delay = cable_delay_ns * ticks_per_ns
  delay = true_delay - true_delay / 1000 * rate / 1_000_000
  due = tracker.due + tracker.drift.shortfall
  lateness = (delay - due + period / 2).floor_mod(period) - period / 2
  Position { lateness, period, matching_trim: rate }
}

// Whether the loop puts the frame within tolerance.
pub fn is_close(position: Position, settings: Settings) -> Bool {
  position.lateness.abs() <= tolerance_of(settings)
}

fn matching_trim(format: Format, period: Period) -> Rate {
  rate_to_gain(formats.period(format) - period, period)
}

// For a camera that's off air and out of step. Whole lines take out most of the error at once, and
// the clock takes out the rest as fast as it can.
pub fn coarse(position: Position, limits: Limits) -> Correction {
  late_lines = lines_to_gain(position, limits)
  extra_lines = quickest_step(late_lines, limits)

  rest = position.lateness - late_lines * position.period / limits.lines
  pull = rate_to_gain(rest, position.period) * limits.lines / (limits.lines + extra_lines)
  Correction { extra_lines, trim: reachable(position.matching_trim + pull, limits) }
}

// For a camera that's off air and within tolerance, but isn't yet locked. All of the error is taken
// out at once, so that jitter can't push it back out of tolerance.
pub fn fine(position: Position, limits: Limits) -> Trim {
  reachable(position.matching_trim + rate_to_gain(position.lateness, position.period), limits)
}

// For a camera that's safe, and so may be cut to at any moment. A live one aims at this too.
pub fn steady(position: Position, settings: Settings) -> Trim {
  claim if position.matching_trim.abs() <= settings.limits.max_trim_ppb {
    is_fit_for_air(position, result, settings)
  }

  error = rate_to_gain(position.lateness, position.period)

  // On air the trim can only come back a step at a time, so a faster approach would overshoot.
  braking_limit = (error.abs() * settings.on_air_step_ppb).isqrt()
  limit = min(settings.on_air_pull_ppb, braking_limit)
  pull = (error / steady_divisor).clamp(-limit, limit)
  trim = reachable(position.matching_trim + pull, settings.limits)
  proof leaves_room_to_brake(
    position,
    trim - position.matching_trim,
    braking_limit,
    settings.on_air_step_ppb,
  )
  trim
}

// For a camera that's on air, and whose trim is now `trim`.
pub fn gentle(position: Position, trim: Trim, settings: Settings) -> Trim {
  claim keeps_pull_limit(position.matching_trim, trim, result, settings)

  step = settings.on_air_step_ppb
  steady(position, settings).clamp(trim - step, trim + step)
}

// Whether the trim isn't pulled further from the reference's rate than the limit, or else eases
// back a whole step. There's no limit if the trim can't reach that rate.
pub spec fn keeps_pull_limit(rate: Rate, before: Trim, after: Trim, settings: Settings) -> Bool {
  rate.abs() > settings.limits.max_trim_ppb
    or (after - rate).abs()
      <= max(settings.on_air_pull_ppb, (before - rate).abs() - settings.on_air_step_ppb)
}

// Whether a camera with this trim could go on air as it is. It's within the limit on pull, and if
// it's pulled at all, that's toward the reference, with room to ease off a step in each frame.
pub spec fn is_fit_for_air(position: Position, trim: Trim, settings: Settings) -> Bool {
  pull = trim - position.matching_trim
  pull.abs() <= settings.on_air_pull_ppb
    and (pull == 0 or pull.sign() == position.lateness.sign())
    and pull * pull * position.period
      <= 2 * settings.on_air_step_ppb * position.lateness.abs() * billion
}

proof fn leaves_room_to_brake(position: Position, pull: Int, limit: Int, step: Pull) {
  spec error = rate_to_gain(position.lateness, position.period).abs()

  require limit * limit <= error * step

  claim if pull.abs() <= limit {
    pull * pull * position.period <= 2 * step * position.lateness.abs() * billion
  }

  prove step * error * position.period <= 2 * step * position.lateness.abs() * billion
  if pull.abs() <= limit { prove pull * pull <= limit * limit }
}

// Rounds the lateness to whole lines. A crystal that's off leaves the trim more room on one side,
// so this rounds to whichever side the clock can make up sooner, and not to the nearer one.
fn lines_to_gain(position: Position, limits: Limits) -> Int {
  scaled = position.lateness * limits.lines
  still_late = scaled.floor_mod(position.period)
  then_early = position.period - still_late

  center = reachable(position.matching_trim, limits)
  room_to_speed_up = limits.max_trim_ppb - center
  room_to_slow_down = limits.max_trim_ppb + center
  is_early_sooner = then_early * room_to_speed_up < still_late * room_to_slow_down
  scaled.floor_div(position.period) + Int(is_early_sooner)
}

// A late camera can catch up by dropping lines, or wait for the next pulse by adding them. Returns
// this frame's share of the way that takes fewer frames, or else fewer lines.
fn quickest_step(late_lines: Int, limits: Limits) -> Int {
  to_drop = late_lines.floor_mod(limits.lines)
  to_add = limits.lines - to_drop
  dropping = (to_drop.ceil_div(limits.max_lines_dropped), to_drop)
  adding = (to_add.ceil_div(limits.max_lines_added), to_add)
  if dropping <= adding {
    -min(to_drop, limits.max_lines_dropped)
  } else {
    min(to_add, limits.max_lines_added)
  }
}

// How much faster a clock has to run to gain these ticks in one frame.
fn rate_to_gain(ticks: Lateness, period: Period) -> Rate { ticks * 1_000_000 / (period / 1000) }

fn reachable(trim: Int, limits: Limits) -> Trim {
  trim.clamp(-limits.max_trim_ppb, limits.max_trim_ppb)
}
