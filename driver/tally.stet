// Counts one input's recent hits, misses and strays, which say whether a loop is still on its beat.

import ./tolerance { PulseError, Tolerance }

// After this many beats in a row with no pulse where it was expected, the prediction is in doubt.
const misses_to_doubt = 3

// A loop starts from this many pulses.
pub const pulses_to_start = 4

type Run = Int where 0 <= it <= pulses_to_start

pub type Tally {
  // Beats in a row that had a pulse within tolerance, and those in a row that had none.
  hits: Run,
  misses: Int where 0 <= it <= misses_to_doubt,

  // Pulses in a row that were on no beat.
  strays: Run = 0,

  // Pulses in a row that were near the beat, but earlier than jitter can explain.
  early: Run = 0,

  // Whether the last beat's pulse was as near as jitter and a warming crystal allow.
  pub readonly was_as_expected: Bool = false,

  // Whether the loop has just been started, and no beat has passed since.
  pub readonly is_new: Bool,
}

// For a loop that this input's last four pulses have just started.
pub fn Tally.new() -> Tally { Tally { hits: pulses_to_start, misses: 0, is_new: true } }

// For an input whose own pulses haven't shown it a beat.
pub fn Tally.unheard() -> Tally { Tally { hits: 0, misses: misses_to_doubt, is_new: false } }

// Takes any pulse, as it's heard.
pub fn Tally.count_pulse(edit self, is_stray: Bool) { @strays = run_after(@strays, is_stray) }

// Takes a pulse that's near enough to be its beat's own.
pub fn Tally.count_near_pulse(edit self, is_early: Bool) { @early = run_after(@early, is_early) }

// Takes a beat that has passed, and how late its pulse was, if it had one.
pub fn Tally.count_beat(edit self, late: PulseError?, tolerance: Tolerance) {
  is_hit = late is some(ticks) and ticks.abs() <= tolerance
  @hits = run_after(@hits, is_hit)
  @misses = if is_hit { 0 } else { min(@misses + 1, misses_to_doubt) }
  @was_as_expected = late is some(ticks) and 3 * ticks.abs() <= 2 * tolerance
  @is_new = false
}

fn run_after(run: Run, goes_on: Bool) -> Run {
  if goes_on { min(run + 1, pulses_to_start) } else { 0 }
}

// Whether the last few pulses were lost, or came somewhere else.
pub fn Tally.is_in_doubt(self) -> Bool { @misses == misses_to_doubt }

// Whether the last beat had a pulse within tolerance.
pub fn Tally.has_hit(self) -> Bool { @misses == 0 }

pub fn Tally.has_hit_four(self) -> Bool { @hits == pulses_to_start }

// Whether the last pulse was off the beat.
pub fn Tally.has_strayed(self) -> Bool { @strays > 0 }

// Whether enough pulses in a row have been off the beat to start another loop. With any fewer, its
// first period would be measured across the reference's jump.
pub fn Tally.has_lost_the_beat(self) -> Bool { @strays == pulses_to_start }

// Whether so many pulses in a row have been early that they can't be strays.
pub fn Tally.keeps_coming_early(self) -> Bool { @early == pulses_to_start }
