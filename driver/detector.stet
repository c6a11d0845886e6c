// Recognizes the reference's format from the gaps between its pulses.

import ./format as formats { Format, Period, ticks_per_second }

// A stray pulse splits one gap into two, and those can look real: halfway through a frame of 25 it
// makes two frames of 50. So it takes three gaps in a row to name a format.
pub const run_to_detect = 3

// Losing every other pulse makes 50 look like 25. A bad cable does that three times in a row fairly
// often, so this one change also takes this many such gaps, with no pulse on the other beats.
const gaps_to_halve = 16

pub type Detector {
  pub readonly format: Format? = none,

  // The format that the latest gap fits, and how many gaps in a row have fitted it.
  pub readonly candidate: Format? = none,
  pub readonly run: Run = 0,

  // The latest gaps that fitted a format, oldest first.
  gaps: [Period; run_to_detect] = [formats.period(:fps_25); run_to_detect],

  // The gaps at half the rate that count toward that change, and the ticks since the latest.
  slow_gaps: Int where 0 <= it <= gaps_to_halve = 0,
  since_slow_gap: Elapsed = 0,
}

type Run = Int where 0 <= it <= run_to_detect
type Elapsed = Int where -ticks_per_second <= it <= ticks_per_second

pub fn Detector.new() -> Detector { Detector {} }

// Takes the ticks from one pulse to the next.
pub fn Detector.hear_gap(edit self, gap: Int) {
  candidate = formats.with_period(gap) else {
    @candidate = none
    @run = 0
    @look_for_full_rate(gap)
    return
  }

  @run = if @candidate == candidate { min(@run + 1, run_to_detect) } else { 1 }
  @candidate = candidate
  @gaps = [@gaps[1], @gaps[2], gap]

  is_halved = @format is some(current) and formats.is_half_of(candidate, current)
  if is_halved {
    @slow_gaps = min(@slow_gaps + 1, gaps_to_halve)
    @since_slow_gap = 0
  } else {
    @look_for_full_rate(gap)
  }

  if @run == run_to_detect and (not is_halved or @slow_gaps == gaps_to_halve) {
    @format = candidate
    @slow_gaps = 0
  }
}

// A pulse on a beat that half the rate wouldn't have starts the count again, and so does a second
// with no gap to count. Lost pulses and strays say nothing either way.
fn Detector.look_for_full_rate(edit self, gap: Int) {
  claim if @slow_gaps > 0 {
    @since_slow_gap == old @since_slow_gap + gap <= ticks_per_second
  }

  if @slow_gaps > 0
      and @format is some(current)
      and @since_slow_gap.checked_add(gap) is some(total)
      and Elapsed.of(total) is some(since)
      and not is_odd_beat(current, since) {
    @since_slow_gap = since
  } else {
    @slow_gaps = 0
  }
}

fn is_odd_beat(format: Format, ticks: Elapsed) -> Bool {
  period = formats.period(format)
  frames = (ticks + period / 2) / period
  frames % 2 == 1 and formats.fits(format, ticks / frames)
}

// Returns the mean of the latest gaps, if they were an unbroken run of the detected format.
pub fn Detector.steady_period(self) -> Period? {
  if @run < run_to_detect or @candidate != @format { return none }
  (@gaps[0] + @gaps[1] + @gaps[2]) / run_to_detect
}
