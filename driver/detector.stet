// Recognizes the reference's format from the gaps between its pulses.

import ./format as formats { Format, Period }

// A stray pulse splits one gap into two, and those can look real: halfway through a frame of 25 it
// makes two frames of 50. So it takes three gaps in a row to name a format.
pub const run_to_detect = 3

// Losing every other pulse makes 50 look like 25. A bad cable does that three times in a row fairly
// often, so this one change takes a longer run.
pub const run_to_halve = 16

pub type Detector {
  pub readonly format: Format? = none,

  // The format that the latest gap fits, and how many gaps in a row have fitted it.
  pub readonly candidate: Format? = none,
  pub readonly run: Run = 0,

  // The latest gaps that fitted a format, oldest first.
  gaps: [Period; run_to_detect] = [formats.period(:fps_25); run_to_detect],
}

type Run = Int where 0 <= it <= run_to_halve

pub fn Detector.new() -> Detector { Detector {} }

// Takes the ticks from one pulse to the next.
pub fn Detector.hear_gap(edit self, gap: Int) {
  candidate = formats.with_period(gap) else {
    @candidate = none
    @run = 0
    return
  }

  @run = if @candidate == candidate { min(@run + 1, run_to_halve) } else { 1 }
  @candidate = candidate
  @gaps = [@gaps[1], @gaps[2], gap]

  is_halved = @format is some(current) and formats.is_half_of(candidate, current)
  if @run >= (if is_halved { run_to_halve } else { run_to_detect }) { @format = candidate }
}

// Returns the mean of the latest gaps, if they were an unbroken run of the detected format.
pub fn Detector.steady_period(self) -> Period? {
  if @run < run_to_detect or @candidate != @format { return none }
  (@gaps[0] + @gaps[1] + @gaps[2]) / run_to_detect
}
