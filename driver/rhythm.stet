// Notices pulses that keep a steady rhythm in no format at all, as from a generator that's 500 ppm
// off. The detector can't tell those from noise.

import ./detector { run_to_detect }
import ./format as formats { Format, ticks_per_second }
import ./tolerance { Tolerance }

// Anything longer may be several frames of a format, with their pulses lost.
type Gap = Int where ticks_per_second / 70 <= it <= ticks_per_second / 22

pub type OddRhythm {
  tolerance: Tolerance,
  last_gap: Gap? = none,
  run: Int where 0 <= it <= run_to_detect = 0,

  // This lasts through lost pulses and strays, until it's cleared.
  pub readonly is_found: Bool = false,
}

pub fn OddRhythm.new(tolerance: Tolerance) -> OddRhythm { OddRhythm { tolerance } }

// Takes the ticks from one pulse to the next.
pub fn OddRhythm.hear_gap(edit self, ticks: Int) {
  last_gap = @last_gap.take()
  gap = Gap.of(ticks) else return
  if @could_be_a_frame(gap) { return }

  is_repeat = last_gap is some(last) and (gap - last).abs() <= @tolerance
  @run = if is_repeat { min(@run + 1, run_to_detect) } else { 1 }
  @last_gap = gap
  if @run == run_to_detect { @is_found = true }
}

// Whether it's any format's, allowing for jitter.
fn OddRhythm.could_be_a_frame(self, gap: Gap) -> Bool {
  Format.all.any(format => {
    formats.fits(format, formats.period(format).clamp(gap - @tolerance, gap + @tolerance))
  })
}

pub fn OddRhythm.clear(edit self) { @is_found = false }
