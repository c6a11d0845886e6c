// The studio's simulated reference, which sends a pulse as each of its frames begins.

import ../genlock { Format }
import ./camera { CrystalError, billion, second }

pub type Generator {
  pub readonly format: Format,
  pub readonly fast_ppb: CrystalError,
  first_pulse: i128,
  sent: Int = 0,
}

pub fn Generator.new(format: Format, first_pulse: i128, fast_ppb: CrystalError = 0) -> Generator {
  Generator { format, fast_ppb, first_pulse }
}

// Each pulse is timed from the first, so rounding never adds up.
pub fn Generator.next_pulse(self) -> i128 { @first_pulse + @time_for(@sent) }

pub fn Generator.period(self) -> i128 { @time_for(1) }

fn Generator.time_for(self, frames: Int) -> i128 {
  exact = second * @format.seconds * frames / @format.frames
  if @fast_ppb == 0 { exact } else { exact * billion / (billion + @fast_ppb) }
}

pub fn Generator.send(edit self) { @sent += 1 }

// How long after the nearest frame's start this time is. It's negative if it's before. This is
// for the main, whose rate is true.
pub fn Generator.lateness(self, time: i128) -> i128 {
  cycle = second * @format.seconds
  (((time - @first_pulse) * @format.frames + cycle / 2).floor_mod(cycle) - cycle / 2)
    / @format.frames
}
