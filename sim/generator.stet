// The studio's simulated reference, which sends a pulse as each of its frames begins.

import ../genlock { Format }
import ./camera { second }

pub type Generator { pub readonly format: Format, first_pulse: i128, sent: Int = 0 }

pub fn Generator.new(format: Format, first_pulse: i128) -> Generator {
  Generator { format, first_pulse }
}

// Each pulse is timed from the first, so rounding never adds up.
pub fn Generator.next_pulse(self) -> i128 {
  @first_pulse + second * @format.seconds * @sent / @format.frames
}

pub fn Generator.send(edit self) { @sent += 1 }

// How long after the nearest frame's start this time is. It's negative if it's before.
pub fn Generator.lateness(self, time: i128) -> i128 {
  cycle = second * @format.seconds
  (((time - @first_pulse) * @format.frames + cycle / 2).floor_mod(cycle) - cycle / 2)
    / @format.frames
}
