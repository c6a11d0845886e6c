// A video timing driver, which pulls a camera into step with the studio's reference.

pub module

// This runs in a camera's frame interrupt, so nothing that the hardware reports may crash it.
must not panic

import ./driver/format as formats
import ./driver/lock
import ./driver/settings as options

pub type Format = formats.Format
pub type Settings = options.Settings
pub type Limits = options.Limits
pub type Trim = options.Trim
pub type Pull = options.Pull
pub type Lines = options.Lines
pub type LockFrames = lock.LockFrames
pub type CoastFrames = lock.CoastFrames

// A camera's timing hardware. It has one clock, which the trim adjusts, and that drives both its
// frames and its timestamps. A timestamp counts that clock's nanoseconds from any start, and may
// wrap around.
pub port Camera {
  frame() -> Frame

  // Removes the oldest timestamp from the queue of reference pulses that have arrived.
  next_pulse() -> u64?

  // These two take effect at once.
  set_trim(trim: Trim)
  set_format(format: Format)

  // Adds blank lines to the end of the frame in progress, or drops them if `lines` is negative. It
  // replaces any earlier request, so 0 cancels one. Each frame begins with none.
  set_extra_lines(lines: Int)
}

// When the frame in progress began, and how the camera is set now.
pub data Frame { start: u64, format: Format, trim: Trim }
