// What the driver has to be told about its camera and its studio.

import ./lock { CoastFrames, LockFrames }
import ./tolerance { Tolerance, ToleranceNs, in_ticks }

// How much faster than its crystal a camera's clock is made to run, in parts per billion.
pub type Trim = Int where -max_trim <= it <= max_trim

pub const max_trim = 500_000

// A difference between two trims.
pub type Pull = Int where 1 <= it <= max_trim

// Cameras count their lines in 16 bits.
pub type Lines = Int where 1 <= it <= 65_535

// In nanoseconds. The limit is 200 km of fiber, and keeps the delay well under a frame.
pub type CableDelay = Int where 0 <= it <= 1_000_000

pub data Settings {
  // How long a pulse takes to reach the camera, which is about 5 ns for a meter of cable.
  cable_delay_ns: CableDelay = 0,

  // A frame is within tolerance if it begins this close to the reference.
  tolerance_ns: ToleranceNs = 500,

  // Lock is reported after this many frames in a row were within tolerance.
  lock_frames: LockFrames = 5,

  // A locked camera stays safe through up to this many lost pulses in a row.
  coast_frames: CoastFrames = 25,

  // On air, the trim changes by at most this much in a frame.
  on_air_step_ppb: Pull = 1000,

  // On air, the clock is aimed at most this far from the reference's rate.
  on_air_pull_ppb: Pull = 10_000,
  limits: Limits = Limits {},

  // The delay of the cable to the second input, if the camera has one.
  backup_cable_delay_ns: CableDelay = 0,
}

// What the camera's hardware can do.
pub data Limits {
  // The lines in a frame, including the blank ones.
  lines: Lines = 1125,

  // How many blank lines one frame can gain or lose.
  max_lines_added: Lines = 1125,
  max_lines_dropped: Lines = 40,
  max_trim_ppb: Pull = 100_000,
} where max_lines_dropped < lines

// In ticks.
pub fn tolerance_of(settings: Settings) -> Tolerance { in_ticks(settings.tolerance_ns) }
