// What the tests of a backup reference have in common.

import genlock { Format, Settings }
import ../simulator { CameraSetup, Noise, Reading, Studio }
import ./helpers { frames, is_in_step, readings }

pub const setup = CameraSetup {
  settings: Settings { cable_delay_ns: 450, backup_cable_delay_ns: 1200 },
  crystal_ppb: 40_000,
  has_backup: true,
}

pub fn clean() -> Noise { Noise { jitter_ns: 20 } }

pub fn dead() -> Noise { Noise { lost_percent: 100 } }

// Both generators are running, and there's no camera yet.
pub fn generators(seed: Int, offset_ns: Int = 1_000_000, format: Format = :fps_25) -> Studio {
  var studio = Studio.new(format, seed)
  (studio.noise, studio.backup_noise) = (clean(), clean())
  studio.start_backup(format, offset_ns)
  studio.run(7ms)
  studio
}

// One camera at 25 whose backup is ready. The main's next pulse is due in 10 ms.
pub fn ready(seed: Int, offset_ns: Int = 1_000_000) -> Studio {
  var studio = generators(seed, offset_ns)
  _ = studio.add_camera(setup)
  studio.run(23ms + frames(:fps_25, 200))
  expect studio.status(0) == :locked and studio.backup_state(0) == :ready
  studio
}

// The readings for this many frames at 25.
pub fn next(edit studio: Studio, count: Int) -> List<Reading> {
  readings(edit studio, frames(:fps_25, count))
}

pub fn is_locked(reading: Reading) -> Bool { reading.status == :locked and is_in_step(reading) }

pub fn is_ready_at(reading: Reading, offset_ns: Int) -> Bool {
  reading.backup == :ready
    and reading.backup_offset_ns is some(found)
    and (found - offset_ns).abs() <= 50
}

pub fn first_lock(seen: [Reading]) -> Int {
  seen.find_where(reading => reading.status.is_safe) else panic("it never locked")
}

// What the camera did, without what it said of its backup.
pub fn behavior(seen: [Reading]) -> List<Reading> {
  seen.map(reading => Reading { ..reading, backup: :absent, backup_offset_ns: none })
}
