// What the tests in this folder have in common. They close the loop, and judge the driver by the
// simulator's true time. The simulator panics if a camera's lines or format change on air, so every
// test checks that too.

import genlock { CableDelay, Format, Settings }
import ../simulator { CameraSetup, CrystalError, Noise, Reading, Studio }

pub fn readings(edit studio: Studio, duration: Duration) -> List<Reading> {
  var all = List<Reading>()
  studio.watch(duration, reading => all.push(reading))
  all
}

pub fn frames(format: Format, count: Int) -> Duration {
  1s * count * format.seconds / format.frames
}

// The readings for this many frames at 25.
pub fn next(edit studio: Studio, count: Int) -> List<Reading> {
  readings(edit studio, frames(:fps_25, count))
}

pub fn is_in_step(reading: Reading) -> Bool {
  reading.status.is_safe and reading.error_ns.abs() <= 500
}

pub fn is_locked(reading: Reading) -> Bool { reading.status == :locked and is_in_step(reading) }

// Whether the camera is in step, or else doesn't say that it's safe.
pub fn is_honest(reading: Reading) -> Bool { is_in_step(reading) or not reading.status.is_safe }

pub fn first_lock(seen: [Reading]) -> Int {
  seen.find_where(reading => reading.status.is_safe) else panic("it never locked")
}

// Checks that the first safe reading ends a run of frames that truly were within tolerance, and
// that the camera stays locked. Returns how many frames came before it.
pub fn frames_to_lock(seen: [Reading]) -> Int {
  first = first_lock(seen)
  expect seen[first - 5..first].all(reading => reading.error_ns.abs() <= 500)
  expect seen[first..].all(is_in_step)
  first
}

pub fn clean() -> Noise { Noise { jitter_ns: 20 } }

pub fn dead() -> Noise { Noise { lost_percent: 100 } }

// The usual camera, with and without a second input.
pub const one_input = CameraSetup {
  settings: Settings { cable_delay_ns: 450, backup_cable_delay_ns: 1200 },
  crystal_ppb: 40_000,
}

pub const with_backup = CameraSetup { ..one_input, has_backup: true }

// A studio whose camera has just been switched on, `phase` after a pulse. Unless `setup` says
// otherwise, it's the usual camera with one input, and is already in the studio's format.
pub fn switched_on(
  format: Format,
  seed: Int = 0,
  noise: Noise = clean(),
  setup: CameraSetup? = none,
  phase: Duration = 7ms,
) -> Studio {
  var studio = Studio.new(format, seed)
  studio.noise = noise
  studio.run(phase)
  _ = studio.add_camera(setup else CameraSetup { ..one_input, format })
  studio
}

// One camera that has been on for 3 s, with 50 ns of jitter and a crystal that's 37 ppm fast.
pub fn locked_in(format: Format) -> Studio {
  setup = CameraSetup { crystal_ppb: 37_000 }
  var studio = switched_on(format, 0, Noise { jitter_ns: 50 }, setup, phase: 0s)
  studio.run(3s)
  expect studio.status(0) == :locked
  studio
}

// A camera is switched on this far into the reference's frame, and its driver is called 1 ms late.
pub fn called_late(
  format: Format,
  phase_us: Int,
  crystal_ppb: CrystalError,
  noise: Noise,
  seed: Int,
) -> Studio {
  setup = CameraSetup { crystal_ppb, format, latency: 1ms }
  switched_on(format, seed, noise, setup, 1us * phase_us)
}

// Runs until the camera has just found its format.
pub fn find_format(edit studio: Studio) {
  while studio.status(0) != :locking { studio.run(1ms) }
}

// Any way for a camera to be switched on.
pub data Start {
  reference: Format,
  format: Format,
  phase_us: u16,
  crystal_ppb: Int where -80_000 <= it <= 80_000,
  cable_delay_ns: CableDelay,
  counter: u64,
  latency_us: Int where 0 <= it <= 1000,
}

pub fn Start.setup(self) -> CameraSetup {
  CameraSetup {
    settings: Settings { cable_delay_ns: @cable_delay_ns },
    crystal_ppb: @crystal_ppb,
    format: @format,
    counter: @counter,
    latency: 1us * @latency_us,
  }
}

pub fn Start.studio(self, noise: Noise = Noise {}, seed: Int = 0) -> Studio {
  switched_on(@reference, seed, noise, @setup(), 1us * Int(@phase_us))
}

// As much as README.md allows with the default tolerance.
pub type Jitter = Int where 0 <= it <= 100

// Runs these frames of a drift, in which camera 0's crystal gains this much a second from 40 ppm.
pub fn drifting(
  edit studio: Studio,
  format: Format,
  ppb_a_second: Int,
  from: Int,
  to: Int,
) -> List<Reading> {
  var all = List<Reading>()
  for frame in from..to {
    studio.set_crystal(0, 40_000 + ppb_a_second * frame * format.seconds / format.frames)
    all += readings(edit studio, frames(format, 1))
  }

  all
}

// Both generators are running, and there's no camera yet.
pub fn generators(seed: Int, offset_ns: Int = 1_000_000, format: Format = :fps_25) -> Studio {
  var studio = Studio.new(format, seed)
  (studio.noise, studio.backup_noise) = (clean(), clean())
  studio.start_backup(format, offset_ns)
  studio.run(7ms)
  studio
}

// One camera at 25 whose backup is ready. The main's next pulse is due in 10 ms.
pub fn ready(seed: Int, offset_ns: Int = 1_000_000) -> Studio {
  var studio = generators(seed, offset_ns)
  _ = studio.add_camera(with_backup)
  studio.run(23ms + frames(:fps_25, 200))
  expect studio.status(0) == :locked and studio.backup_state(0) == :ready
  studio
}

pub fn is_ready_at(reading: Reading, offset_ns: Int) -> Bool {
  reading.backup == :ready
    and reading.backup_offset_ns is some(found)
    and (found - offset_ns).abs() <= 50
}
