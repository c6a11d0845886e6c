// One camera in a studio, for a script to put through things.

import genlock { Format }
import random
import ../../simulator { CameraSetup, Noise, Reading, Studio }
import ./seeds { Trouble }

// The camera is number 0. `format` is the studio's, and `rng` draws what happens next.
pub data Trial {
  studio: Studio,
  format: Format,
  setup: CameraSetup,
  jitter_ns: Size,
  rng: random.Rng,
  drift: Drift,
}

// The camera's crystal takes `steps` steps in `seconds`, and has taken `taken` so far.
pub data Drift { from_ppb: Int, ppb_a_second: Int, steps: Int, seconds: Int = 1, taken: Int = 0 }

fn Drift.crystal_ppb(self) -> Int { @from_ppb + @ppb_a_second * @taken * @seconds / @steps }

// The camera is switched on `phase` after the studio, with this jitter on each of its inputs.
pub fn Trial.new(
  seed: Int,
  take rng: random.Rng,
  format: Format,
  setup: CameraSetup,
  jitter_ns: Size,
  phase: Duration = 7ms,
  backup_offset_ns: Int = 0,
) -> Trial {
  var studio = Studio.new(format, seed)
  (studio.noise, studio.backup_noise) = (Noise { jitter_ns }, Noise { jitter_ns })
  if setup.has_backup { studio.start_backup(format, backup_offset_ns) }
  studio.run(phase)
  _ = studio.add_camera(setup)
  drift = Drift {
    from_ppb: setup.crystal_ppb,
    ppb_a_second: 0,
    steps: format.frames,
    seconds: format.seconds,
  }

  Trial { studio, format, setup, jitter_ns, rng, drift }
}

pub fn Trial.frames(self, count: Int) -> Duration { 1s * count * @format.seconds / @format.frames }

pub fn Trial.readings(edit self, duration: Duration) -> List<Reading> {
  var all = List<Reading>()
  @studio.watch(duration, reading => all.push(reading))
  all
}

pub fn Trial.delay_ns(self) -> Int { @studio.settings(0).cable_delay_ns }

// The real cable is as the camera was set up, so a change of delay moves where it's meant to be.
fn Trial.aim_ns(self) -> Int { @setup.settings.cable_delay_ns - @delay_ns() }

pub fn Trial.is_within(self, reading: Reading) -> Bool {
  (reading.error_ns - @aim_ns()).abs() <= @setup.settings.tolerance_ns
}

// Has the crystal drift at this rate from where it is. Its steps come once a frame, unless
// `steps_a_second` says otherwise.
pub fn Trial.set_drift(edit self, ppb_a_second: Int, steps_a_second: Int? = none) {
  (steps, seconds) = if steps_a_second is some(count) {
    (count, 1)
  } else {
    (@format.frames, @format.seconds)
  }

  @drift = Drift { from_ppb: @drift.crystal_ppb(), ppb_a_second, steps, seconds }
}

// Runs the studio through this many steps of the drift.
fn Trial.watch_drift(edit self, steps: Int, see: fn(Reading)) {
  for _ in 0..steps {
    @studio.set_crystal(0, @drift.crystal_ppb())
    @studio.watch(1s * @drift.seconds / @drift.steps, reading => see(reading))
    @drift.taken += 1
  }
}

pub fn Trial.drift_readings(edit self, steps: Int) -> List<Reading> {
  var all = List<Reading>()
  @watch_drift(steps, reading => all.push(reading))
  all
}

// Fails if the camera is safe while it's out of step, in this many steps of the drift.
pub fn Trial.drift_honestly(edit self, steps: Int) {
  aim_ns = @aim_ns()
  var worst_ns = 0
  @watch_drift(steps, reading => {
    if reading.status.is_safe { worst_ns = max(worst_ns, (reading.error_ns - aim_ns).abs()) }
  })

  if worst_ns > @setup.settings.tolerance_ns {
    fail Trouble { what: "safe while {worst_ns} ns out, as its crystal drifted" }
  }
}
