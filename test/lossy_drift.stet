// Makes the cables of many cameras lose pulses while their crystals drift, and checks that none is
// safe while it's out of step. The allowance for that is an estimate, so no proof covers this.

import genlock { Format, Settings }
import random
import ../simulator { CameraSetup, Noise, Percent, Studio }
import ./common/seeds { Trouble, check_seeds, pick, pick_format_for_drift, slow_formats }

const default_runs = 30_000

// In the first, a loop that had just restarted had a poor period. In the second, jitter hid the
// drift in the last pulses before an outage.
const past_faults: List<Int> = [256_959, 25_587]

fn main() -> u8 {
  check_seeds(past_faults, default_runs, seed => {
    for kind, trial in [Trial.fastest(seed), Trial.any(seed), Trial.outages(seed)] {
      worst_ns = trial.worst_ns(seed)
      if worst_ns > trial.setup.settings.tolerance_ns {
        fail Trouble { what: "safe while {worst_ns} ns out, in trial {kind}" }
      }
    }
  })
}

// The crystal is steady for some frames, and then drifts for 350.
type Trial {
  format: Format,
  setup: CameraSetup,
  jitter_ns: Size,
  steady_frames: Size,
  ppb_a_second: Int,

  // These count frames from the start of the drift. Each share of pulses is lost from its frame on.
  losses: List<(Int, Percent)>,
  cut: Int? = none,
}

// The fastest drift and the most jitter that README.md allows, and 40% of the pulses lost.
fn Trial.fastest(seed: Int) -> Trial {
  var rng = random.new(seed)
  Trial {
    format: pick(edit rng, slow_formats),
    setup: CameraSetup { settings: Settings { cable_delay_ns: 450 }, crystal_ppb: 40_000 },
    jitter_ns: 100,
    steady_frames: 140,
    ppb_a_second: pick(edit rng, [-500, 500]),
    losses: [(rng.between(50, 150), 40)],
  }
}

// Any settings, drift up to that, and spells with any share of the pulses lost.
fn Trial.any(seed: Int) -> Trial {
  var rng = random.new(~seed)
  settings = Settings {
    cable_delay_ns: pick(edit rng, [450, 450, 1_000_000]),
    tolerance_ns: pick(edit rng, [100, 500, 500, 5000]),
    lock_frames: pick(edit rng, [1, 2, 5, 5]),
    coast_frames: pick(edit rng, [25, 1000]),
  }

  // README.md doesn't cover a drift that starts just before an outage.
  steady_frames = pick(edit rng, [0, 140])
  var losses = List<(Int, Percent)>()
  var frame = rng.below(100) + if steady_frames > 0 { 50 } else { 0 }
  while frame < 350 {
    losses.push((frame, pick(edit rng, [0, 10, 30, 40, 60, 80, 100])))
    frame += rng.between(1, 120)
  }

  Trial {
    format: pick_format_for_drift(edit rng),
    setup: CameraSetup { settings, crystal_ppb: 40_000, latency: pick(edit rng, [20us, 1ms]) },
    jitter_ns: settings.tolerance_ns / pick(edit rng, [5, 5, 10, 25]),
    steady_frames,
    ppb_a_second: settings.tolerance_ns * pick(edit rng, [-10, -7, -3, 5, 10]) / 10,
    losses,
    cut: rng.below(700),
  }
}

// Outages that restart the loop each end in a lossy spell, and the camera is quick to lock.
fn Trial.outages(seed: Int) -> Trial {
  var rng = random.new(seed + (1 << 62))
  settings = Settings { lock_frames: 1, coast_frames: 1000 }
  var losses = List<(Int, Percent)>()
  for frame in rng.between(50, 100)..350 by 80 {
    losses += [(frame, 100), (frame + 40, pick(edit rng, [40, 60, 80]))]
  }

  Trial {
    format: pick(edit rng, slow_formats),
    setup: CameraSetup { settings, crystal_ppb: 40_000 },
    jitter_ns: 100,
    steady_frames: 0,
    ppb_a_second: pick(edit rng, [-250, -150, 150, 250]),
    losses,
  }
}

// The furthest out that the camera was while it was safe.
fn Trial.worst_ns(self, seed: Int) -> Int {
  frame = 1s * @format.seconds / @format.frames
  var studio = Studio.new(@format, seed)
  studio.noise = Noise { jitter_ns: @jitter_ns }
  studio.run(1us * (seed * 7919 % 42_000))
  camera = studio.add_camera(@setup)
  studio.run(frame * @steady_frames)

  var worst_ns = 0
  for i in 0..350 {
    for (from, percent) in @losses {
      if i == from { studio.noise.lost_percent = percent }
    }

    if i == @cut { studio.cut_to(camera) }
    drift_ppb = @ppb_a_second * i * @format.seconds / @format.frames
    studio.set_crystal(camera, @setup.crystal_ppb + drift_ppb)
    studio.watch(frame, reading => {
      if reading.status.is_safe { worst_ns = max(worst_ns, reading.error_ns.abs()) }
    })
  }

  worst_ns
}
