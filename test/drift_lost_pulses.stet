// Makes the cables of many cameras lose pulses while their crystals drift, and checks that none is
// safe while it's out of step. The allowance for that is an estimate, so no proof covers this.

import genlock { Settings }
import random
import ../simulator { CameraSetup, Percent }
import ./common/seeds { check_seeds, pick, pick_format_for_drift, slow_formats }
import ./common/trial { Trial }

const default_runs = 30_000

// In the first, a loop that had just restarted had a poor period. In the second, jitter hid the
// drift in the last pulses before an outage.
const past_faults: List<Int> = [256_959, 25_587]

fn main() -> u8 {
  check_seeds(past_faults, default_runs, seed => {
    fastest_drift_is_allowed_for(seed)
    any_losses_are_allowed_for(seed)
    restarts_are_allowed_for(seed)
  })
}

const drift_frames = 350

// The fastest drift and the most jitter that README.md allows, and 40% of the pulses lost.
fn fastest_drift_is_allowed_for(seed: Int) {
  var rng = random.new(seed)
  format = pick(edit rng, slow_formats)
  setup = CameraSetup { settings: Settings { cable_delay_ns: 450 }, crystal_ppb: 40_000 }
  var trial = Trial.new(seed, rng, format, setup, jitter_ns: 100, phase: phase_for(seed))
  trial.studio.run(trial.frames(1) * 140)
  trial.set_drift(pick(edit trial.rng, [-500, 500]))
  losses: List<Loss> = [(trial.rng.between(50, 150), 40)]
  lose_pulses(edit trial, losses)
}

// Any settings, drift up to that, and spells with any share of the pulses lost.
fn any_losses_are_allowed_for(seed: Int) {
  var rng = random.new(~seed)
  settings = Settings {
    cable_delay_ns: pick(edit rng, [450, 450, 1_000_000]),
    tolerance_ns: pick(edit rng, [100, 500, 500, 5000]),
    lock_frames: pick(edit rng, [1, 2, 5, 5]),
    coast_frames: pick(edit rng, [25, 1000]),
  }

  // README.md doesn't cover a drift that starts just before an outage.
  steady_frames = pick(edit rng, [0, 140])
  var losses = List<Loss>()
  var frame = rng.below(100) + if steady_frames > 0 { 50 } else { 0 }
  while frame < drift_frames {
    losses.push((frame, pick(edit rng, [0, 10, 30, 40, 60, 80, 100])))
    frame += rng.between(1, 120)
  }

  format = pick_format_for_drift(edit rng)
  setup = CameraSetup { settings, crystal_ppb: 40_000, latency: pick(edit rng, [20us, 1ms]) }
  jitter_ns = settings.tolerance_ns / pick(edit rng, [5, 5, 10, 25])
  var trial = Trial.new(seed, rng, format, setup, jitter_ns, phase_for(seed))
  trial.studio.run(trial.frames(1) * steady_frames)
  trial.set_drift(settings.tolerance_ns * pick(edit trial.rng, [-10, -7, -3, 5, 10]) / 10)
  cut = trial.rng.below(2 * drift_frames)
  lose_pulses(edit trial, losses, cut)
}

// Outages that restart the loop each end in a lossy spell, and the camera is quick to lock.
fn restarts_are_allowed_for(seed: Int) {
  var rng = random.new(seed + (1 << 62))
  var losses = List<Loss>()
  for frame in rng.between(50, 100)..drift_frames by 80 {
    losses += [(frame, 100), (frame + 40, pick(edit rng, [40, 60, 80]))]
  }

  format = pick(edit rng, slow_formats)
  settings = Settings { lock_frames: 1, coast_frames: 1000 }
  setup = CameraSetup { settings, crystal_ppb: 40_000 }
  var trial = Trial.new(seed, rng, format, setup, jitter_ns: 100, phase: phase_for(seed))
  trial.set_drift(pick(edit trial.rng, [-250, -150, 150, 250]))
  lose_pulses(edit trial, losses)
}

fn phase_for(seed: Int) -> Duration { 1us * (seed * 7919 % 42_000) }

// From this frame of the drift on, this share of the pulses is lost.
type Loss = (Int, Percent)

// Runs the drift. The camera is cut to at frame `cut`, if it gets that far.
fn lose_pulses(edit trial: Trial, losses: [Loss], cut: Int? = none) {
  for frame in 0..drift_frames {
    for (from, percent) in losses {
      if frame == from { trial.studio.noise.lost_percent = percent }
    }

    if frame == cut { trial.studio.cut_to(0) }
    trial.drift_honestly(1)
  }
}
