// Cuts off the reference of many cameras whose crystals are warming or cooling, and checks that
// none coasts out of step. How long they coast rests on an estimate, so no proof covers this.

import genlock { Format, Settings }
import random
import ../simulator { CameraSetup }
import ./common/seeds { check_seeds, pick }
import ./common/trial { Trial }

const default_runs = 10_000

// The crystals change this many times a second.
const steps_a_second = 50

fn main() -> u8 { check_seeds([], default_runs, coasting_is_honest) }

fn coasting_is_honest(seed: Int) {
  var rng = random.new(seed)
  format = pick(edit rng, Format.all)
  phase = 1us * rng.below(42_000)
  tolerance_ns = pick(edit rng, [100, 500, 5000])
  setup = CameraSetup {
    settings: Settings { tolerance_ns, coast_frames: pick(edit rng, [25, 1000]) },
    crystal_ppb: 20_000,
    latency: pick(edit rng, [20us, 1ms]),
  }

  // README.md allows as many ppb a second as the tolerance has nanoseconds, and a fifth as jitter.
  ppb_a_second = tolerance_ns / pick(edit rng, [1, -1, 2, -10])
  jitter_ns = tolerance_ns / 10 * rng.below(3)
  var trial = Trial.new(seed, rng, format, setup, jitter_ns, phase)
  trial.studio.noise.lost_percent = pick(edit trial.rng, [0, 0, 10, 40])
  trial.set_drift(ppb_a_second, steps_a_second)

  outage = trial.rng.below(pick(edit trial.rng, [2, 8]) * steps_a_second)
  cut = trial.rng.below(12 * steps_a_second)
  for step in 0..outage + 11 * steps_a_second {
    if step == outage { trial.studio.noise.lost_percent = 100 }
    if step == cut { trial.studio.cut_to(0) }
    trial.drift_honestly(1)
  }
}
