// Cuts off the reference of many cameras whose crystals are warming or cooling, and checks that
// none coasts out of step. How long they coast rests on an estimate, so no proof covers this.

import genlock { Format, Settings }
import random
import ../simulator { CameraSetup, Noise, Studio }
import ./common/seeds { Trouble, check_seeds, pick }

const default_runs = 10_000

// The crystals change this many times a second.
const slices = 50

fn main() -> u8 {
  check_seeds([], default_runs, seed => {
    percent = worst_percent(seed)
    if percent > 100 {
      fail Trouble { what: "safe while out by {percent}% of the tolerance" }
    }
  })
}

// The furthest out that the camera was while it was safe, as a share of its tolerance.
fn worst_percent(seed: Int) -> Int {
  var rng = random.new(seed)
  var studio = Studio.new(pick(edit rng, Format.all), seed)
  studio.run(1us * rng.below(42_000))
  tolerance_ns = pick(edit rng, [100, 500, 5000])
  camera = studio.add_camera(CameraSetup {
    settings: Settings { tolerance_ns, coast_frames: pick(edit rng, [25, 1000]) },
    latency: pick(edit rng, [20us, 1ms]),
  })

  // README.md allows as many ppb a second as the tolerance has nanoseconds, and a fifth as jitter.
  ppb_a_second = tolerance_ns / pick(edit rng, [1, -1, 2, -10])
  studio.noise = Noise {
    jitter_ns: tolerance_ns / 10 * rng.below(3),
    lost_percent: pick(edit rng, [0, 0, 10, 40]),
  }

  outage = rng.below(pick(edit rng, [2, 8]) * slices)
  cut = rng.below(12 * slices)
  var worst_ns = 0
  for slice in 0..outage + 11 * slices {
    if slice == outage { studio.noise.lost_percent = 100 }
    if slice == cut { studio.cut_to(camera) }
    studio.set_crystal(camera, 20_000 + ppb_a_second * slice / slices)
    studio.watch(1s / slices, reading => {
      if reading.status.is_safe { worst_ns = max(worst_ns, reading.error_ns.abs()) }
    })
  }

  (100 * worst_ns).ceil_div(tolerance_ns)
}
