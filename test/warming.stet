// Cuts off the reference of many cameras whose crystals are warming or cooling, and checks that
// none coasts out of step. How long they coast rests on an estimate, so no proof covers this.

import genlock { Format, Settings }
import random
import ../simulator { CameraSetup, Noise, Studio }

// An argument can ask for more.
const default_runs = 10_000

// The crystals change this many times a second.
const slices = 50

fn main() -> u8 {
  runs = if Env.args().first() is some(arg) {
    arg.to_int() else panic("expected a number of runs")
  } else {
    default_runs
  }

  for seed in 0..runs {
    percent = worst_percent(seed)
    if percent > 100 {
      Log.line("seed {seed}: safe while out by {percent}% of the tolerance")
      return 1
    }
  }

  0
}

// The furthest out that the camera was while it was safe, as a share of its tolerance.
fn worst_percent(seed: Int) -> Int {
  var rng = random.new(seed)
  var studio = Studio.new(Format.all[rng.below(Format.all.size)], seed)
  studio.run(1us * rng.below(42_000))
  tolerance_ns = [100, 500, 5000][rng.below(3)]
  camera = studio.add_camera(CameraSetup {
    settings: Settings { tolerance_ns, coast_frames: [25, 1000][rng.below(2)] },
    latency: [20us, 1ms][rng.below(2)],
  })

  // README.md allows as many ppb a second as the tolerance has nanoseconds, and a fifth as jitter.
  ppb_a_second = tolerance_ns / [1, -1, 2, -10][rng.below(4)]
  studio.noise = Noise {
    jitter_ns: tolerance_ns / 10 * rng.below(3),
    lost_percent: [0, 0, 10, 40][rng.below(4)],
  }

  outage = rng.below([2, 8][rng.below(2)] * slices)
  cut = rng.below(12 * slices)
  var worst_ns = 0
  for slice in 0..outage + 11 * slices {
    if slice == outage { studio.noise.lost_percent = 100 }
    if slice == cut { studio.cut_to(camera) }
    studio.set_crystal(camera, 20_000 + ppb_a_second * slice / slices)
    studio.watch(1s / slices, reading => {
      if reading.status.is_safe { worst_ns = max(worst_ns, reading.error_ns.abs()) }
    })
  }

  (100 * worst_ns).ceil_div(tolerance_ns)
}
