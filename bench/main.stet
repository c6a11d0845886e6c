// Runs eight simulated cameras for a day of noisy 59.94, cutting every four seconds, and prints the
// worst that happened and how long it took.

import genlock { Settings }
import ../simulator { CameraSetup, Noise, Studio }

const cameras = 8

fn main() {
  var studio = Studio.new(:fps_59_94)
  studio.noise = Noise { jitter_ns: 50, lost_percent: 2, stray_percent: 1 }
  for i in 0..cameras {
    settings = Settings { cable_delay_ns: 700 * i }
    _ = studio.add_camera(CameraSetup { settings, crystal_ppb: 14_000 * i - 50_000 })
  }

  studio.run(2s)
  var frames = 0, unsafe = 0, worst_ns = 0
  start = Clock.monotonic()
  for cut in 0..24h / 4s {
    studio.cut_to(cut % cameras)
    studio.watch(4s, reading => {
      frames += 1
      unsafe += Int(not reading.status.is_safe)
      worst_ns = max(worst_ns, reading.error_ns.abs())
    })
  }

  taken = Clock.monotonic() - start
  Console.print("{frames.with_commas()} frames, {unsafe} not safe, at worst {worst_ns} ns out")
  Console.print("{taken}, or {taken.micros() * 1000 / frames} ns a frame with the simulator")
}
