// Switches on many cameras in fast studios, on cables that lose pulses, and counts those that are
// ever safe in another format than the studio's. A cable that loses every other pulse for long
// enough can't be told from half the rate, so a few are.

import genlock { Format, Settings }
import ../simulator { CameraSetup, Noise, Percent, Studio }

const runs = 20_000

fn main() -> u8 {
  for format in [Format.fps_50, :fps_59_94, :fps_60] {
    for (lost_percent, most) in [(40, 3), (60, 20)] {
      var fooled = 0
      for seed in 0..runs { fooled += Int(is_ever_fooled(format, lost_percent, seed)) }
      if fooled > most {
        Log.line(
          "at {format.label} with {lost_percent}% lost, {fooled} were safe in another format"
        )
        return 1
      }
    }
  }

  0
}

fn is_ever_fooled(format: Format, lost_percent: Percent, seed: Int) -> Bool {
  var studio = Studio.new(format, seed)
  studio.noise = Noise { jitter_ns: 20, lost_percent }
  studio.run(7ms)
  settings = Settings { cable_delay_ns: 450 }
  _ = studio.add_camera(CameraSetup { settings, crystal_ppb: 40_000, format })

  var is_fooled = false
  studio.watch(10s, reading => {
    if reading.status.is_safe and reading.detected_format != format { is_fooled = true }
  })

  is_fooled
}
