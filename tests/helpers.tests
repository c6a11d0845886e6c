// What the tests that close the loop have in common.

import genlock { Format, Settings }
import ../simulator { CameraSetup, Reading, Studio }

pub fn readings(edit studio: Studio, duration: Duration) -> List<Reading> {
  var all = List<Reading>()
  studio.watch(duration, reading => all.push(reading))
  all
}

pub fn frames(format: Format, count: Int) -> Duration {
  1s * count * format.seconds / format.frames
}

pub fn is_in_step(reading: Reading) -> Bool {
  reading.status.is_safe and reading.error_ns.abs() <= 500
}

pub data Start {
  reference: Format,
  format: Format,
  phase_us: u16,
  crystal_ppb: Int where -80_000 <= it <= 80_000,
  cable_delay_ns: genlock.CableDelay,
  counter: u64,
  latency_us: Int where 0 <= it <= 1000,
}

pub fn Start.setup(self) -> CameraSetup {
  CameraSetup {
    settings: Settings { cable_delay_ns: @cable_delay_ns },
    crystal_ppb: @crystal_ppb,
    format: @format,
    counter: @counter,
    latency: 1us * @latency_us,
  }
}

pub fn Start.studio(self) -> Studio {
  var studio = Studio.new(@reference)
  studio.run(1us * Int(@phase_us))
  _ = studio.add_camera(@setup())
  studio
}

// Runs these frames of a drift, in which camera 0's crystal gains this much a second from 40 ppm.
pub fn drifting(
  edit studio: Studio,
  format: Format,
  ppb_a_second: Int,
  from: Int,
  to: Int,
) -> List<Reading> {
  var all = List<Reading>()
  for frame in from..to {
    studio.set_crystal(0, 40_000 + ppb_a_second * frame * format.seconds / format.frames)
    all += readings(edit studio, frames(format, 1))
  }

  all
}
