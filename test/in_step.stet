// Puts many cameras through bad spells, and checks that none is ever safe while it's out of step or
// without a true run of good frames, and that each locks again. Faults of this kind can show in one
// run of ten thousand, which is too few for a generated test to find. Each run is made twice, and
// the second time its cable rings.

import genlock { Format, Limits, Settings }
import random
import ../simulator { CameraSetup, EchoDelay, Noise, Studio }
import ./common/seeds { Trouble, check_seeds, pick }

// An argument can ask for more. Built with `stet build`, a million take about 3 minutes.
const default_runs = 40_000

// Two of these were slow to lock when a miscount first showed in the middle of a frame, and the
// last took an echo for its pulse, which a full queue had lost.
const past_faults: List<Int> = [2_844_460, 3_797_322, 178_685]

fn main() -> u8 {
  check_seeds(past_faults, default_runs, seed => {
    for max_echoes in [0, 3] { safe_is_in_step(seed, max_echoes) }
  })
}

fn safe_is_in_step(seed: Int, max_echoes: Size) {
  var rng = random.new(seed), echo_rng = random.new(-1 - seed)
  var studio = Studio.new(pick(edit rng, Format.all), seed)
  studio.run(1us * rng.below(42_000))
  settings = Settings {
    cable_delay_ns: pick(edit rng, [0, 450, rng.below(1_000_000), 1_000_000]),
    tolerance_ns: pick(edit rng, [100, 500, 500, 5000]),
    lock_frames: pick(edit rng, [1, 2, 5, 5]),
    coast_frames: pick(edit rng, [25, 25, 1000]),
    limits: Limits { max_trim_ppb: pick(edit rng, [100_000, 500_000]) },
  }

  camera = studio.add_camera(CameraSetup {
    settings,
    crystal_ppb: rng.between(-80_000, 80_000),
    format: pick(edit rng, Format.all),
    counter: u64.max_value() - u64(rng.below(5_000_000_000)),
  })

  // README.md allows jitter of a fifth of the tolerance, and calls that are 1 ms late.
  jitter_ns = settings.tolerance_ns / 5 * pick(edit rng, [0, 1, 2, 2]) / 2
  var worst_ns = 0, good_frames = 0, was_safe = false, had_short_run = false
  for _ in 0..10 {
    lost_percent = pick(edit rng, [0, 0, 0, 10, 30, 60, 80, 100, 100])
    studio.noise = Noise { jitter_ns, lost_percent, echoes_ns: echoes(edit echo_rng, max_echoes) }
    studio.set_latency(camera, pick(edit rng, [20us, 1us * rng.below(1000), 1ms]))
    if rng.below(16) == 0 { studio.cut_to(camera) }
    if rng.below(8) == 0 { studio.miss_calls(camera, rng.between(1, 30)) }

    is_long_outage = lost_percent == 100 and rng.below(10) == 0
    longest_ms = if is_long_outage { 60_000 } else { pick(edit rng, [100, 600, 2000]) }
    studio.watch(1ms * rng.below(longest_ms), reading => {
      if reading.status.is_safe {
        worst_ns = max(worst_ns, reading.error_ns.abs())
        if not was_safe and good_frames < settings.lock_frames { had_short_run = true }
      }

      was_safe = reading.status.is_safe
      good_frames = if reading.error_ns.abs() <= settings.tolerance_ns {
        good_frames + 1
      } else {
        0
      }
    })
  }

  cable = "with up to {max_echoes} echoes"
  if worst_ns > settings.tolerance_ns {
    fail Trouble { what: "safe while {worst_ns} ns out, {cable}" }
  }

  if had_short_run { fail Trouble { what: "safe without a true run, {cable}" } }

  // A driver that never called its camera safe would have got this far.
  studio.noise = Noise { jitter_ns, echoes_ns: echoes(edit echo_rng, max_echoes) }
  studio.miss_calls(camera, 0)
  studio.cut_to(studio.add_camera())
  studio.run(1500ms)
  if studio.status(camera) != :locked { fail Trouble { what: "it never locked again, {cable}" } }
}

fn echoes(edit rng: random.Rng, most: Size) -> List<EchoDelay> {
  var delays = List<EchoDelay>()
  for _ in 0..rng.between(0, most) {
    delays.push(pick(edit rng, [100, rng.between(100, 1000), rng.between(100, 20_000), 20_000]))
  }

  delays
}
