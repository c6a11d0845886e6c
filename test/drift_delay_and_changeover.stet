// Changes the delay of many cameras whose crystals are warming or cooling, and checks that none is
// safe while it's out by the new one. Others lose their main, and have to stay locked on the
// backup. The proofs take a crystal to be steady, and the allowance for one that isn't is an
// estimate.

import genlock { Format, Limits, Settings }
import random
import ../simulator { CameraSetup, Percent, Reading }
import ./common/seeds { Trouble, check_seeds, pick, pick_format_for_drift, slow_formats }
import ./common/trial { Trial }

const default_runs = 2000

// In the first two, jitter hid a drift that had just begun. In the others, it had left the loop's
// period a little off as pulses were lost.
const past_faults: List<Int> = [2471, 10_014, 226_965, 368_542]

fn main() -> u8 {
  check_seeds(past_faults, default_runs, seed => {
    changes_to_the_edge_are_honest(seed)
    round_changes_are_honest(seed)
    any_changeover_is_unseen(seed)
    slow_changeovers_are_unseen(seed)
  })
}

// On a copy, raises the delay by this much during the frame that gave `last`.
fn try_change(trial: Trial, last: Reading, by_ns: Int) {
  var fork = copy trial
  fork.studio.set_cable_delay(0, trial.delay_ns() + by_ns)
  if fork.studio.status(0).is_safe and not fork.is_within(last) {
    fail Trouble { what: "it stayed safe through too big a change" }
  }

  fork.drift_honestly(20)
}

// At any moment of any drift, a change puts the camera just beyond its tolerance, or just within.
fn changes_to_the_edge_are_honest(seed: Int) {
  var rng = random.new(seed)
  tolerance_ns = pick(edit rng, [100, 500, 500, 5000])
  setup = CameraSetup {
    settings: Settings {
      cable_delay_ns: pick(edit rng, [20_000, 900_000]),
      tolerance_ns,
      lock_frames: pick(edit rng, [1, 5]),
      on_air_pull_ppb: pick(edit rng, [10_000, 10_000, tolerance_ns]),
    },
    format: pick_format_for_drift(edit rng),
    latency: pick(edit rng, [20us, 1ms]),
    has_backup: rng.below(4) == 0,
  }

  jitter_ns = tolerance_ns / pick(edit rng, [5, 5, 5, 10])
  ppb_a_second = tolerance_ns * pick(edit rng, [-10, -10, -7, -3, -1, 2, 5, 10, 10]) / 10
  offset_ns = rng.below(40_000_000)
  var trial = Trial.new(seed, rng, setup.format, setup, jitter_ns, backup_offset_ns: offset_ns)
  trial.set_drift(ppb_a_second)
  trial.studio.run(trial.frames(pick(edit trial.rng, [0, 200])))
  for _ in 0..25 {
    last = trial.drift_readings(trial.rng.between(1, 15)).last() else continue
    if not last.status.is_safe { continue }
    if trial.rng.below(25) == 0 { trial.studio.cut_to(0) }

    // README.md doesn't cover a drift that starts just before an outage.
    if trial.rng.below(25) == 0 and trial.drift.taken >= 50 {
      trial.studio.noise.lost_percent = pick(edit trial.rng, [0, 30, 100])
    }

    for sign in [-1, 1] {
      inside_ns = trial.rng.below(tolerance_ns / 20)
      out_ns = tolerance_ns + pick(edit trial.rng, [1, 1, -inside_ns])
      try_change(trial, last, sign * out_ns - last.error_ns)
    }
  }
}

// With the default settings and the most jitter, a change adds to the error that the drift has
// made.
fn round_changes_are_honest(seed: Int) {
  for format in [Format.fps_23_98, :fps_25] {
    for ppb_a_second in [-500, -350, -250, 250, 350, 500] {
      setup = CameraSetup {
        settings: Settings { cable_delay_ns: 450 },
        crystal_ppb: 40_000,
        format,
      }

      var trial = Trial.new(seed, random.new(seed), format, setup, jitter_ns: 100)
      trial.set_drift(ppb_a_second)
      trial.studio.run(trial.frames(200))
      last = trial.drift_readings(150)[149]
      for by_ns in [200, 250, 300, 350] { try_change(trial, last, -ppb_a_second.sign() * by_ns) }
    }
  }
}

// The camera's backup has every pulse, and the main loses this share of its own.
fn stay_locked(edit trial: Trial, lost_percent: Percent, count: Int) {
  trial.studio.noise.lost_percent = lost_percent
  for reading in trial.drift_readings(count) {
    if reading.status != :locked or not trial.is_within(reading) {
      fail Trouble { what: "a changeover was seen: {reading.status}, {reading.error_ns} ns out" }
    }
  }
}

// The main stops, loses pulses and returns, at any moment of the fastest drift, which may start or
// turn round meanwhile. The jitter is a tenth of the tolerance.
fn any_changeover_is_unseen(seed: Int) {
  var rng = random.new(~seed)
  tolerance_ns = pick(edit rng, [100, 500, 500, 10_000])
  setup = CameraSetup {
    settings: Settings {
      cable_delay_ns: pick(edit rng, [450, 1_000_000]),
      backup_cable_delay_ns: pick(edit rng, [1200, 1_000_000]),
      tolerance_ns,
      limits: Limits { max_trim_ppb: 500_000 },
    },
    format: pick_format_for_drift(edit rng),
    latency: pick(edit rng, [20us, 1ms]),
    has_backup: true,
  }

  ppb_a_second = tolerance_ns * pick(edit rng, [-1, 1])
  offset_ns = rng.below(42_000_000)
  var trial =
    Trial.new(seed, rng, setup.format, setup, tolerance_ns / 10, backup_offset_ns: offset_ns)
  trial.set_drift(ppb_a_second)
  if trial.rng.below(2) == 0 {
    trial.studio.run(trial.frames(140))
  } else {
    _ = trial.drift_readings(140)
  }

  for _ in 0..8 {
    if trial.rng.below(8) == 0 { trial.studio.cut_to(0) }
    if trial.rng.below(8) == 0 { trial.set_drift(-trial.drift.ppb_a_second) }
    lost_percent = pick(edit trial.rng, [0, 40, 100, 100])
    count = trial.rng.below(100)
    stay_locked(edit trial, lost_percent, count)
  }
}

// With the default settings, the main stops once the loop has had time to lag in full.
fn slow_changeovers_are_unseen(seed: Int) {
  for format in slow_formats {
    for ppb_a_second in [-500, 500] {
      settings = Settings { cable_delay_ns: 450, backup_cable_delay_ns: 1200 }
      setup = CameraSetup { settings, crystal_ppb: 40_000, format, has_backup: true }
      var trial = Trial.new(seed, random.new(seed), format, setup, 50, backup_offset_ns: 1_000_000)
      trial.set_drift(ppb_a_second)
      trial.studio.run(trial.frames(200))
      stay_locked(edit trial, 0, 150)
      var live = copy trial
      live.studio.cut_to(0)
      stay_locked(edit live, 100, 300)
      stay_locked(edit trial, 100, 300)
    }
  }
}
