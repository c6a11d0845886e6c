// Runs a script's check for many seeds, and draws from a seed.
//
// A seed that once found a fault is only worth keeping while it draws the same run. So don't add,
// remove or reorder a script's draws, or change what it picks from.

import genlock { Format }
import random

pub data Trouble { what: Text }

// Checks the seeds of past faults, and then the first `default_runs`, or as many as the script's
// argument asks for. Returns the exit code.
pub fn check_seeds(past_faults: [Int], default_runs: Size, check: fn(Int) fails Trouble) -> u8 {
  runs = if Env.args().first() is some(arg) {
    arg.to_int() else panic("expected a number of runs")
  } else {
    default_runs
  }

  for seed in past_faults + List.filled_by(runs, i => i) {
    check(seed) catch trouble {
      Log.line("seed {seed}: {trouble.what}")
      return 1
    }
  }

  0
}

pub fn pick<T: Plain + Copy>(edit rng: random.Rng, choices: [T]) -> T {
  choices[rng.below(choices.size)]
}

// These drift furthest in a frame.
pub const slow_formats: List<Format> = [:fps_23_98, :fps_24, :fps_25]

// Any format, but mostly a slow one.
pub fn pick_format_for_drift(edit rng: random.Rng) -> Format {
  pick(edit rng, if rng.below(4) == 0 { Format.all[..] } else { slow_formats[..] })
}
