// Puts many cameras with two inputs through random changeovers and changes of delay. Like
// in_step.stet, it looks for faults that are too rare for a generated test to find.

import genlock { Format, Limits, Settings }
import random
import ../simulator { CameraSetup, EchoDelay, Noise, Reading }
import ./common/seeds { Trouble, check_seeds, pick }
import ./common/trial { Trial }

const default_runs = 6000

// The first three took a clean main for a dead one. The last coasted past the pulses of a main that
// was losing some, after its backup had stopped.
const past_faults: List<Int> = [3658, 11_412, 14_126, 7617]

// These were pulled hard by a change of delay. The first two took the miscount for a move of the
// backup, and the third counted a miscounted frame toward its lock. The next two had just missed
// calls for half a second, and let the backup overrule a clean main. The last is slow to settle.
const past_faults_of_changes: List<Int> = [178, 11_706, 12_146, 6591, 214_529, 179_268]

fn main() -> u8 {
  check_seeds(past_faults + past_faults_of_changes, default_runs, seed => {
    changeovers_are_unseen(seed)
    ready_can_stand_in(seed)
    warming_is_allowed_for(seed)
    safe_is_in_step(seed)
    for has_changes in [false, true] { backup_leaves_a_clean_main_alone(seed, has_changes) }
    nudges_are_unseen(seed)
    any_change_keeps_the_backup(seed)
    safe_is_in_step_through_changes(seed)
  })
}

// A studio with any settings, offset and cables, and as much jitter as README.md allows.
// Its camera has run for 140 frames, and its backup is ready if it has one.
fn draw_trial(seed: Int, has_backup: Bool = true) -> Trial {
  var rng = random.new(seed)
  format = pick(edit rng, Format.all)
  half_ns = 500_000_000 * format.seconds / format.frames
  offset_ns = pick(edit rng, [0, half_ns, rng.between(-4000, 4000), rng.between(-half_ns, half_ns)])
  phase = 1us * rng.below(42_000)
  settings = Settings {
    cable_delay_ns: pick(edit rng, [0, 450, rng.below(1_000_000), 1_000_000]),
    backup_cable_delay_ns: pick(edit rng, [0, 1200, rng.below(1_000_000), 1_000_000]),
    tolerance_ns: pick(edit rng, [100, 500, 500, 5000]),
    lock_frames: pick(edit rng, [1, 2, 5, 5]),
    coast_frames: pick(edit rng, [25, 25, 1000]),
    limits: Limits { max_trim_ppb: pick(edit rng, [100_000, 500_000]) },
  }

  setup = CameraSetup {
    settings,
    crystal_ppb: rng.between(-80_000, 80_000),
    format: pick(edit rng, Format.all),
    counter: u64.max_value() - u64(rng.below(20_000_000_000)),
    latency: pick(edit rng, [20us, 1us * rng.below(1000), 1ms]),
    has_backup,
  }

  jitter_ns = settings.tolerance_ns / 5 * pick(edit rng, [0, 1, 2, 2]) / 2
  var trial = Trial.new(seed, rng, format, setup, jitter_ns, phase, offset_ns)
  trial.studio.run(trial.frames(140))
  if has_backup and trial.studio.backup_state(0) != :ready {
    fail Trouble { what: "the backup wasn't ready" }
  }

  trial
}

// A cable that may ring, and loses one of these shares of its pulses.
fn draw_noise(edit trial: Trial, lost_percents: [Int]) -> Noise {
  var echoes_ns = List<EchoDelay>()
  for _ in 0..pick(edit trial.rng, [0, 0, 1, 3]) {
    echoes_ns.push(pick(edit trial.rng, [
      100,
      trial.rng.between(100, 1000),
      trial.rng.between(100, 20_000),
    ]))
  }

  Noise { jitter_ns: trial.jitter_ns, lost_percent: pick(edit trial.rng, lost_percents), echoes_ns }
}

// Moves the delay this far, up or down, as its range allows.
fn change_delay(edit trial: Trial, by_ns: Int) {
  delay_ns = trial.delay_ns() + by_ns * pick(edit trial.rng, [-1, 1])
  trial.studio.set_cable_delay(0, delay_ns.clamp(0, 1_000_000))
}

// Whatever the main loses, the backup has every pulse.
fn changeovers_are_unseen(seed: Int) {
  var trial = draw_trial(seed)
  for _ in 0..10 {
    trial.studio.noise = draw_noise(edit trial, [0, 0, 30, 60, 90, 100, 100])
    trial.studio.backup_noise = draw_noise(edit trial, [0])
    if trial.rng.below(8) == 0 { trial.studio.cut_to(0) }
    for reading in trial.readings(trial.frames(trial.rng.below(pick(edit trial.rng, [8, 100])))) {
      if reading.status != :locked
          or not trial.is_within(reading)
          or reading.backup_offset_ns is none {
        fail Trouble { what: "a changeover was seen: {reading.status}, {reading.backup}" }
      }
    }
  }
}

// Whatever the generators have been through, a locked camera whose backup reads ready can lose its
// main unseen. That's tried on a copy of the studio, in the first such frame and in a later one.
fn ready_can_stand_in(seed: Int) {
  var trial = draw_trial(seed)
  for _ in 0..2 {
    upset_generators(edit trial)
    wait_until_ready(edit trial)
    lose_the_main(trial)
    trial.studio.run(1us * trial.rng.below(500_000))
    lose_the_main(trial)
  }
}

// One or both of them move or change format, at any moment.
fn upset_generators(edit trial: Trial) {
  (old_format, old_ns) = (trial.format, 1000 * trial.frames(1).micros())
  offset_ns = trial.studio.backup_offset_ns(0) else panic("it isn't ready")
  trial.studio.run(1us * trial.rng.below(42_000))
  match trial.rng.below(6) {
    0 => trial.studio.move_reference(trial.rng.below(old_ns))
    1 => trial.studio.move_backup(trial.rng.below(old_ns))
    else => {
      trial.format = pick(edit trial.rng, Format.all)
      trial.studio.switch_reference(trial.format, after: pick(edit trial.rng, [
        0s,
        1us * trial.rng.below(42_000),
      ]))
      trial.studio.run(pick(edit trial.rng, [0s, 0s, 1us * trial.rng.below(100_000)]))
      trial.studio.start_backup(trial.format, pick(edit trial.rng, [
        offset_ns,
        offset_ns,
        trial.rng.below(old_ns),
      ]))

      // If they've only moved together, the backup stays ready. But a camera that has just locked
      // may not have the tenth of its tolerance to spare that the backup needs, so it's let settle.
      if trial.format == old_format { trial.studio.run(trial.frames(60)) }
    }
  }

  // It takes four pulses to show a new beat, and up to two of the longest frames to read them.
  trial.studio.run(trial.frames(4) + 84ms)
}

fn wait_until_ready(edit trial: Trial) {
  for _ in 0..300 {
    if trial.readings(trial.frames(1)).last() is some(seen)
        and seen.status == :locked
        and seen.detected_format == trial.format
        and seen.backup == :ready {
      return
    }
  }

  fail Trouble { what: "the backup wasn't ready again" }
}

fn lose_the_main(trial: Trial) {
  var fork = copy trial
  fork.studio.cut_to(0)
  fork.studio.noise.lost_percent = 100
  if fork.readings(trial.frames(10))
      .any(seen => seen.status != :locked or not trial.is_within(seen)) {
    fail Trouble { what: "a backup that read ready couldn't stand in" }
  }
}

// The crystal drifts as fast as README.md allows, through a changeover and then an outage.
fn warming_is_allowed_for(seed: Int) {
  var trial = draw_trial(seed)
  ppb_a_second = trial.setup.settings.tolerance_ns * pick(edit trial.rng, [-1, 1])
  trial.set_drift(ppb_a_second, steps_a_second: 50)
  (changeover, outage) = (100 + trial.rng.below(200), 100 + trial.rng.below(400))
  for step in 0..700 {
    if step == changeover {
      trial.studio.noise.lost_percent = pick(edit trial.rng, [40, 100])
    }

    if step == outage { trial.studio.backup_noise.lost_percent = 100 }
    trial.drift_honestly(1)
  }
}

// Both inputs lose pulses and stop, and calls are missed.
fn safe_is_in_step(seed: Int) {
  var trial = draw_trial(seed)
  var seen = trial.readings(trial.frames(10))
  for _ in 0..10 {
    trial.studio.noise = draw_noise(edit trial, [0, 30, 60, 80, 100, 100, 100])
    trial.studio.backup_noise = draw_noise(edit trial, [0, 0, 10, 30, 60, 80, 100])
    if trial.rng.below(16) == 0 { trial.studio.cut_to(0) }
    if trial.rng.below(8) == 0 { trial.studio.miss_calls(0, trial.rng.between(1, 40)) }
    is_long_outage = trial.studio.backup_noise.lost_percent == 100 and trial.rng.below(10) == 0
    longest_ms = if is_long_outage { 60_000 } else { pick(edit trial.rng, [100, 600, 2000]) }
    seen += trial.readings(1ms * trial.rng.below(longest_ms))
  }

  for i in 10..seen.size {
    if not seen[i].status.is_safe { continue }
    run = if seen[i - 1].status.is_safe { 0 } else { trial.setup.settings.lock_frames }
    if not seen[i - run..i + 1].all(reading => trial.is_within(reading)) {
      fail Trouble { what: "safe while {seen[i].error_ns} ns out, or without a true run" }
    }
  }

  // Pulses that are still queued may show that the main was back, so those are read first.
  trial.studio.miss_calls(0, 0)
  trial.studio.noise = draw_noise(edit trial, [100])
  trial.studio.run(trial.frames(4))

  // A driver that never called its camera safe would have got this far.
  is_main_back = trial.studio.backup_state(0) != :in_use or trial.rng.below(2) == 0
  trial.studio.noise = draw_noise(edit trial, if is_main_back { [0] } else { [100] })
  trial.studio.backup_noise = draw_noise(edit trial, [0])
  trial.studio.cut_to(trial.studio.add_camera())
  trial.studio.run(1500ms)
  if trial.studio.status(0) != :locked { fail Trouble { what: "it never locked again" } }
}

// The backup does anything at all, while the crystal warms, calls are missed and the delay changes.
fn backup_leaves_a_clean_main_alone(seed: Int, has_changes: Bool) {
  var trial = draw_trial(seed), twin = draw_trial(seed, has_backup: false)
  tolerance_ns: Int = trial.setup.settings.tolerance_ns

  // The crystals take their first step at once.
  trial.set_drift(tolerance_ns, steps_a_second: 10)
  trial.drift.taken = 1
  twin.drift = trial.drift
  for _ in 0..40 {
    match trial.rng.below(30) {
      0 => trial.studio.start_backup(pick(edit trial.rng, Format.all), trial.rng.below(40_000_000))
      1 => trial.studio.start_backup(trial.format, 0, trial.rng.between(-2000, 2000))
      2 | 3 => trial.studio.move_backup(trial.rng.below(2 * tolerance_ns))
      4 | 5 => trial.studio.backup_noise = Noise {
        jitter_ns: trial.rng.below(2 * tolerance_ns),
        lost_percent: pick(edit trial.rng, [0, 30, 100]),
        stray_percent: trial.rng.below(101),
      }
      6 => {
        missed = trial.rng.between(1, 40)
        trial.studio.miss_calls(0, missed)
        twin.studio.miss_calls(0, missed)
      }
      7 => {
        trial.studio.cut_to(0)
        twin.studio.cut_to(0)
      }
      8..=11 if has_changes => {
        change_delay(edit trial, trial.rng.below(pick(edit trial.rng, [1_000_000, tolerance_ns])))
        twin.studio.set_cable_delay(0, trial.delay_ns())
      }
      else => {}
    }

    done = trial.drift_readings(1)
      .map(seen => Reading { ..seen, backup: :absent, backup_offset_ns: none })
    if done != twin.drift_readings(1) { fail Trouble { what: "it differed from its twin" } }
  }
}

// The main may be clean, lossy or dead.
fn nudges_are_unseen(seed: Int) {
  var trial = draw_trial(seed)
  for _ in 0..3 {
    trial.studio.noise = draw_noise(edit trial, [0, 0, 30, 100])
    if trial.rng.below(4) == 0 { trial.studio.cut_to(0) }
    var seen = trial.readings(1us * trial.rng.below(300_000))
    change_delay(edit trial, trial.setup.settings.tolerance_ns / 5)
    is_locked = trial.studio.status(0) == :locked
    seen += trial.readings(trial.frames(50))
    if not is_locked
        or seen.any(reading => reading.status != :locked or not trial.is_within(reading)) {
      fail Trouble { what: "a nudge was seen" }
    }
  }
}

// Changes of any size come at any moment, even while the camera is stepping.
fn any_change_keeps_the_backup(seed: Int) {
  var trial = draw_trial(seed)
  trial.studio.noise = draw_noise(edit trial, [0, 0, 100])
  var seen = trial.readings(trial.frames(6))
  state = trial.studio.backup_state(0)
  for _ in 0..6 { change_and_watch(edit trial, edit seen) }

  // A miscount may have restarted the loop with a poor period, so it gets longer than a new one.
  trial.studio.cut_to(trial.studio.add_camera())
  seen += trial.readings(3s).filter(reading => reading.camera == 0)
  if seen[5..].any(reading => reading.backup != state) {
    fail Trouble { what: "a change cost it the backup" }
  }

  if trial.studio.status(0) != :locked or not trial.is_within(seen[seen.size - 1]) {
    fail Trouble { what: "it didn't settle after a change" }
  }
}

// The same changes come while both inputs lose pulses and stop.
fn safe_is_in_step_through_changes(seed: Int) {
  var trial = draw_trial(seed)
  var seen = trial.readings(trial.frames(6))
  for _ in 0..12 {
    trial.studio.noise = draw_noise(edit trial, [0, 0, 30, 60, 100])
    trial.studio.backup_noise = draw_noise(edit trial, [0, 30, 100, 100])
    change_and_watch(edit trial, edit seen)
  }
}

// Whenever the camera is safe, it's in step by the new delay, and so was the run that earned that.
fn change_and_watch(edit trial: Trial, edit seen: List<Reading>) {
  if trial.rng.below(16) == 0 { trial.studio.cut_to(0) }
  tolerance_ns: Int = trial.setup.settings.tolerance_ns
  change_delay(edit trial, trial.rng.below(pick(edit trial.rng, [
    1_000_000,
    50_000,
    5 * tolerance_ns,
    tolerance_ns,
  ])))

  var was_safe = trial.studio.status(0).is_safe
  if was_safe and not trial.is_within(seen[seen.size - 1]) {
    fail Trouble { what: "it stayed safe through too big a change" }
  }

  for reading in trial.readings(1ms * trial.rng.below(pick(edit trial.rng, [100, 1000]))) {
    seen.push(reading)
    run = if was_safe { 0 } else { trial.setup.settings.lock_frames }
    if reading.status.is_safe and not seen.last_items(run + 1).all(one => trial.is_within(one)) {
      fail Trouble { what: "safe after a change while out of step, or without a true run" }
    }

    was_safe = reading.status.is_safe
  }
}
