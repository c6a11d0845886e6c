// The main cable's delay is changed on a running driver.

import genlock { BackupState, CableDelay, Format, Settings, Status }
import ../simulator { CameraSetup, Noise, Reading, Studio }
import ./helpers {
  Start, clean, dead, drifting, frames, generators, is_in_step, next, one_input, readings,
  switched_on, with_backup,
}

// One camera at 25 that has been locked for 200 frames, with its delay set to 450 ns.
fn locked_on_cable(seed: Int, real_delay_ns: CableDelay, has_backup: Bool = false) -> Studio {
  var studio = generators(seed)
  _ = studio.add_camera(CameraSetup { ..one_input, real_delay_ns, has_backup })
  studio.run(23ms + frames(:fps_25, 16))
  expect next(edit studio, 200).all(is_undisturbed)
  studio
}

fn is_undisturbed(reading: Reading) -> Bool {
  reading.status == :locked and reading.extra_lines == 0
}

fn is_within_40_ns(reading: Reading) -> Bool { reading.error_ns.abs() <= 40 }

test "a nudge of 100 ns moves the camera, which stays locked, on air or off" (seed: u16) {
  real_ns = each(550, 350)
  var studio = locked_on_cable(seed, real_ns)
  if each(false, true) { studio.cut_to(0) }
  expect (next(edit studio, 1)[0].error_ns - (real_ns - 450)).abs() <= 40

  studio.set_cable_delay(0, real_ns)
  expect studio.status(0) == :locked and studio.settings(0).cable_delay_ns == real_ns
  seen = next(edit studio, 200)
  expect seen.all(is_undisturbed) and seen[59..].all(is_within_40_ns)
}

test "ten nudges take out a microsecond" (seed: u16) {
  var studio = locked_on_cable(seed, 1450)
  for nudge in 1..=10 {
    studio.set_cable_delay(0, 450 + 100 * nudge)
    seen = next(edit studio, 100)
    expect seen.all(is_undisturbed) and (nudge < 10 or seen[59..].all(is_within_40_ns))
  }
}

test "a nudge only reaches the camera that it's for" {
  var studio = locked_on_cable(0, 450)
  _ = studio.add_camera(one_input)
  studio.set_cable_delay(0, 550)
  studio.run(3s)
  expect next(edit studio, 50)
    .all(seen => (seen.error_ns - if seen.camera == 0 { -100 } else { 0 }).abs() <= 40)
}

test "a change before the first frame is the same as starting with that delay" (seed: u16) {
  has_backup = each(false, true)
  var studio = generators(seed), twin = generators(seed)
  for_delay = CameraSetup { ..one_input, real_delay_ns: 1_000_000, has_backup }
  _ = studio.add_camera(CameraSetup { ..for_delay, settings: Settings {} })
  _ = twin.add_camera(CameraSetup { ..for_delay, settings: Settings { cable_delay_ns: 1_000_000 } })
  studio.set_cable_delay(0, 1_000_000)
  expect next(edit studio, 500) == next(edit twin, 500) and studio.status(0) == :locked
}

test "setting the delay that it has changes nothing, through lost pulses and a changeover" (
  seed: u16,
) {
  var studio = generators(seed)
  _ = studio.add_camera(with_backup)
  var twin = copy studio
  spells: List<(Noise, Int, BackupState)> = [
    (clean(), 60, :measuring),
    (dead(), 10, :measuring),
    (clean(), 100, :ready),
    (dead(), 50, :in_use),
    (clean(), 50, :ready),
  ]

  for (noise, count, state) in spells {
    (studio.noise, twin.noise) = (noise, noise)
    for _ in 0..2 * count {
      studio.set_cable_delay(0, 450)
      expect readings(edit studio, 20ms) == readings(edit twin, 20ms)
    }

    expect studio.status(0).is_safe and studio.backup_state(0) == state
  }
}

test "a delay that's nudged in every frame doesn't keep a camera from locking" (start: Start) {
  var studio = start.studio()
  other_ns = (start.cable_delay_ns - 50).abs()
  for frame in 0..4 + 13 {
    studio.set_cable_delay(0, if frame % 2 == 0 { other_ns } else { start.cable_delay_ns })
    studio.run(frames(start.reference, 1))
  }

  expect studio.status(0) == :locked
}

type Ms = Int where 0 <= it <= 3000

test "after any change, at any time, a camera ends up with a twin that began with that delay" (
  start: Start,
  delay_ns: CableDelay,
  at_ms: Ms,
) {
  var studio = start.studio()
  twin = studio.add_camera(CameraSetup {
    ..start.setup(),
    settings: Settings { cable_delay_ns: delay_ns },
    real_delay_ns: start.cable_delay_ns,
  })

  studio.run(1ms * at_ms)
  studio.set_cable_delay(0, delay_ns)

  // The format is kept, so it takes no longer than a new camera does after its fourth pulse.
  studio.run(frames(start.reference, if at_ms < 250 { 4 + 13 } else { 13 }))
  expect studio.status(0) == :locked and studio.status(twin) == :locked
  studio.run(3s)
  late_ns = start.cable_delay_ns - delay_ns
  expect readings(edit studio, 1s)
    .all(seen => is_undisturbed(seen) and (seen.error_ns - late_ns).abs() <= 5)
}

test "a live camera glides through the biggest change, and isn't safe until it's there" {
  (set_ns, real_ns) = each((0, 1_000_000), (1_000_000, 0))
  var studio = generators(0)
  settings = Settings { cable_delay_ns: set_ns }
  _ = studio.add_camera(CameraSetup { settings, real_delay_ns: real_ns, crystal_ppb: 40_000 })
  studio.run(5s)
  studio.cut_to(0)
  studio.set_cable_delay(0, real_ns)
  expect studio.status(0) == :locking

  // At 10 ppm, 1 ms takes 100 s.
  seen = readings(edit studio, 105s)
  expect seen.all(reading => is_in_step(reading) or reading.status == :locking)
  expect seen.all(reading => (reading.trim + 40_000).abs() <= 10_200)
  expect next(edit studio, 50).all(reading => is_undisturbed(reading) and is_within_40_ns(reading))
}

fn has_offset(reading: Reading, offset_ns: Int) -> Bool {
  reading.backup_offset_ns is some(found) and (found - offset_ns).abs() <= 40
}

test "a backup stays ready or in use through a nudge, and its offset allows for that at once" (
  seed: u16,
) {
  (main, state) = each((clean(), BackupState.ready), (dead(), BackupState.in_use))
  var studio = locked_on_cable(seed, 550, has_backup: true)
  studio.noise = main
  expect next(edit studio, 10).all(reading => has_offset(reading, 999_900))
  before = studio.backup_offset_ns(0) else panic("it isn't ready")

  studio.set_cable_delay(0, 550)
  expect studio.backup_offset_ns(0) == before + 100 and studio.backup_state(0) == state
  expect studio.settings(0).backup_cable_delay_ns == 1200
  seen = next(edit studio, 300)
  expect seen.all(
    reading => is_undisturbed(reading)
      and reading.backup == state
      and has_offset(reading, 1_000_000)
  )
  expect seen[59..].all(is_within_40_ns)
}

test "a backup is kept through the biggest change, and then stands in on the new timing" (
  seed: u16,
) {
  (main, state) = each((clean(), BackupState.ready), (dead(), BackupState.in_use))
  var studio = locked_on_cable(seed, 1_000_000, has_backup: true)
  studio.noise = main
  _ = next(edit studio, 10)
  studio.set_cable_delay(0, 1_000_000)
  seen = next(edit studio, 50)
  expect seen.all(reading => reading.backup == state and has_offset(reading, 1_000_000))
  studio.noise = dead()
  expect (seen[12..] + next(edit studio, 100)).all(
    reading => is_undisturbed(reading) and is_in_step(reading)
  )
}

test "a change doesn't hold up a backup that's being measured" {
  var studio = generators(0)
  _ = studio.add_camera(with_backup)
  studio.run(2s)
  var twin = copy studio
  studio.set_cable_delay(0, 550)
  expect next(edit studio, 100).map(seen => seen.backup)
    == next(edit twin, 100).map(seen => seen.backup)
  expect next(edit studio, 1).all(reading => has_offset(reading, 1_000_100))
}

test "an offset that a change takes past half a frame is reported from the other side" {
  var studio = generators(0, 19_900_000)
  _ = studio.add_camera(with_backup)
  studio.run(6s)
  studio.set_cable_delay(0, 500_450)
  expect next(edit studio, 50)
    .all(reading => reading.backup == :ready and has_offset(reading, -19_600_000))
}

test "a nudge is unseen at the ends of the settings' ranges" {
  format = each(Format.fps_23_98, :fps_60)
  (tolerance_ns, jitter_ns) = each((5, 0), (10_000, 1000))
  (set_ns, sign) = each((0, 1), (1_000_000, -1))
  real_ns = set_ns + sign * tolerance_ns / 5
  var studio = Studio.new(format)
  studio.noise = Noise { jitter_ns }
  _ = studio.add_camera(CameraSetup {
    settings: Settings { cable_delay_ns: set_ns, tolerance_ns },
    real_delay_ns: real_ns,
    crystal_ppb: each(-80_000, 80_000),
  })

  studio.run(6s)
  if each(false, true) { studio.cut_to(0) }
  studio.set_cable_delay(0, real_ns)
  expect studio.status(0) == :locked and readings(edit studio, 5s).all(is_undisturbed)
  expect readings(edit studio, 1s).all(seen => seen.error_ns.abs() <= max(jitter_ns, 2))
}

test "a warming camera isn't safe while it's out by its new delay, at once or in a later frame" {
  (seed, ppb_a_second, delay_ns) = each((9859, 500, 200), (11_179, 250, 100))
  var studio = switched_on(:fps_25, seed, Noise { jitter_ns: 100 })
  studio.run(frames(:fps_25, 200))
  before = drifting(edit studio, :fps_25, ppb_a_second, 0, 150)[149]
  studio.set_cable_delay(0, delay_ns)
  at_once = Reading { ..before, status: studio.status(0) }
  for reading in [at_once] + drifting(edit studio, :fps_25, ppb_a_second, 150, 170) {
    expect not reading.status.is_safe or (reading.error_ns + delay_ns - 450).abs() <= 500
  }

  expect studio.status(0).is_safe
}

test "a camera with a steady crystal keeps its lock through a nudge, even with the most jitter" (
  seed: u16,
) {
  format = each(Format.fps_23_98, :fps_25, :fps_60)
  var studio = switched_on(format, seed, Noise { jitter_ns: each(20, 100) })
  studio.run(frames(format, 200))
  studio.set_cable_delay(0, each(350, 550))
  expect studio.status(0) == :locked
  expect readings(edit studio, frames(format, 60)).all(is_undisturbed)
}

test "a live camera in the wrong format goes on saying so through a change of delay" {
  var studio = generators(0)
  _ = studio.add_camera(one_input)
  studio.run(8s)
  studio.cut_to(0)
  studio.switch_reference(:fps_30, after: 0s)
  studio.run(2s)
  expect studio.status(0) == :wrong_format
  studio.set_cable_delay(0, 5450)
  expect studio.status(0) == :wrong_format
  expect readings(edit studio, 2s).all(reading => reading.status == :wrong_format)
}

test "a camera that's out of range goes on saying so through a change of delay" {
  var studio = generators(0)
  _ = studio.add_camera(CameraSetup { ..one_input, crystal_ppb: 150_000 })
  studio.run(2s)
  expect studio.status(0) == :out_of_range
  studio.set_cable_delay(0, 5450)
  expect studio.status(0) == :out_of_range
  expect readings(edit studio, 2s).all(reading => reading.status == :out_of_range)
}

test "a change that ends a lock on the backup leaves the camera locking, since it has a reference" {
  var studio = generators(0)
  _ = studio.add_camera(with_backup)
  studio.run(8s)
  studio.noise.lost_percent = 100
  studio.run(2s)
  studio.set_cable_delay(0, 5450)
  expect studio.status(0) == :locking and studio.backup_state(0) == :in_use
  seen = next(edit studio, 50)
  expect seen.map(reading => reading.status)
    == List.filled(6, Status.locking) + List.filled(44, Status.locked)
  expect seen.all(reading => reading.backup == :in_use)
}
