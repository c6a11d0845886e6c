// A ready backup stands in for the main.

import genlock { BackupState, Format, Limits, Settings }
import ../simulator { CameraSetup, Noise, Reading, Studio }
import ./helpers {
  clean, dead, drifting, frames, generators, is_honest, is_in_step, is_locked, is_ready_at, next,
  readings, ready, with_backup,
}

// Whether a frame shows no sign of a changeover.
fn is_unseen(reading: Reading) -> Bool {
  reading.status == :locked and reading.error_ns.abs() <= 100 and reading.extra_lines == 0
}

// Its backup has been in use for 200 frames.
fn in_use(seed: Int, offset_ns: Int = 1_000_000) -> Studio {
  var studio = ready(seed, offset_ns)
  studio.noise = dead()
  expect next(edit studio, 205).all(is_unseen) and studio.backup_state(0) == :in_use
  studio
}

test "the main stops for an hour and returns, and a live camera never shows it" {
  (offset_ns, stray_percent) = each((1_000_000, 0), (20_000_000, 0), (1_000_000, 10))
  var studio = ready(each(0, 1), offset_ns)
  studio.cut_to(0)
  studio.noise = Noise { lost_percent: 100, stray_percent }
  away = readings(edit studio, 1h)
  expect away.all(is_unseen) and away[4..].all(reading => reading.backup == :in_use)

  studio.noise = clean()
  back = next(edit studio, 100)
  expect back.all(is_unseen) and back[5..].all(reading => reading.backup == :ready)
}

test "one camera's main is pulled, and then every cable goes bad" {
  var studio = generators(each(0..10))
  for _ in 0..2 { _ = studio.add_camera(with_backup) }
  studio.run(23ms + frames(:fps_25, 200))
  studio.set_noise(0, :main, dead())
  pulled = next(edit studio, 3000)
  expect pulled.size == 6000 and pulled.all(is_locked)
  for pair in pulled.chunks(2) { expect (pair[0].error_ns - pair[1].error_ns).abs() <= 200 }
  expect pulled[8..].all(
    reading => reading.backup == if reading.camera == 0 { :in_use } else { :ready }
  )

  studio.set_noise(0, :main, none)
  noise = Noise { jitter_ns: 20, lost_percent: 30, echoes_ns: [900] }
  (studio.noise, studio.backup_noise) = (noise, noise)
  expect next(edit studio, 3000).all(is_in_step)
}

test "a main that moves, or returns elsewhere, is followed, and the backup is measured afresh" (
  seed: u16,
) {
  var studio = if each(true, false) { in_use(seed) } else { ready(seed) }
  studio.noise = clean()
  studio.move_reference(5_000_000)
  seen = next(edit studio, 200)
  expect seen.count(reading => not is_honest(reading)) <= 4
  expect seen[19..].all(is_locked)
  expect seen[129..].all(reading => is_ready_at(reading, -4_000_000))
}

test "a main that changes format, or returns in another, is followed" (seed: u16) {
  format = each(Format.fps_30, :fps_50)
  var studio = if each(true, false) { in_use(seed) } else { ready(seed) }
  studio.noise = clean()
  studio.switch_reference(format, after: 10ms)
  seen = readings(edit studio, 2s)
  expect seen.count(reading => reading.status.is_safe and reading.detected_format == :fps_25) <= 4
  expect seen[20..].all(reading => {
    is_locked(reading) and reading.detected_format == format and reading.backup == :mismatched
  })
}

test "a backup in use is coasted through for 10 frames" (seed: u16) {
  var studio = in_use(seed)
  studio.backup_noise = dead()
  expect next(edit studio, 10)[1..]
    .all(reading => is_in_step(reading) and reading.status == :coasting)
  studio.backup_noise = clean()
  back = next(edit studio, 100)
  expect is_in_step(back[0]) and back[1..].all(is_unseen)
}

test "a backup in use that stops for 10 s is locked to again, on the main's beat" (seed: u16) {
  var studio = in_use(seed)
  studio.backup_noise = dead()

  // If the crystal changes meanwhile, the camera has drifted, and the beat has to be found again.
  var away = readings(edit studio, 2s)
  studio.set_crystal(0, 40_000 + each(0, 150, 5000))
  away += readings(edit studio, 8s)
  expect away.all(is_honest) and away[26..].all(reading => reading.status == :no_reference)
  expect studio.backup_state(0) == :absent

  studio.backup_noise = clean()
  back = next(edit studio, 100)
  expect back.all(is_honest)
  expect back[19..].all(reading => is_locked(reading) and reading.backup == :in_use)
}

test "a backup in use that changes format no longer stands in" {
  var studio = in_use(each(0..20))
  (format, fast_ppb) = each((Format.fps_30, 0), (:fps_50, 0), (:fps_25, -900_000))
  studio.start_backup(format, each(1_000_000, 5_000_000), fast_ppb)
  seen = next(edit studio, 500)
  expect seen.all(reading => is_honest(reading) and reading.detected_format == :fps_25)
  expect seen[5..].all(reading => reading.backup == :mismatched)
  expect seen[34..].all(reading => reading.status == :no_reference)

  // Nor does it once it's mended.
  studio.start_backup(:fps_25, 1_000_000)
  expect next(edit studio, 200).all(reading => reading.status == :no_reference)
  expect studio.backup_state(0) == :measuring
}

test "a backup that jumps while it's in use is followed, until the main is back" (seed: u16) {
  by_ns = each(-1000, 5000, 3_000_000)
  var studio = in_use(seed)
  studio.move_backup(by_ns)
  expect next(edit studio, 100)[19..].all(reading => {
    reading.status == :locked
      and (reading.error_ns - by_ns).abs() <= 500
      and reading.backup == :in_use
  })

  studio.noise = clean()
  back = next(edit studio, 200)
  expect back[19..].all(is_locked)
  expect back[129..].all(reading => is_ready_at(reading, 1_000_000 + by_ns))
}

test "a crystal that warms by 60 ppm doesn't spoil a long offset" {
  var studio = in_use(0, each(-19_000_000, 19_000_000))
  studio.cut_to(0)
  for tenth in 0..6000 {
    studio.set_crystal(0, 40_000 - 10 * tenth)
    expect readings(edit studio, 100ms).all(is_unseen)
  }
}

type Lead = Int where -3000 <= it <= 3000

test "a stray beside the beat, at any moment of a changeover, doesn't cost the lock" (
  lead_ns: Lead,
  seed: u16,
) {
  var studio = ready(seed, each(1_000_000, -7_000_000))
  studio.cut_to(0)
  studio.noise = dead()
  var seen = next(edit studio, each(0, 1, 2, 10))

  // Most of these are near the tolerance, where they're hardest to tell from the main's own.
  by_ns = lead_ns / each(1, 5)
  studio.move_reference(-by_ns)
  studio.send_stray_before_pulse(0)
  studio.move_reference(by_ns)
  seen += next(edit studio, 50)
  expect seen.all(is_unseen) and studio.backup_state(0) == :in_use
}

test "strays beside the beat of a dead main never add up to a move" {
  var studio = in_use(0)
  lead_ns = each(200, 450, 1000)
  for _ in 0..50 {
    studio.send_stray_before_pulse(lead_ns)
    expect next(edit studio, 2).all(reading => is_unseen(reading) and reading.backup == :in_use)
  }

  expect readings(edit studio, 40ms)[0].backup_offset_ns is some(found)
    and (found - 1_000_000).abs() <= 10
}

test "a stray that hides the main's pulse among its echoes doesn't make a lost frame" (seed: u16) {
  var studio = ready(seed)
  studio.send_stray_before_pulse(each(390, 1000, 10_000, 19_000))
  expect next(edit studio, 20).all(reading => is_unseen(reading) and reading.backup == :ready)
}

test "the backup hides a small move of the main for no more than four frames" (
  by_ns: Lead,
  seed: u16,
) {
  var studio = if each(true, false) { in_use(seed) } else { ready(seed) }
  studio.noise = Noise { jitter_ns: each(20, 100) }
  studio.move_reference(by_ns / each(1, 4))
  seen = next(edit studio, 60)
  expect seen[4..].all(is_honest) and seen[30..].all(is_locked)
}

test "a camera that has followed a small move isn't held to the backup's tolerance any longer" {
  var studio = ready(each(75, 186, 280))
  studio.noise = Noise { jitter_ns: 100 }
  studio.move_reference(650)
  expect next(edit studio, 60)[30..].all(is_locked)
}

test "a changeover is unseen at the ends of the settings' ranges" {
  format = each(Format.fps_23_98, :fps_60)
  (tolerance_ns, jitter_ns) = each((5, 0), (10_000, 1000))
  (cable_delay_ns, backup_cable_delay_ns) = each((0, 1_000_000), (1_000_000, 0))
  limits = Limits { max_trim_ppb: 500_000 }
  var studio = generators(0, each(-500, 500) * frames(format, 1).micros(), format)
  (studio.noise, studio.backup_noise) = (Noise { jitter_ns }, Noise { jitter_ns })
  _ = studio.add_camera(CameraSetup {
    settings: Settings { cable_delay_ns, backup_cable_delay_ns, tolerance_ns, limits },
    crystal_ppb: each(-390_000, 390_000),
    has_backup: true,
  })

  studio.run(6s)
  studio.cut_to(0)
  for (lost_percent, state) in [(100, BackupState.in_use), (0, :ready)] {
    studio.noise.lost_percent = lost_percent
    for reading in readings(edit studio, 2s) {
      expect reading.status == :locked and reading.error_ns.abs() <= max(jitter_ns, 5)
    }

    expect studio.backup_state(0) == state
  }
}

test "a backup that's 17 ms late still stands in after both generators change from 25 to 60" {
  var studio = generators(0, 17_000_000)
  _ = studio.add_camera(with_backup)
  studio.run(8s)
  studio.switch_reference(:fps_60, after: 0s)
  studio.start_backup(:fps_60, 17_000_000)
  studio.run(frames(:fps_60, 300))
  expect studio.status(0) == :locked and studio.backup_state(0) == :ready
  expect studio.backup_offset_ns(0) is some(found) and (found - 333_333).abs() <= 40

  studio.cut_to(0)
  studio.noise = dead()
  expect readings(edit studio, 1m).all(is_locked)
}

fn is_covered_in(reading: Reading, format: Format) -> Bool {
  reading.status == :locked and reading.detected_format == format and reading.backup == :ready
}

test "after any change of format, a backup can stand in from the first frame that it reads ready" {
  (from, to) = (each(Format.all), each(Format.all))
  offset_ns = each(17_000_000, -17_000_000, 500_000_000 * from.seconds / from.frames)
  var studio = generators(0, offset_ns, from)
  _ = studio.add_camera(CameraSetup { ..with_backup, format: from })
  studio.run(frames(from, 120) + frames(from, each(0..3)) / 3)
  studio.switch_reference(to, after: 0s)
  studio.start_backup(to, offset_ns)

  // If the format is the same, this is a move, which takes four pulses to show.
  if to == from { studio.run(frames(to, 6)) }
  var waited = 0
  while not readings(edit studio, frames(to, 1)).any(seen => is_covered_in(seen, to)) {
    waited += 1
    expect waited < 300
  }

  studio.cut_to(0)
  studio.noise = dead()
  expect readings(edit studio, frames(to, 30)).all(is_locked)
}

test "a changeover doesn't cost a warming or cooling camera its lock" {
  (format, ppb_a_second) = (each(Format.fps_23_98, :fps_24, :fps_25), each(500, -500))
  var studio = generators(0, 1_000_000, format)
  (studio.noise.jitter_ns, studio.backup_noise.jitter_ns) = (50, 50)
  _ = studio.add_camera(CameraSetup { ..with_backup, format })
  studio.run(frames(format, 200))
  if each(true, false) { studio.cut_to(0) }
  _ = drifting(edit studio, format, ppb_a_second, 0, 150)
  studio.noise = dead()
  expect drifting(edit studio, format, ppb_a_second, 150, 450)
    .all(reading => is_locked(reading) and reading.extra_lines == 0)
}

test "a stray that hides the pulse of a backup in use among its echoes costs one frame of coasting" {
  var studio = generators(0)
  studio.backup_noise.echoes_ns = [900]
  _ = studio.add_camera(with_backup)
  studio.run(8s)
  studio.noise.lost_percent = 100
  studio.run(8s)
  studio.send_stray_before_pulse(1000, :backup)
  seen = next(edit studio, 50)
  expect seen.size == 50
  for i, reading in seen {
    expect reading.status == if i == 1 { :coasting } else { :locked }
    expect reading.backup == :in_use
  }
}
