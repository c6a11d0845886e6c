// A backup is measured while the main runs.

import genlock { Format, Settings }
import ../simulator { CameraSetup, Input, Noise, Reading }
import ./helpers {
  dead, first_lock, frames, generators, is_honest, is_ready_at, next, one_input, readings, ready,
  with_backup,
}

// What the camera did, without what it said of its backup.
fn behavior(seen: [Reading]) -> List<Reading> {
  seen.map(reading => Reading { ..reading, backup: :absent, backup_offset_ns: none })
}

test "from power on it locks as a twin with one input does, and is ready 100 frames later" (
  seed: u16,
) {
  (format, offset_ns) =
    each((Format.fps_25, 1_000_000), (:fps_25, 0), (:fps_25, -7_000_000), (:fps_59_94, 8_000_000))
  var studio = generators(seed, offset_ns, format), twin = copy studio
  _ = studio.add_camera(with_backup)
  _ = twin.add_camera(one_input)
  seen = readings(edit studio, frames(format, 150))
  expect behavior(seen) == readings(edit twin, frames(format, 150))

  lock = first_lock(seen)
  expect seen[lock..lock + 100].all(reading => reading.backup == :measuring)
  expect seen[lock + 110..].all(reading => is_ready_at(reading, offset_ns))
}

test "a backup in another format, or that drifts, is mismatched and never stands in" {
  (format, fast_ppb) = each(
    (Format.fps_30, 0),
    (:fps_50, 0),
    (:fps_25, 1000),
    (:fps_25, 250),
    (:fps_25, -250),
    (:fps_25, 10_000),
    (:fps_25, -50_000),
    (:fps_25, 300_000),
    (:fps_25, 500_000),
  )

  var studio = generators(25_527 + each(0..20))
  studio.start_backup(format, 1_000_000, fast_ppb)
  _ = studio.add_camera(with_backup)
  seen = next(edit studio, 600)
  expect seen.all(reading => reading.backup != :ready and reading.backup_offset_ns is none)
  expect seen[first_lock(seen) + 110..].all(reading => reading.backup == :mismatched)

  studio.noise = dead()
  after = next(edit studio, 100)
  expect after[1..26].all(reading => reading.status == :coasting)
  expect after[26..].all(reading => reading.status == :no_reference)
}

test "a camera that's switched on with only the backup running has no reference" {
  var studio = generators(0)
  studio.noise = dead()
  _ = studio.add_camera(with_backup)
  expect next(edit studio, 500)
    .all(reading => reading.status == :no_reference and reading.detected_format is none)
}

test "a backup that moves is measured afresh, and neither that nor a flood touches the camera" (
  seed: u16,
) {
  var studio = generators(seed), twin = copy studio
  _ = studio.add_camera(with_backup)
  _ = twin.add_camera(one_input)
  var seen = next(edit studio, 200)
  studio.move_backup(5000)
  moved = next(edit studio, 130)
  expect moved[4..100].all(reading => reading.backup == :measuring)
  expect moved[119..].all(reading => is_ready_at(reading, 1_005_000))

  seen += moved
  for _ in 0..100 * 50 {
    studio.send_stray(:backup)
    seen += readings(edit studio, 400us)
  }

  expect behavior(seen) == next(edit twin, 200 + 130 + 50)
}

type Move = Int where 501 <= it <= 9_000_000

test "either input that moves by more than the tolerance is measured afresh" (
  move_ns: Move,
  is_earlier: Bool,
  seed: u16,
) {
  // Most of these are near the tolerance, where they're hardest to see.
  by_ns = (501 + (move_ns - 501) / each(1, 3000, 100_000)) * if is_earlier { -1 } else { 1 }
  input = each(Input.main, :backup)
  var studio = ready(seed)
  if input is :main { studio.move_reference(by_ns) } else { studio.move_backup(by_ns) }
  seen = next(edit studio, 140)
  expect seen[5..100].all(reading => reading.backup == :measuring)
  expect seen[130..].all(
    reading => is_ready_at(reading, 1_000_000 + if input is :main { -by_ns } else { by_ns })
  )
}

test "lost pulses, echoes and strays neither restart the count nor spoil the offset" (seed: u16) {
  var studio = generators(seed)
  _ = studio.add_camera(with_backup)
  studio.run(3s)
  noise = Noise { jitter_ns: 20, lost_percent: 30, stray_percent: 10, echoes_ns: [300, 900] }
  (studio.noise, studio.backup_noise) = (noise, noise)

  // It needs about 40 more frames with both pulses, and half of these have them.
  studio.run(frames(:fps_25, 140))
  seen = next(edit studio, 500)
  expect seen.all(
    reading => reading.backup_offset_ns is some(found) and (found - 1_000_000).abs() <= 50
  )

  // A stray in place of a lost pulse may end the lock, as NOTES.md says.
  expect seen.all(is_honest)
}

test "a stray beside a pulse, or in its place, doesn't spoil the backup's offset" (seed: u16) {
  (lead_ns, lost_percent) = (each(150, 390, 1000, 2400, 10_000), each(0, 100))
  var studio = generators(seed)
  _ = studio.add_camera(with_backup)
  studio.run(23ms + frames(:fps_25, 60))
  studio.send_stray_before_pulse(lead_ns, :backup)
  studio.backup_noise.lost_percent = lost_percent
  studio.run(frames(:fps_25, 1))
  studio.backup_noise.lost_percent = 0
  expect next(edit studio, 100)[60..].all(reading => is_ready_at(reading, 1_000_000))
}

type PhaseMs = Int where 0 <= it < 40
type CrystalStep = Int where -60_000 <= it <= 50_000

test "a jump of the camera's own crystal isn't taken for a main that has died" (
  step_ppb: CrystalStep,
  phase_ms: PhaseMs,
  seed: u16,
) {
  var studio = generators(seed, each(-19_000_000, 19_000_000)), twin = copy studio
  _ = studio.add_camera(with_backup)
  _ = twin.add_camera(one_input)
  studio.run(5s + 1ms * phase_ms)
  twin.run(5s + 1ms * phase_ms)
  studio.set_crystal(0, 40_000 + step_ppb)
  twin.set_crystal(0, 40_000 + step_ppb)
  expect behavior(next(edit studio, 60)) == next(edit twin, 60)
}

test "a stray in place of a pulse doesn't restart the count, even if it throws the loop off the beat" {
  (input, lead_ns) = (each(Input.main, :backup), each(150, 1000, 2000))
  var studio = generators(each(0..5), each(1_000_000, -7_000_000))
  _ = studio.add_camera(CameraSetup {
    ..with_backup,
    settings: Settings { ..with_backup.settings, tolerance_ns: 100 },
  })

  before = each(50, 80, 130)
  studio.run(23ms + frames(:fps_25, before))
  studio.send_stray_before_pulse(lead_ns, input)
  studio.set_noise(0, input, dead())
  studio.run(frames(:fps_25, 1))
  studio.set_noise(0, input, none)
  expect next(edit studio, 150 - before)[135 - before..].all(reading => reading.backup == :ready)
}

type SmallMove = Int where 501 <= it <= 3500

test "a move while it's being measured restarts the count" (by_ns: SmallMove, seed: u16) {
  input = each(Input.main, :backup)
  var studio = generators(seed)
  _ = studio.add_camera(with_backup)
  studio.run(23ms + frames(:fps_25, 100))
  if input is :main { studio.move_reference(by_ns) } else { studio.move_backup(by_ns) }
  seen = next(edit studio, 140)
  expect seen[..100].all(reading => reading.backup == :measuring)
  expect is_ready_at(seen[139], 1_000_000 + if input is :main { -by_ns } else { by_ns })
}

test "a halfway stray holds up a lock if it's on the main, but not if it's on the backup" {
  (input, at, frames_locking) = each((Input.backup, 214ms, 8), (Input.main, 213ms, 16))
  var studio = generators(0), twin = copy studio
  _ = studio.add_camera(with_backup)
  _ = twin.add_camera(one_input)
  studio.run(at)
  twin.run(at)
  studio.send_stray(input)
  twin.send_stray(input)
  seen = next(edit studio, 50)
  expect seen[..frames_locking].all(reading => reading.status == :locking)
  expect seen[frames_locking..].all(reading => reading.status == :locked)
  expect behavior(seen) == next(edit twin, 50)
}
