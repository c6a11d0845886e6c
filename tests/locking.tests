// A camera is switched on, and locks.

import genlock { Format, Limits, Settings }
import ../simulator { CameraSetup, Noise, Studio }
import ./helpers {
  Start, frames, frames_to_lock, is_honest, is_in_step, one_input, readings, switched_on,
}

test "from any start, a camera locks within 12 frames of the fourth pulse" (
  start: Start,
  seed: u16,
) {
  var studio = start.studio(Noise { jitter_ns: 50 }, seed)
  studio.run(frames(start.reference, 4) + 1us * (start.cable_delay_ns / 1000 + 1))
  expect not studio.status(0).is_safe
  seen = readings(edit studio, 2s)
  expect seen.find_where(reading => reading.status.is_safe) is some(first) and first <= 12
  expect seen.all(is_honest)
  expect seen[12..].all(
    reading => is_in_step(reading) and reading.detected_format == start.reference
  )
}

test "lock follows a run of frames that truly were within tolerance" (start: Start) {
  var studio = start.studio(Noise { jitter_ns: 50 })
  _ = frames_to_lock(readings(edit studio, 2s))
}

test "a frame that jitter only makes look on time doesn't count toward the lock" {
  (seed, phase_us, crystal_ppb) = each((2473, 3108, 41_000), (5919, 39_666, 12_000))
  var studio = Studio.new(:fps_50, seed)
  studio.noise.jitter_ns = 50
  studio.run(1us * phase_us)
  _ = studio.add_camera(CameraSetup { crystal_ppb })
  _ = frames_to_lock(readings(edit studio, 2s))
}

test "cameras on cables from nothing to 200 km begin their frames within 10 ns of each other" {
  var studio = Studio.new(each(Format.all))
  for (cable_delay_ns, crystal_ppb) in [(0, 0), (1500, -60_000), (1_000_000, 60_000)] {
    studio.run(7ms)
    _ = studio.add_camera(CameraSetup { settings: Settings { cable_delay_ns }, crystal_ppb })
  }

  studio.run(3s)
  expect readings(edit studio, 1s).all(seen => seen.status == :locked and seen.error_ns.abs() <= 5)
}

test "a camera that can only add a few lines still gets there" {
  limits = Limits { lines: 525, max_lines_added: 8, max_lines_dropped: 4 }
  var studio = Studio.new(:fps_29_97)
  studio.run(1ms * each(1, 11, 12, 17, 32))
  _ = studio.add_camera(CameraSetup { settings: Settings { limits }, format: :fps_29_97 })

  // The furthest that it has to go is 525 / (8 + 4) frames of steps.
  expect frames_to_lock(readings(edit studio, 4s)) <= 44 + 15
}

test "a crystal that the trim can't make up for is reported, and never called safe" {
  var studio = Studio.new(:fps_50)
  _ = studio.add_camera(CameraSetup { crystal_ppb: each(-300_000, 101_000) })
  studio.run(200ms)
  expect readings(edit studio, 30s).all(reading => reading.status == :out_of_range)
}

test "late calls and a wide trim don't keep a camera from locking to a tight tolerance" {
  settings = Settings { tolerance_ns: 100, limits: Limits { max_trim_ppb: 500_000 } }
  var studio = Studio.new(:fps_25)
  studio.run(1us * each(0..36))
  _ = studio.add_camera(CameraSetup { settings, crystal_ppb: each(-80_000, 80_000), latency: 1ms })
  studio.run(frames(:fps_25, 4 + 12))
  expect readings(edit studio, 2s)
    .all(seen => seen.status == :locked and seen.error_ns.abs() <= 100)
}

test "a very long cable doesn't let a frame count toward the lock while the clock is being pulled" {
  var studio = Studio.new(:fps_24)
  studio.noise.jitter_ns = 50
  settings = Settings { cable_delay_ns: 990_352 }
  _ = studio.add_camera(CameraSetup { settings, crystal_ppb: -79_845, latency: 790us })
  _ = frames_to_lock(readings(edit studio, 2s))
}

test "it locks at the ends of the settings' ranges" {
  widest = Limits { lines: 65_535, max_lines_added: 65_535, max_trim_ppb: 500_000 }
  settings = Settings {
    cable_delay_ns: each(0, 1_000_000),
    tolerance_ns: each(5, 10_000),
    lock_frames: each(1, 50),
    coast_frames: each(0, Int.max_value()),
    limits: widest,
  }

  var studio = Studio.new(each(Format.fps_23_98, :fps_60))
  studio.run(9ms)
  _ = studio.add_camera(CameraSetup { settings, crystal_ppb: each(-390_000, 390_000) })
  studio.run(5s)
  studio.cut_to(0)
  expect readings(edit studio, 1s)
    .all(reading => { reading.status == :locked and reading.error_ns.abs() <= 5 })
}

test "a crystal that's just within the trim's range is safe by its 16th frame, and stays so" {
  setup = CameraSetup { ..one_input, crystal_ppb: each(99_500, -99_500) }
  for seed in 0..1000 {
    var studio = switched_on(:fps_25, seed, Noise { jitter_ns: 100 }, setup)
    seen = readings(edit studio, 20s)
    expect seen.find_where(reading => reading.status.is_safe) is some(first)
      and first < 16
      and seen[first..].all(is_in_step)
  }
}
