// The reference's format is recognized, kept and followed.

import genlock { Format, Limits, Settings, ToleranceNs }
import ../simulator { CameraSetup, Noise, Studio }
import ./helpers {
  clean, find_format, frames, frames_to_lock, is_in_step, locked_in, one_input, readings,
  switched_on,
}

test "a perfect crystal at a fractional rate needs no trim, and doesn't drift in ten minutes" {
  var studio = Studio.new(each(Format.fps_23_98, :fps_29_97, :fps_59_94))
  studio.run(11ms)
  _ = studio.add_camera()
  studio.run(5s)
  studio.watch(10m, seen => {
    expect seen.status == :locked and seen.extra_lines == 0
    expect seen.error_ns.abs() <= 2 and seen.trim.abs() <= 20
  })
}

test "a new format is followed off air, and on air it waits for the cut" {
  (from, to) = each((Format.fps_30, Format.fps_29_97), (:fps_50, :fps_25), (:fps_24, :fps_60))
  var studio = locked_in(from)
  spare = studio.add_camera()
  studio.cut_to(0)
  studio.switch_reference(to, after: each(0ms, 5ms))
  studio.run(2s)
  expect studio.status(0) == :wrong_format and studio.status(spare) == :locked
  studio.cut_to(spare)
  studio.run(frames(to, 13))
  expect studio.status(0) == :locked
}

test "a change to half the rate is followed on a bad cable too" {
  var studio = locked_in(:fps_50)
  studio.noise = Noise { jitter_ns: 50, lost_percent: 30, stray_percent: each(0, 10) }
  studio.switch_reference(:fps_25, after: 20ms)
  studio.run(4s)
  expect readings(edit studio, 1s).all(reading => reading.detected_format == :fps_25)
}

test "a camera that's switched on at 50, with 40% of its pulses lost, is never safe at 25" {
  var studio = switched_on(:fps_50, 11_747, Noise { ..clean(), lost_percent: 40 })
  expect readings(edit studio, 10s)
    .all(reading => not reading.status.is_safe or reading.detected_format == :fps_50)
}

fn send_halfway_stray(edit studio: Studio, format: Format) {
  half_ns = 500_000_000 * format.seconds / format.frames
  studio.move_reference(half_ns)
  studio.send_stray_before_pulse(0)
  studio.move_reference(-half_ns)
}

test "a stray halfway between two pulses holds up a lock at 25, 29.97 or 30, but doesn't end one" (
  seed: u16,
) {
  format = each(Format.fps_25, :fps_29_97, :fps_30)
  var studio = switched_on(format, seed)
  find_format(edit studio)
  send_halfway_stray(edit studio, format)
  seen = readings(edit studio, frames(format, 200))
  expect seen.all(reading => reading.detected_format == format)
  expect 16 <= frames_to_lock(seen) < 25

  send_halfway_stray(edit studio, format)
  expect readings(edit studio, frames(format, 30)).all(reading => reading.status == :locked)
}

test "it doesn't hold up a lock in any other format" (seed: u16) {
  format = each(Format.fps_23_98, :fps_24, :fps_50, :fps_59_94, :fps_60)
  var studio = switched_on(format, seed)
  find_format(edit studio)
  var twin = copy studio
  send_halfway_stray(edit studio, format)
  expect readings(edit studio, 1s) == readings(edit twin, 1s)
}

test "a locked camera follows a move of half a frame, or a doubled rate, as soon as any other" {
  (from, fast) = each((Format.fps_25, Format.fps_50), (:fps_30, :fps_60))
  var studio = locked_in(from)
  to = each(from, fast)
  studio.switch_reference(to, after: frames(from, 1) / 2)
  expect readings(edit studio, 1s)[4 + 12..]
    .all(reading => is_in_step(reading) and reading.detected_format == to)
}

expect ToleranceNs.of(10_000) is not none and ToleranceNs.of(10_001) is none

// A camera with the widest tolerance, which has run for 200 frames with the most jitter for that.
fn with_widest_tolerance(format: Format, seed: Int) -> Studio {
  settings = Settings { ..one_input.settings, tolerance_ns: 10_000 }
  setup = CameraSetup { ..one_input, settings, format }
  var studio = switched_on(format, seed, Noise { jitter_ns: 2000 }, setup)
  studio.run(frames(format, 200))
  studio
}

test "the most jitter that's allowed doesn't make 60 and 59.94 pass for each other" {
  format = each(Format.fps_60, :fps_59_94)
  var studio = with_widest_tolerance(format, 0)
  studio.watch(1h, reading => { expect reading.detected_format == format })
}

test "nor does a lone stray just before a pulse" {
  format = each(Format.fps_60, :fps_59_94)
  var studio = with_widest_tolerance(format, 174)
  studio.send_stray_before_pulse(1000 * each(1..=40))
  studio.watch(1s, reading => { expect reading.detected_format == format })
}

test "a clock that's 450 ppm off recognizes no format, even if the trim could make up for it" {
  settings = Settings { cable_delay_ns: 450, limits: Limits { max_trim_ppb: 500_000 } }
  setup = CameraSetup { settings, crystal_ppb: -450_000, format: :fps_29_97 }
  var studio = switched_on(:fps_29_97, 0, clean(), setup)
  expect readings(edit studio, 10s)
    .all(reading => reading.status == :no_reference and reading.detected_format is none)
}
