// Pulses are lost, and a camera coasts for as long as it can be sure of its timing.

import genlock { Format, Limits, Settings }
import ../simulator { CameraSetup, Noise, Percent, Studio }
import ./helpers {
  Jitter, Start, called_late, clean, frames, frames_to_lock, is_honest, is_in_step, locked_in,
  one_input, readings, switched_on,
}

test "it coasts through 25 lost pulses, and stays in step" {
  format = each(Format.all)
  var studio = locked_in(format)
  studio.noise.lost_percent = 100
  seen = readings(edit studio, frames(format, 25))
  expect seen.all(is_in_step) and studio.status(0) == :coasting
  studio.noise.lost_percent = 0
  expect readings(edit studio, 1s).all(is_in_step) and studio.status(0) == :locked
}

test "with a steady crystal it coasts through 25 lost pulses, even after losing others" (
  seed: u16,
) {
  format = each(Format.fps_23_98, :fps_24, :fps_25)
  var studio = switched_on(format, seed, clean(), one_input, phase: 0s)
  studio.run(frames(format, 281) / 2)
  for (lost_percent, count) in [(each(0, 40), 100), (0, 1), (100, 25), (0, 1), (100, 25), (0, 5)] {
    studio.noise.lost_percent = lost_percent
    expect readings(edit studio, frames(format, count)).all(is_in_step)
  }
}

test "after a long outage it isn't safe, but has held its rate, and locks again" {
  var studio = locked_in(:fps_50)
  studio.noise.lost_percent = 100
  studio.run(1s)
  expect readings(edit studio, 60s).all(reading => {
    reading.status == :no_reference and reading.error_ns.abs() < 5000 and reading.extra_lines == 0
  })

  studio.noise.lost_percent = 0
  expect frames_to_lock(readings(edit studio, 1s)) <= 16
}

type OutageStart = Int where 100 <= it <= 1500

test "an outage at any moment never leaves a camera safe and out of step" (
  start: Start,
  outage_ms: OutageStart,
  seed: u16,
) {
  var studio = Studio.new(start.reference, seed)
  studio.noise.jitter_ns = 100
  _ = studio.add_camera(start.setup())
  studio.run(1ms * outage_ms)
  studio.noise.lost_percent = 100
  expect readings(edit studio, 2s).all(is_honest)
}

test "a second outage soon after a long one doesn't leave a camera safe and out of step" {
  (jitter_ns, outage, seed) = each((50, 30s, 1), (100, 60s, 0))
  var studio = switched_on(:fps_25, seed, Noise { jitter_ns }, phase: 0s)
  studio.run(10s)
  studio.noise.lost_percent = 100
  studio.run(outage)
  studio.noise.lost_percent = 0
  studio.run(600ms)
  expect studio.status(0) == :locked
  studio.noise.lost_percent = 100
  expect readings(edit studio, 2s).all(is_honest)
}

// For a while, this share of the pulses is lost.
data Spell { lost_percent: Percent, ms: Int where 1 <= it <= 2000, is_cut_to: Bool }

type Spells = List<Spell> where it.size <= 8

test "however pulses are lost, and whenever it's cut to, a safe camera is in step" (
  start: Start,
  spells: Spells,
  jitter_ns: Jitter,
  seed: u16,
) {
  var studio = start.studio(Noise { jitter_ns }, seed)
  for spell in spells {
    studio.noise.lost_percent = spell.lost_percent
    if spell.is_cut_to { studio.cut_to(0) }
    studio.watch(1ms * spell.ms, reading => { expect is_honest(reading) })
  }
}

test "a rate that was learned from few pulses, with late calls, isn't coasted on for too long" {
  noise = Noise { jitter_ns: 100, lost_percent: 30 }
  var studio = called_late(:fps_50, 30_093, 50_000, noise, 52_787)
  studio.run(540ms)
  expect studio.status(0).is_safe
  studio.noise.lost_percent = 100
  expect readings(edit studio, 2s).all(is_honest)
}

test "the doubt from a hard pull doesn't linger, so a camera can soon coast in full" {
  settings = Settings { limits: Limits { max_trim_ppb: 500_000 } }
  var studio = Studio.new(:fps_25)
  studio.run(1us * each(0..36))
  _ = studio.add_camera(CameraSetup { settings, crystal_ppb: 80_000, latency: 1ms })
  studio.run(2400ms)
  studio.noise.lost_percent = 100
  expect readings(edit studio, frames(:fps_25, 25)).all(is_in_step)
}

test "a bad cable costs neither the format nor the lock" {
  format = each(Format.all)
  var studio = locked_in(format)
  studio.noise = Noise { jitter_ns: 100, lost_percent: 30, stray_percent: 10 }
  studio.watch(20s, reading => {
    expect is_in_step(reading) and reading.detected_format == format
  })
}
