// A cable with no terminator rings, so each pulse is followed by echoes.

import genlock { Format, Settings }
import ../simulator { CameraSetup, EchoDelay, Noise, Reading, Studio }
import ./helpers { frames, is_in_step, readings }

// A camera at 25, on a 450 ns cable, that's switched on this long after a pulse.
fn switched_on(echoes_ns: [EchoDelay], seed: Int, phase: Duration = 7ms) -> Studio {
  var studio = Studio.new(:fps_25, seed)
  studio.noise = Noise { jitter_ns: 20, echoes_ns }
  studio.run(phase)
  _ = studio.add_camera(CameraSetup {
    settings: Settings { cable_delay_ns: 450 },
    crystal_ppb: 40_000,
  })

  studio
}

// It has been locked for 200 frames, and its next pulse is due in 20 ms.
fn long_locked(echoes_ns: [EchoDelay], seed: Int) -> Studio {
  var studio = switched_on([], seed)
  studio.run(13ms + frames(:fps_25, 20))
  studio.noise.echoes_ns = echoes_ns
  expect readings(edit studio, frames(:fps_25, 200)).all(is_locked)
  studio
}

fn is_locked(reading: Reading) -> Bool { reading.status == :locked and is_in_step(reading) }

fn has_settled(edit studio: Studio) -> Bool {
  studio.run(4s)
  readings(edit studio, 4s).all(reading => is_locked(reading) and reading.error_ns.abs() <= 50)
}

type PhaseUs = Int where 1 <= it < 40_000

test "with echoes from power on, it locks within 12 frames of the fourth real pulse" (
  phase_us: PhaseUs,
  seed: u16,
) {
  echoes_ns = each<List<EchoDelay>>([900], [300, 600, 900], [19_000])
  var studio = switched_on(echoes_ns, seed, 1us * phase_us)
  studio.run(frames(:fps_25, 4 + 12) - 1us * phase_us + 1ms)
  expect studio.status(0) == :locked
  expect has_settled(edit studio)
}

test "an echo that comes and goes leaves every frame locked" (seed: u16) {
  var studio = long_locked([], seed)
  studio.noise.echoes_ns = [900]
  expect readings(edit studio, frames(:fps_25, 50)).all(is_locked)
  studio.noise.echoes_ns = []
  expect readings(edit studio, frames(:fps_25, 50)).all(is_locked)
}

test "a change of format, on a beat, is followed through an echo" (seed: u16) {
  format = each(Format.fps_30, :fps_50)
  var studio = long_locked([900], seed)
  studio.switch_reference(format, after: 20ms)
  seen = readings(edit studio, 20ms + frames(format, 20))
  expect seen.count(reading => reading.status.is_safe and reading.detected_format == :fps_25) <= 4
  expect seen.last() is some(last) and is_locked(last) and last.detected_format == format
}

test "a reference that moves is followed, though its echo lands on the old beat" (seed: u16) {
  var studio = long_locked([900], seed)
  studio.move_reference(-900)
  seen = readings(edit studio, frames(:fps_25, 20))
  expect seen.count(reading => reading.status.is_safe and not is_in_step(reading)) <= 4
  expect seen.last() is some(last) and is_locked(last)
  expect has_settled(edit studio)
}

test "a live camera glides after that move" (seed: u16) {
  var studio = long_locked([900], seed)
  studio.cut_to(0)
  var seen = readings(edit studio, frames(:fps_25, 1))
  studio.move_reference(-900)
  seen += readings(edit studio, frames(:fps_25, 50))
  for i in 1..seen.size {
    expect seen[i].extra_lines == 0 and (seen[i].trim - seen[i - 1].trim).abs() <= 1000
  }

  expect seen.last() is some(last) and is_locked(last)
}

test "a stray just before a real pulse costs neither the lock nor the format" (seed: u16) {
  var studio = long_locked(each<List<EchoDelay>>([], [900]), seed)
  studio.send_stray_before_pulse(each(390, 1000, 10_000))
  expect readings(edit studio, 4s)
    .all(reading => is_in_step(reading) and reading.detected_format == :fps_25)
}
