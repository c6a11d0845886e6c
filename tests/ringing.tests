// A cable with no terminator rings, so each pulse is followed by echoes.

import genlock { Format, Limits, Settings }
import ../simulator { CameraSetup, EchoDelay, Noise, Studio }
import ./helpers {
  Jitter, Start, clean, frames, is_honest, is_in_step, is_locked, readings, switched_on,
}

// The usual camera at 25 has been locked for 200 frames, and its next pulse is due in 20 ms.
fn long_locked(echoes_ns: [EchoDelay], seed: Int) -> Studio {
  var studio = switched_on(:fps_25, seed)
  studio.run(13ms + frames(:fps_25, 20))
  studio.noise.echoes_ns = echoes_ns
  expect readings(edit studio, frames(:fps_25, 200)).all(is_locked)
  studio
}

// Whether it has found the real pulse after 4 s more, and then stays there.
fn ends_on_the_real_pulse(edit studio: Studio) -> Bool {
  studio.run(4s)
  readings(edit studio, 4s).all(reading => is_locked(reading) and reading.error_ns.abs() <= 50)
}

type PhaseUs = Int where 1 <= it < 40_000

test "with echoes from power on, it locks within 12 frames of the fourth real pulse" (
  phase_us: PhaseUs,
  seed: u16,
) {
  echoes_ns = each<List<EchoDelay>>([900], [300, 600, 900], [19_000])
  var studio = switched_on(:fps_25, seed, Noise { ..clean(), echoes_ns }, phase: 1us * phase_us)
  studio.run(frames(:fps_25, 4 + 12) - 1us * phase_us + 1ms)
  expect studio.status(0) == :locked
  expect ends_on_the_real_pulse(edit studio)
}

test "an echo that comes and goes leaves every frame locked" (seed: u16) {
  var studio = long_locked([], seed)
  studio.noise.echoes_ns = [900]
  expect readings(edit studio, frames(:fps_25, 50)).all(is_locked)
  studio.noise.echoes_ns = []
  expect readings(edit studio, frames(:fps_25, 50)).all(is_locked)
}

test "a change of format, on a beat, is followed through an echo" (seed: u16) {
  format = each(Format.fps_30, :fps_50)
  var studio = long_locked([900], seed)
  studio.switch_reference(format, after: 20ms)
  seen = readings(edit studio, 20ms + frames(format, 20))
  expect seen.count(reading => reading.status.is_safe and reading.detected_format == :fps_25) <= 4
  expect seen.last() is some(last) and is_locked(last) and last.detected_format == format
}

test "a reference that moves is followed, though its echo lands on the old beat" (seed: u16) {
  var studio = long_locked([900], seed)
  studio.move_reference(-900)
  seen = readings(edit studio, frames(:fps_25, 20))
  expect seen.count(reading => not is_honest(reading)) <= 4
  expect seen.last() is some(last) and is_locked(last)
  expect ends_on_the_real_pulse(edit studio)
}

test "a live camera glides after that move" (seed: u16) {
  var studio = long_locked([900], seed)
  studio.cut_to(0)
  var seen = readings(edit studio, frames(:fps_25, 1))
  studio.move_reference(-900)
  seen += readings(edit studio, frames(:fps_25, 50))
  for i in 1..seen.size {
    expect seen[i].extra_lines == 0 and (seen[i].trim - seen[i - 1].trim).abs() <= 1000
  }

  expect seen.last() is some(last) and is_locked(last)
}

test "a stray just before a real pulse costs neither the lock nor the format" (seed: u16) {
  var studio = long_locked(each<List<EchoDelay>>([], [900]), seed)
  studio.send_stray_before_pulse(each(390, 1000, 10_000))
  expect readings(edit studio, 4s)
    .all(reading => is_in_step(reading) and reading.detected_format == :fps_25)
}

// The tests below draw any ringing that README.md allows, for any camera.
type Delay = Int where 100 <= it <= 20_000

// Half of these are squeezed into the first 2 us, where they can pass for the real pulse.
data Ringing { delays: List<Delay> where it.size <= 3, is_tight: Bool }

fn Ringing.echoes_ns(self) -> List<EchoDelay> {
  @delays.map(delay => EchoDelay(if @is_tight { 100 + (delay - 100) / 10 } else { delay }))
}

// It has been on for 200 frames, and its next pulse is due in half a frame.
fn locked_from(start: Start, noise: Noise, seed: Int) -> Studio {
  var studio = start.studio(noise, seed)
  studio.run(frames(start.reference, 401) / 2 - 1us * Int(start.phase_us))
  expect studio.status(0) == :locked
  studio
}

test "however a cable rings, its camera locks within 12 frames, and to the real pulse" (
  start: Start,
  ringing: Ringing,
  seed: u16,
) {
  var studio = start.studio(Noise { jitter_ns: 50, echoes_ns: ringing.echoes_ns() }, seed)
  studio.run(frames(start.reference, 4) + 1us * (start.cable_delay_ns / 1000 + 1))
  seen = readings(edit studio, 2s)
  expect seen.all(is_honest)
  expect seen[12..].all(
    reading => is_locked(reading) and reading.detected_format == start.reference
  )
  expect ends_on_the_real_pulse(edit studio)
}

// For a few frames, the cable rings like this, and loses this share of its pulses.
data Spell { ringing: Ringing, lost_percent: Int where 0 <= it <= 30, frames: Frames }

type Frames = Int where 1 <= it <= 40
type Spells = List<Spell> where it.size <= 12

test "as echoes start and stop, a settled camera does exactly what it would on a clean cable" (
  start: Start,
  spells: Spells,
  seed: u16,
) {
  var twin = locked_from(start, Noise { jitter_ns: 50 }, seed), rung = copy twin
  for spell in spells {
    twin.noise.lost_percent = spell.lost_percent
    rung.noise = Noise { ..twin.noise, echoes_ns: spell.ringing.echoes_ns() }
    duration = frames(start.reference, spell.frames)
    expect readings(edit rung, duration) == readings(edit twin, duration)
  }
}

test "echoes that change in every frame never cost a lock, even a new one" (
  start: Start,
  ringing: [Ringing; 60],
  jitter_ns: Jitter,
  seed: u16,
) {
  var twin = start.studio(Noise { jitter_ns }, seed)
  while not twin.status(0).is_safe { twin.run(5ms) }
  var rung = copy twin
  for now in ringing {
    rung.noise.echoes_ns = now.echoes_ns()
    rung.run(frames(start.reference, 1))
    twin.run(frames(start.reference, 1))
    expect rung.status(0).is_safe or not twin.status(0).is_safe
  }
}

test "however a cable rings, any change of format is followed just as on a clean one" (
  start: Start,
  ringing: Ringing,
  format: Format,
  seed: u16,
) {
  var twin = locked_from(start, Noise { jitter_ns: 20 }, seed), rung = copy twin
  rung.noise.echoes_ns = ringing.echoes_ns()
  after = frames(start.reference, 1) / each(2, 3)
  twin.switch_reference(format, after)
  rung.switch_reference(format, after)
  seen = readings(edit rung, 2s)
  expect seen.map(reading => reading.detected_format)
    == readings(edit twin, 2s).map(reading => reading.detected_format)
  expect seen.last() is some(last) and is_locked(last) and last.detected_format == format
}

test "a reference that moves so that any echo lands on the old beat is followed" (
  start: Start,
  ringing: Ringing,
  seed: u16,
) {
  echoes_ns = ringing.echoes_ns()
  for echo_ns in echoes_ns {
    var studio = locked_from(start, Noise { jitter_ns: 20, echoes_ns }, seed)
    studio.move_reference(-echo_ns)
    seen = readings(edit studio, frames(start.reference, 20))
    expect seen.count(reading => not is_honest(reading)) <= 4
    expect seen.last() is some(last) and is_locked(last)
    expect ends_on_the_real_pulse(edit studio)
  }
}

test "while the loop overshoots after a move, jitter doesn't let an echo bias it" {
  var twin = long_locked([], each(0..20))
  twin.noise.jitter_ns = 100
  twin.move_reference(750)
  var rung = copy twin
  rung.noise.echoes_ns = [100, 200]
  expect readings(edit rung, 3s) == readings(edit twin, 3s)
}

type Lead = Int where 1 <= it <= 25_000

test "a lone stray just before a real pulse never costs a settled camera its lock" (
  start: Start,
  ringing: (Ringing, Ringing),
  lead_ns: Lead,
  jitter_ns: Jitter,
  seed: u16,
) {
  var studio = locked_from(start, Noise { jitter_ns, echoes_ns: ringing.0.echoes_ns() }, seed)

  // The echoes may change at that very moment, so counting them doesn't show up the stray.
  studio.noise.echoes_ns = ringing.1.echoes_ns()
  studio.send_stray_before_pulse(lead_ns / each(1, 10, 50))
  seen = readings(edit studio, 2s)
  expect seen.all(reading => is_in_step(reading) and reading.detected_format == start.reference)
  expect seen.count(reading => reading.status != :locked) <= 1
}

test "the earliest and latest echoes are passed over at the ends of the settings' ranges" {
  (tolerance_ns, jitter_ns) = each((5, 0), (10_000, 2000))
  var studio = Studio.new(each(Format.fps_23_98, :fps_60))
  studio.noise = Noise { jitter_ns, echoes_ns: each<List<EchoDelay>>([100, 101, 102], [20_000]) }
  studio.run(9ms)
  _ = studio.add_camera(CameraSetup {
    settings: Settings {
      cable_delay_ns: each(0, 1_000_000),
      tolerance_ns,
      limits: Limits { max_trim_ppb: 500_000 },
    },
    crystal_ppb: each(-390_000, 390_000),
  })

  studio.run(5s)
  expect readings(edit studio, 1s)
    .all(reading => reading.status == :locked and reading.error_ns.abs() <= max(jitter_ns, 5))
}

type MissedCalls = Int where 1 <= it <= 20

test "an echo isn't taken for its pulse when missed calls have filled the camera's queue" (
  start: Start,
  ringing: Ringing,
  missed: MissedCalls,
) {
  // The driver is called just after each pulse, and so makes room in time for its echoes.
  cable_delay_ns = max(1000 * start.latency_us - 50, 0)
  noise = Noise { echoes_ns: ringing.echoes_ns() }
  var studio = locked_from(Start { ..start, cable_delay_ns }, noise, 0)
  studio.miss_calls(0, missed)
  expect readings(edit studio, 3s).all(reading => reading.error_ns.abs() <= 10)
  expect studio.status(0) == :locked
}

test "an echo that's over 20 us late keeps a camera from finding any format" {
  var studio = switched_on(:fps_25, noise: Noise { ..clean(), echoes_ns: [25_000] })
  expect readings(edit studio, 1m)
    .all(reading => reading.status == :no_reference and reading.detected_format is none)
}
