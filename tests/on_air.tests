// A camera is cut to, and from then on can only be corrected gently.

import genlock { Format, Settings }
import ../simulator { CameraSetup, Noise, Studio }
import ./helpers { Start, called_late, frames_to_lock, is_honest, is_in_step, locked_in, readings }

test "a camera that's cut to while it's being pulled isn't safe as it swings out of tolerance" {
  var (studio, until_cut) = each(
    (called_late(:fps_25, 15_248, -60_000, Noise {}, 0), 290ms),
    (called_late(:fps_30, 2764, 10_000, Noise { lost_percent: 30 }, 30_829), 220ms),
    (called_late(:fps_59_94, 558, -50_000, Noise { jitter_ns: 50 }, 1923), 110ms),
  )

  studio.run(until_cut)
  studio.cut_to(0)
  expect readings(edit studio, 2s).all(is_honest)
  studio.noise.lost_percent = 0
  studio.run(10s)
  expect studio.status(0) == :locked
}

test "a camera that's cut to as soon as it's safe isn't then carried out of a wide tolerance" {
  var studio = Studio.new(:fps_25)
  studio.run(9us)
  _ = studio.add_camera(CameraSetup {
    settings: Settings { tolerance_ns: 10_000 },
    crystal_ppb: 20_000,
  })

  while not studio.status(0).is_safe { studio.run(5ms) }
  studio.cut_to(0)
  expect readings(edit studio, 20s).map(reading => reading.error_ns.abs()).max() is some(worst)
    and worst <= 10_000
  expect studio.status(0) == :locked
}

type Step = Int where 100 <= it <= 10_000
type Tolerance = Int where 100 <= it <= 10_000

test "a safe camera that's cut to stays in step, whatever its tolerance and its step" (
  start: Start,
  tolerance_ns: Tolerance,
  on_air_step_ppb: Step,
  is_run_short: Bool,
) {
  setup = start.setup()
  settings = Settings {
    ..setup.settings,
    tolerance_ns,
    on_air_step_ppb,
    lock_frames: if is_run_short { 1 } else { 5 },
  }

  var studio = Studio.new(start.reference)
  studio.run(1us * Int(start.phase_us))
  _ = studio.add_camera(CameraSetup { ..setup, settings })
  while not studio.status(0).is_safe { studio.run(5ms) }
  studio.cut_to(0)
  studio.watch(10s, reading => { expect reading.error_ns.abs() <= tolerance_ns })
}

test "when the reference jumps, the live camera glides after it, and the others step" {
  var studio = locked_in(:fps_50)
  spare = studio.add_camera()
  studio.run(1s)
  studio.cut_to(0)
  studio.switch_reference(:fps_50, after: 20ms + 300us)
  studio.run(400ms)
  expect studio.status(0) == :locking and studio.status(spare) == :locked

  // At 10 ppm, 300 us takes 30 s.
  live = readings(edit studio, 32s).filter(reading => reading.is_on_air)
  expect live.all(reading => (reading.trim + 37_000).abs() <= 11_000 and reading.error_ns < 100)
  expect frames_to_lock(live) > 1400
}

test "coarse timestamps that repeat don't make a camera safe while it's gliding into step" {
  var studio = Studio.new(:fps_25)
  _ = studio.add_camera(CameraSetup {
    settings: Settings { on_air_pull_ppb: 100 },
    resolution_ns: 100,
  })

  studio.run(3s)
  studio.cut_to(0)
  studio.switch_reference(:fps_25, after: 40ms + 3us)
  studio.run(400ms)
  expect readings(edit studio, 40s).all(is_honest)
  expect studio.status(0) == :locked
}

type Event = wait(u8) | cut(Bool) | stray | switch(Format, u16) | noise(Noise)

test "whatever happens, a live camera's trim moves gently, and all lock once it's calm" (
  starts: (Start, Start),
  events: List<Event>,
) {
  var studio = Studio.new(starts.0.reference), trims = [0, 0]
  _ = studio.add_camera(starts.0.setup())
  _ = studio.add_camera(starts.1.setup())
  for event in events {
    match event {
      :wait(ms) => studio.watch(1ms * Int(ms), reading => {
        if reading.is_on_air { expect (reading.trim - trims[reading.camera]).abs() <= 1000 }
        if reading.status.is_safe { expect reading.extra_lines == 0 }
        trims[reading.camera] = reading.trim
      })
      :cut(is_second) => studio.cut_to(Int(is_second))
      :stray => studio.send_stray()
      :switch(format, us) => studio.switch_reference(format, 1us * Int(us))
      :noise(noise) => studio.noise = noise
    }
  }

  studio.noise = Noise {}
  studio.cut_to(studio.add_camera())
  studio.run(2s)
  expect readings(edit studio, 1s).all(reading => reading.is_on_air or is_in_step(reading))
}
