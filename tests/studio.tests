// These tests close the loop, and judge the driver by the simulator's true time. The simulator
// panics if a camera's lines or format change on air, so every test here checks that too.

import genlock { Format, Limits, Settings, ToleranceNs }
import ../simulator { CameraSetup, CrystalError, Noise, Percent, Reading, Studio }
import ./helpers {
  Jitter, Start, clean, first_lock, frames, is_honest, is_in_step, one_input, readings, switched_on,
}

// One camera that has been on for 3 s, with 50 ns of jitter and a crystal that's 37 ppm fast.
fn locked_in(format: Format) -> Studio {
  setup = CameraSetup { crystal_ppb: 37_000 }
  var studio = switched_on(format, 0, Noise { jitter_ns: 50 }, setup, phase: 0s)
  studio.run(3s)
  expect studio.status(0) == :locked
  studio
}

// Checks that the first safe reading ends a run of frames that truly were within tolerance, and
// that the camera stays locked. Returns how many frames came before it.
fn frames_to_lock(seen: [Reading]) -> Int {
  first = first_lock(seen)
  expect seen[first - 5..first].all(reading => reading.error_ns.abs() <= 500)
  expect seen[first..].all(is_in_step)
  first
}

test "from any start, a camera locks within 12 frames of the fourth pulse" (
  start: Start,
  seed: u16,
) {
  var studio = start.studio(Noise { jitter_ns: 50 }, seed)
  studio.run(frames(start.reference, 4) + 1us * (start.cable_delay_ns / 1000 + 1))
  expect not studio.status(0).is_safe
  seen = readings(edit studio, 2s)
  expect seen.find_where(reading => reading.status.is_safe) is some(first) and first <= 12
  expect seen.all(is_honest)
  expect seen[12..].all(
    reading => is_in_step(reading) and reading.detected_format == start.reference
  )
}

test "lock follows a run of frames that truly were within tolerance" (start: Start) {
  var studio = start.studio(Noise { jitter_ns: 50 })
  _ = frames_to_lock(readings(edit studio, 2s))
}

test "a frame that jitter only makes look on time doesn't count toward the lock" {
  (seed, phase_us, crystal_ppb) = each((2473, 3108, 41_000), (5919, 39_666, 12_000))
  var studio = Studio.new(:fps_50, seed)
  studio.noise.jitter_ns = 50
  studio.run(1us * phase_us)
  _ = studio.add_camera(CameraSetup { crystal_ppb })
  _ = frames_to_lock(readings(edit studio, 2s))
}

test "cameras on cables from nothing to 200 km begin their frames within 10 ns of each other" {
  var studio = Studio.new(each(Format.all))
  for (cable_delay_ns, crystal_ppb) in [(0, 0), (1500, -60_000), (1_000_000, 60_000)] {
    studio.run(7ms)
    _ = studio.add_camera(CameraSetup { settings: Settings { cable_delay_ns }, crystal_ppb })
  }

  studio.run(3s)
  expect readings(edit studio, 1s).all(seen => seen.status == :locked and seen.error_ns.abs() <= 5)
}

test "a perfect crystal at a fractional rate needs no trim, and doesn't drift in ten minutes" {
  var studio = Studio.new(each(Format.fps_23_98, :fps_29_97, :fps_59_94))
  studio.run(11ms)
  _ = studio.add_camera()
  studio.run(5s)
  studio.watch(10m, seen => {
    expect seen.status == :locked and seen.extra_lines == 0
    expect seen.error_ns.abs() <= 2 and seen.trim.abs() <= 20
  })
}

test "a camera that can only add a few lines still gets there" {
  limits = Limits { lines: 525, max_lines_added: 8, max_lines_dropped: 4 }
  var studio = Studio.new(:fps_29_97)
  studio.run(1ms * each(1, 11, 12, 17, 32))
  _ = studio.add_camera(CameraSetup { settings: Settings { limits }, format: :fps_29_97 })

  // The furthest that it has to go is 525 / (8 + 4) frames of steps.
  expect frames_to_lock(readings(edit studio, 4s)) <= 44 + 15
}

test "a crystal that the trim can't make up for is reported, and never called safe" {
  var studio = Studio.new(:fps_50)
  _ = studio.add_camera(CameraSetup { crystal_ppb: each(-300_000, 101_000) })
  studio.run(200ms)
  expect readings(edit studio, 30s).all(reading => reading.status == :out_of_range)
}

test "it coasts through 25 lost pulses, and stays in step" {
  format = each(Format.all)
  var studio = locked_in(format)
  studio.noise.lost_percent = 100
  seen = readings(edit studio, frames(format, 25))
  expect seen.all(is_in_step) and studio.status(0) == :coasting
  studio.noise.lost_percent = 0
  expect readings(edit studio, 1s).all(is_in_step) and studio.status(0) == :locked
}

test "with a steady crystal it coasts through 25 lost pulses, even after losing others" (
  seed: u16,
) {
  format = each(Format.fps_23_98, :fps_24, :fps_25)
  var studio = switched_on(format, seed, clean(), one_input, phase: 0s)
  studio.run(frames(format, 281) / 2)
  for (lost_percent, count) in [(each(0, 40), 100), (0, 1), (100, 25), (0, 1), (100, 25), (0, 5)] {
    studio.noise.lost_percent = lost_percent
    expect readings(edit studio, frames(format, count)).all(is_in_step)
  }
}

test "after a long outage it isn't safe, but has held its rate, and locks again" {
  var studio = locked_in(:fps_50)
  studio.noise.lost_percent = 100
  studio.run(1s)
  expect readings(edit studio, 60s).all(reading => {
    reading.status == :no_reference and reading.error_ns.abs() < 5000 and reading.extra_lines == 0
  })

  studio.noise.lost_percent = 0
  expect frames_to_lock(readings(edit studio, 1s)) <= 16
}

type OutageStart = Int where 100 <= it <= 1500

test "an outage at any moment never leaves a camera safe and out of step" (
  start: Start,
  outage_ms: OutageStart,
  seed: u16,
) {
  var studio = Studio.new(start.reference, seed)
  studio.noise.jitter_ns = 100
  _ = studio.add_camera(start.setup())
  studio.run(1ms * outage_ms)
  studio.noise.lost_percent = 100
  expect readings(edit studio, 2s).all(is_honest)
}

test "a second outage soon after a long one doesn't leave a camera safe and out of step" {
  (jitter_ns, outage, seed) = each((50, 30s, 1), (100, 60s, 0))
  var studio = switched_on(:fps_25, seed, Noise { jitter_ns }, phase: 0s)
  studio.run(10s)
  studio.noise.lost_percent = 100
  studio.run(outage)
  studio.noise.lost_percent = 0
  studio.run(600ms)
  expect studio.status(0) == :locked
  studio.noise.lost_percent = 100
  expect readings(edit studio, 2s).all(is_honest)
}

// For a while, this share of the pulses is lost.
data Spell { lost_percent: Percent, ms: Int where 1 <= it <= 2000, is_cut_to: Bool }

type Spells = List<Spell> where it.size <= 8

test "however pulses are lost, and whenever it's cut to, a safe camera is in step" (
  start: Start,
  spells: Spells,
  jitter_ns: Jitter,
  seed: u16,
) {
  var studio = start.studio(Noise { jitter_ns }, seed)
  for spell in spells {
    studio.noise.lost_percent = spell.lost_percent
    if spell.is_cut_to { studio.cut_to(0) }
    studio.watch(1ms * spell.ms, reading => { expect is_honest(reading) })
  }
}

// A camera is switched on this far into the reference's frame, and its driver is called 1 ms late.
fn called_late(
  format: Format,
  phase_us: Int,
  crystal_ppb: CrystalError,
  noise: Noise,
  seed: Int,
) -> Studio {
  setup = CameraSetup { crystal_ppb, format, latency: 1ms }
  switched_on(format, seed, noise, setup, 1us * phase_us)
}

test "a camera that's cut to while it's being pulled isn't safe as it swings out of tolerance" {
  var (studio, until_cut) = each(
    (called_late(:fps_25, 15_248, -60_000, Noise {}, 0), 290ms),
    (called_late(:fps_30, 2764, 10_000, Noise { lost_percent: 30 }, 30_829), 220ms),
    (called_late(:fps_59_94, 558, -50_000, Noise { jitter_ns: 50 }, 1923), 110ms),
  )

  studio.run(until_cut)
  studio.cut_to(0)
  expect readings(edit studio, 2s).all(is_honest)
  studio.noise.lost_percent = 0
  studio.run(10s)
  expect studio.status(0) == :locked
}

test "a camera that's cut to as soon as it's safe isn't then carried out of a wide tolerance" {
  var studio = Studio.new(:fps_25)
  studio.run(9us)
  _ = studio.add_camera(CameraSetup {
    settings: Settings { tolerance_ns: 10_000 },
    crystal_ppb: 20_000,
  })

  while not studio.status(0).is_safe { studio.run(5ms) }
  studio.cut_to(0)
  expect readings(edit studio, 20s).map(reading => reading.error_ns.abs()).max() is some(worst)
    and worst <= 10_000
  expect studio.status(0) == :locked
}

type Step = Int where 100 <= it <= 10_000
type Tolerance = Int where 100 <= it <= 10_000

test "a safe camera that's cut to stays in step, whatever its tolerance and its step" (
  start: Start,
  tolerance_ns: Tolerance,
  on_air_step_ppb: Step,
  is_run_short: Bool,
) {
  setup = start.setup()
  settings = Settings {
    ..setup.settings,
    tolerance_ns,
    on_air_step_ppb,
    lock_frames: if is_run_short { 1 } else { 5 },
  }

  var studio = Studio.new(start.reference)
  studio.run(1us * Int(start.phase_us))
  _ = studio.add_camera(CameraSetup { ..setup, settings })
  while not studio.status(0).is_safe { studio.run(5ms) }
  studio.cut_to(0)
  studio.watch(10s, reading => { expect reading.error_ns.abs() <= tolerance_ns })
}

test "a rate that was learned from few pulses, with late calls, isn't coasted on for too long" {
  noise = Noise { jitter_ns: 100, lost_percent: 30 }
  var studio = called_late(:fps_50, 30_093, 50_000, noise, 52_787)
  studio.run(540ms)
  expect studio.status(0).is_safe
  studio.noise.lost_percent = 100
  expect readings(edit studio, 2s).all(is_honest)
}

test "late calls and a wide trim don't keep a camera from locking to a tight tolerance" {
  settings = Settings { tolerance_ns: 100, limits: Limits { max_trim_ppb: 500_000 } }
  var studio = Studio.new(:fps_25)
  studio.run(1us * each(0..36))
  _ = studio.add_camera(CameraSetup { settings, crystal_ppb: each(-80_000, 80_000), latency: 1ms })
  studio.run(frames(:fps_25, 4 + 12))
  expect readings(edit studio, 2s)
    .all(seen => seen.status == :locked and seen.error_ns.abs() <= 100)
}

test "the doubt from a hard pull doesn't linger, so a camera can soon coast in full" {
  settings = Settings { limits: Limits { max_trim_ppb: 500_000 } }
  var studio = Studio.new(:fps_25)
  studio.run(1us * each(0..36))
  _ = studio.add_camera(CameraSetup { settings, crystal_ppb: 80_000, latency: 1ms })
  studio.run(2400ms)
  studio.noise.lost_percent = 100
  expect readings(edit studio, frames(:fps_25, 25)).all(is_in_step)
}

test "a stray pulse anywhere in a frame changes neither the format nor the lock" {
  format = each(Format.all)
  var studio = locked_in(format)

  // The strays step through the frame, and land halfway through it, among other places.
  studio.run(frames(format, 200) - 3s)
  for stray in 0..20 {
    studio.send_stray()
    seen = readings(edit studio, frames(format, 101) / 20)
    expect seen.all(reading => reading.status.is_safe and reading.detected_format == format)

    // The first comes up to 1 us before a real pulse, so it may count as a lost one.
    expect seen.count(reading => reading.status != :locked) <= if stray == 0 { 1 } else { 0 }
  }
}

test "a stray at the very start of a frame that's being stepped doesn't hold up the lock" {
  var studio = Studio.new(:fps_24)
  _ = studio.add_camera(CameraSetup { format: :fps_30, latency: 0us })

  // The cut cancels the first step, so the second is in the frame that begins just now.
  studio.run(175ms)
  studio.cut_to(0)
  studio.send_stray()
  studio.cut_to(studio.add_camera())
  expect frames_to_lock(readings(edit studio, 8s).filter(reading => reading.camera == 0)) <= 12
}

// When each frame of a camera's first half second begins, counted from when it was switched on.
fn Start.frame_starts(self) -> List<Duration> {
  var studio = @studio(), starts = List<Duration>()
  period_ns = 1_000_000_000 * @reference.seconds / @reference.frames
  for ms in 0..500 {
    for reading in readings(edit studio, 1ms) {
      beat = (1000 * (1000 * ms + Int(@phase_us)) - reading.error_ns + period_ns / 2) / period_ns
      start_ns = 1_000_000_000 * beat * @reference.seconds / @reference.frames + reading.error_ns
      starts.push(1us * ((start_ns + 500) / 1000 - Int(@phase_us)))
    }
  }

  starts
}

// How long it is until the reference's next pulse, this long after the camera was switched on.
fn Start.ns_to_pulse(self, at: Duration) -> Int {
  now_ns = 1000 * (at.micros() + Int(@phase_us))
  (-now_ns * @reference.frames).floor_mod(1_000_000_000 * @reference.seconds) / @reference.frames
}

test "a lone stray that poses as any frame's own pulse neither fakes a run nor holds up the lock for long" (
  start: Start,
) {
  for at in start.frame_starts() {
    var studio = start.studio()
    var seen = readings(edit studio, at)
    stray = seen.size
    studio.send_stray()
    seen += readings(edit studio, 2s)

    detected =
      seen.find_where(reading => reading.detected_format is not none) else panic("no format")

    if stray > detected {
      // One that's just before a real pulse may count as a lost one, which restarts the run of 5.
      is_just_before = 0 < start.ns_to_pulse(at) <= 20_220
      expect frames_to_lock(seen) <= max(detected + 12, if is_just_before { stray + 6 } else { 0 })
    } else {
      // It may be among the four pulses that give the format, and spoil the loop's first rate,
      // which takes its memory of 32 pulses to wear off.
      expect seen.all(is_honest)
      expect seen[detected + 32..].all(is_in_step)
    }
  }
}

test "a bad cable costs neither the format nor the lock" {
  format = each(Format.all)
  var studio = locked_in(format)
  studio.noise = Noise { jitter_ns: 100, lost_percent: 30, stray_percent: 10 }
  studio.watch(20s, reading => {
    expect is_in_step(reading) and reading.detected_format == format
  })
}

test "on air, it follows a crystal that warms up by 0.5 ppm a second" {
  var studio = locked_in(each(Format.fps_23_98, :fps_60))
  studio.cut_to(0)
  for tenth in 0..300 {
    studio.set_crystal(0, 37_000 - 50 * tenth)
    expect readings(edit studio, 100ms).all(is_in_step)
  }
}

test "a crystal that's warming up isn't coasted on until the camera is out of step" {
  var studio = locked_in(each(Format.fps_23_98, :fps_60))
  studio.cut_to(0)
  ppb_a_tenth = each(-50, 10, 20, 30, 50)
  for tenth in 0..120 {
    if tenth == 100 { studio.noise.lost_percent = 100 }
    studio.set_crystal(0, 37_000 + ppb_a_tenth * tenth)

    // It still gets through a few lost pulses.
    studio.watch(100ms, reading => {
      expect is_in_step(reading) or (tenth > 100 and not reading.status.is_safe)
    })
  }
}

test "a crystal that warms from the start isn't coasted on for too long, however soon the outage" {
  (coast_frames, ppb_a_tenth) = each((25, 50), (1000, 5))
  outage_tenth = each(12, 14, 16, 40)
  var studio = Studio.new(:fps_23_98)
  studio.noise.jitter_ns = 50
  _ = studio.add_camera(CameraSetup { settings: Settings { coast_frames } })
  var worst_ns = 0
  for tenth in 0..150 {
    if tenth == outage_tenth {
      expect studio.status(0) == :locked
      studio.noise.lost_percent = 100
    }

    studio.set_crystal(0, ppb_a_tenth * tenth)
    studio.watch(100ms, reading => {
      if reading.status.is_safe { worst_ns = max(worst_ns, reading.error_ns.abs()) }
    })
  }

  expect worst_ns <= 500
}

test "when the reference jumps, the live camera glides after it, and the others step" {
  var studio = locked_in(:fps_50)
  spare = studio.add_camera()
  studio.run(1s)
  studio.cut_to(0)
  studio.switch_reference(:fps_50, after: 20ms + 300us)
  studio.run(400ms)
  expect studio.status(0) == :locking and studio.status(spare) == :locked

  // At 10 ppm, 300 us takes 30 s.
  live = readings(edit studio, 32s).filter(reading => reading.is_on_air)
  expect live.all(reading => (reading.trim + 37_000).abs() <= 11_000 and reading.error_ns < 100)
  expect frames_to_lock(live) > 1400
}

test "coarse timestamps that repeat don't make a camera safe while it's gliding into step" {
  var studio = Studio.new(:fps_25)
  _ = studio.add_camera(CameraSetup {
    settings: Settings { on_air_pull_ppb: 100 },
    resolution_ns: 100,
  })

  studio.run(3s)
  studio.cut_to(0)
  studio.switch_reference(:fps_25, after: 40ms + 3us)
  studio.run(400ms)
  expect readings(edit studio, 40s).all(is_honest)
  expect studio.status(0) == :locked
}

test "a new format is followed off air, and on air it waits for the cut" {
  (from, to) = each((Format.fps_30, Format.fps_29_97), (:fps_50, :fps_25), (:fps_24, :fps_60))
  var studio = locked_in(from)
  spare = studio.add_camera()
  studio.cut_to(0)
  studio.switch_reference(to, after: each(0ms, 5ms))
  studio.run(2s)
  expect studio.status(0) == :wrong_format and studio.status(spare) == :locked
  studio.cut_to(spare)
  studio.run(frames(to, 13))
  expect studio.status(0) == :locked
}

test "a change to half the rate is followed on a bad cable too" {
  var studio = locked_in(:fps_50)
  studio.noise = Noise { jitter_ns: 50, lost_percent: 30, stray_percent: each(0, 10) }
  studio.switch_reference(:fps_25, after: 20ms)
  studio.run(4s)
  expect readings(edit studio, 1s).all(reading => reading.detected_format == :fps_25)
}

type Event = wait(u8) | cut(Bool) | stray | switch(Format, u16) | noise(Noise)

test "whatever happens, a live camera's trim moves gently, and all lock once it's calm" (
  starts: (Start, Start),
  events: List<Event>,
) {
  var studio = Studio.new(starts.0.reference), trims = [0, 0]
  _ = studio.add_camera(starts.0.setup())
  _ = studio.add_camera(starts.1.setup())
  for event in events {
    match event {
      :wait(ms) => studio.watch(1ms * Int(ms), reading => {
        if reading.is_on_air { expect (reading.trim - trims[reading.camera]).abs() <= 1000 }
        if reading.status.is_safe { expect reading.extra_lines == 0 }
        trims[reading.camera] = reading.trim
      })
      :cut(is_second) => studio.cut_to(Int(is_second))
      :stray => studio.send_stray()
      :switch(format, us) => studio.switch_reference(format, 1us * Int(us))
      :noise(noise) => studio.noise = noise
    }
  }

  studio.noise = Noise {}
  studio.cut_to(studio.add_camera())
  studio.run(2s)
  expect readings(edit studio, 1s).all(reading => reading.is_on_air or is_in_step(reading))
}

test "a very long cable doesn't let a frame count toward the lock while the clock is being pulled" {
  var studio = Studio.new(:fps_24)
  studio.noise.jitter_ns = 50
  settings = Settings { cable_delay_ns: 990_352 }
  _ = studio.add_camera(CameraSetup { settings, crystal_ppb: -79_845, latency: 790us })
  _ = frames_to_lock(readings(edit studio, 2s))
}

test "it locks at the ends of the settings' ranges" {
  widest = Limits { lines: 65_535, max_lines_added: 65_535, max_trim_ppb: 500_000 }
  settings = Settings {
    cable_delay_ns: each(0, 1_000_000),
    tolerance_ns: each(5, 10_000),
    lock_frames: each(1, 50),
    coast_frames: each(0, Int.max_value()),
    limits: widest,
  }

  var studio = Studio.new(each(Format.fps_23_98, :fps_60))
  studio.run(9ms)
  _ = studio.add_camera(CameraSetup { settings, crystal_ppb: each(-390_000, 390_000) })
  studio.run(5s)
  studio.cut_to(0)
  expect readings(edit studio, 1s)
    .all(reading => { reading.status == :locked and reading.error_ns.abs() <= 5 })
}

test "a camera that's switched on at 50, with 40% of its pulses lost, is never safe at 25" {
  var studio = switched_on(:fps_50, 11_747, Noise { ..clean(), lost_percent: 40 })
  expect readings(edit studio, 10s)
    .all(reading => not reading.status.is_safe or reading.detected_format == :fps_50)
}

// Runs until the camera has just found its format.
fn find_format(edit studio: Studio) {
  while studio.status(0) != :locking { studio.run(1ms) }
}

fn send_halfway_stray(edit studio: Studio, format: Format) {
  half_ns = 500_000_000 * format.seconds / format.frames
  studio.move_reference(half_ns)
  studio.send_stray_before_pulse(0)
  studio.move_reference(-half_ns)
}

test "a stray halfway between two pulses holds up a lock at 25, 29.97 or 30, but doesn't end one" (
  seed: u16,
) {
  format = each(Format.fps_25, :fps_29_97, :fps_30)
  var studio = switched_on(format, seed)
  find_format(edit studio)
  send_halfway_stray(edit studio, format)
  seen = readings(edit studio, frames(format, 200))
  expect seen.all(reading => reading.detected_format == format)
  expect 16 <= frames_to_lock(seen) < 25

  send_halfway_stray(edit studio, format)
  expect readings(edit studio, frames(format, 30)).all(reading => reading.status == :locked)
}

test "it doesn't hold up a lock in any other format" (seed: u16) {
  format = each(Format.fps_23_98, :fps_24, :fps_50, :fps_59_94, :fps_60)
  var studio = switched_on(format, seed)
  find_format(edit studio)
  var twin = copy studio
  send_halfway_stray(edit studio, format)
  expect readings(edit studio, 1s) == readings(edit twin, 1s)
}

test "a locked camera follows a move of half a frame, or a doubled rate, as soon as any other" {
  (from, fast) = each((Format.fps_25, Format.fps_50), (:fps_30, :fps_60))
  var studio = locked_in(from)
  to = each(from, fast)
  studio.switch_reference(to, after: frames(from, 1) / 2)
  expect readings(edit studio, 1s)[4 + 12..]
    .all(reading => is_in_step(reading) and reading.detected_format == to)
}

expect ToleranceNs.of(10_000) is not none and ToleranceNs.of(10_001) is none

// A camera with the widest tolerance, which has run for 200 frames with the most jitter for that.
fn with_widest_tolerance(format: Format, seed: Int) -> Studio {
  settings = Settings { ..one_input.settings, tolerance_ns: 10_000 }
  setup = CameraSetup { ..one_input, settings, format }
  var studio = switched_on(format, seed, Noise { jitter_ns: 2000 }, setup)
  studio.run(frames(format, 200))
  studio
}

test "the most jitter that's allowed doesn't make 60 and 59.94 pass for each other" {
  format = each(Format.fps_60, :fps_59_94)
  var studio = with_widest_tolerance(format, 0)
  studio.watch(1h, reading => { expect reading.detected_format == format })
}

test "nor does a lone stray just before a pulse" {
  format = each(Format.fps_60, :fps_59_94)
  var studio = with_widest_tolerance(format, 174)
  studio.send_stray_before_pulse(1000 * each(1..=40))
  studio.watch(1s, reading => { expect reading.detected_format == format })
}

test "a stray in place of a pulse isn't taken for a drift, and so only costs one new run" (
  seed: u16,
) {
  var studio = switched_on(:fps_25, seed)
  find_format(edit studio)
  studio.run(8s)
  studio.send_stray_before_pulse(each(1000, 2000, 2400))
  studio.noise.lost_percent = 100
  var seen = readings(edit studio, 40ms)
  studio.noise.lost_percent = 0
  seen += readings(edit studio, 2s)
  expect seen.count(reading => not is_in_step(reading)) == 5
  expect seen.all(reading => reading.error_ns.abs() <= 350)
}

test "a clock that's 450 ppm off recognizes no format, even if the trim could make up for it" {
  settings = Settings { cable_delay_ns: 450, limits: Limits { max_trim_ppb: 500_000 } }
  setup = CameraSetup { settings, crystal_ppb: -450_000, format: :fps_29_97 }
  var studio = switched_on(:fps_29_97, 0, clean(), setup)
  expect readings(edit studio, 10s)
    .all(reading => reading.status == :no_reference and reading.detected_format is none)
}

test "a crystal that's just within the trim's range is safe by its 16th frame, and stays so" {
  setup = CameraSetup { ..one_input, crystal_ppb: each(99_500, -99_500) }
  for seed in 0..1000 {
    var studio = switched_on(:fps_25, seed, Noise { jitter_ns: 100 }, setup)
    seen = readings(edit studio, 20s)
    expect seen.find_where(reading => reading.status.is_safe) is some(first)
      and first < 16
      and seen[first..].all(is_in_step)
  }
}
