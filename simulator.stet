// A simulated studio: a reference, perhaps a backup, and cameras that each have cables and a
// driver. It knows the true time, so it can say how far out each camera really is. A run is
// repeated exactly by its seed.

pub module

import random
import ./genlock {
  BackupInput, BackupState, CableDelay, Camera, Driver, Format, Settings, Status, Trim,
}
import ./sim/camera as hardware { SimulatedCamera, ns, second }
import ./sim/generator { Generator }

pub type CrystalError = hardware.CrystalError
pub type Resolution = hardware.Resolution
pub type Input = hardware.Input
pub type Percent = Int where 0 <= it <= 100
pub type Latency = Duration where 0s <= it <= 10ms
pub type EchoDelay = Int where 1 <= it <= 1_000_000

// Cameras are numbered from 0, in the order that they were added.
pub type CameraId = Size

pub data CameraSetup {
  settings: Settings = Settings {},
  crystal_ppb: CrystalError = 0,

  // The cable's real delay, if it isn't what the settings say.
  real_delay_ns: CableDelay? = none,

  // How the camera starts: its format, and the value of its timestamp counter.
  format: Format = :fps_25,
  counter: u64 = 0,

  // How long after each frame begins the driver is called.
  latency: Latency = 20us,

  // Each pulse's timestamp is rounded down to a multiple of this.
  resolution_ns: Resolution = 1,

  // Whether it has a second input, on a cable of `settings.backup_cable_delay_ns`.
  has_backup: Bool = false,
}

// What goes wrong on the cables. Each camera's cable has its own luck.
pub data Noise {
  // Each timestamp is off by up to this much, either way.
  jitter_ns: Int where 0 <= it <= 1_000_000 = 0,

  // The chances that a frame's pulse is lost, and that the frame has a stray one.
  lost_percent: Percent = 0,
  stray_percent: Percent = 0,

  // A cable that rings has an echo this long after each real pulse. Echoes have jitter of their
  // own, and are lost when their pulse is.
  echoes_ns: List<EchoDelay> = [],
}

// One camera, just after its driver was called for a frame.
pub data Reading {
  camera: CameraId,
  is_on_air: Bool,
  status: Status,
  detected_format: Format?,
  trim: Trim,
  extra_lines: Int,

  // How late the frame really began, against the main reference, even while that's stopped.
  error_ns: Int,
  backup: BackupState = :absent,
  backup_offset_ns: Int? = none,
}

pub type Studio {
  // These are for the main's cables and the backup's. Losing every pulse stops that input.
  pub noise: Noise = Noise {},
  pub backup_noise: Noise = Noise {},
  now: i128 = 0,
  generator: Generator,
  backup: Generator? = none,
  rigs: List<Rig> = [],

  // These are apart, so that a seed gives the same main pulses whatever the backup does.
  luck: Luck,
  backup_luck: Luck,
}

// Echoes have their own, so that a seed has the same luck whether or not its cables ring.
type Luck { pulses: random.Rng, echoes: random.Rng }

fn Luck.new(seed: Int) -> Luck { Luck { pulses: random.new(seed), echoes: random.new(~seed) } }

pub fn Studio.new(format: Format, seed: Int = 0) -> Studio {
  Studio {
    generator: Generator.new(format, 0),
    luck: Luck.new(seed),
    backup_luck: Luck.new(seed ^ (1 << 62)),
  }
}

// Switches a camera on, off air. Its first frame begins now.
pub fn Studio.add_camera(edit self, setup: CameraSetup = CameraSetup {}) -> CameraId {
  limits = setup.settings.limits
  @rigs.push(Rig {
    camera: SimulatedCamera.new(
      setup.format, limits, setup.crystal_ppb, @now, setup.counter, setup.resolution_ns,
    ),
    driver: Driver.new(setup.settings, is_on_air: false),
    main: Cable { delay: ns * (setup.real_delay_ns else setup.settings.cable_delay_ns) },
    backup: if setup.has_backup {
      Cable { delay: ns * setup.settings.backup_cable_delay_ns }
    } else {
      none
    },
    latency: span(setup.latency),
  })

  @rigs.size - 1
}

pub fn Studio.status(self, camera: CameraId) -> Status { @rigs[camera].driver.status }

pub fn Studio.settings(self, camera: CameraId) -> Settings { @rigs[camera].driver.settings }

pub fn Studio.backup_offset_ns(self, camera: CameraId) -> Int? {
  @rigs[camera].driver.backup_offset_ns()
}

pub fn Studio.backup_state(self, camera: CameraId) -> BackupState {
  @rigs[camera].driver.backup_state()
}

// Puts one camera on air, whether or not it's safe, and takes the others off.
pub fn Studio.cut_to(edit self, camera: CameraId) {
  require camera < @rigs.size

  for id in 0..@rigs.size { @rigs[id].set_on_air(id == camera) }
}

// Replaces the reference with one whose first pulse comes after this long.
pub fn Studio.switch_reference(edit self, format: Format, after: Duration) {
  require after >= 0s

  @generator = Generator.new(format, @now + span(after))
}

// Moves the reference this much later, from its next pulse on. It's negative to move it earlier.
pub fn Studio.move_reference(edit self, later_ns: Int) {
  next_pulse = @generator.next_pulse() + ns * later_ns
  if next_pulse < @now { panic("that moment has passed") }
  @generator = Generator.new(@generator.format, next_pulse)
}

// Starts a backup generator, in place of any other. One of its beats is `offset_ns` after the
// main's next pulse, and it runs `fast_ppb` faster than its format.
pub fn Studio.start_backup(edit self, format: Format, offset_ns: Int, fast_ppb: CrystalError = 0) {
  period = Generator.new(format, 0, fast_ppb).period()
  wait = (@generator.next_pulse() + ns * offset_ns - @now).floor_mod(period)
  @backup = Generator.new(format, @now + wait, fast_ppb)
}

// Moves the backup this much later, from its next pulse on. It's negative to move it earlier.
pub fn Studio.move_backup(edit self, later_ns: Int) {
  backup = @backup else panic("no backup has been started")
  next_pulse = backup.next_pulse() + ns * later_ns
  if next_pulse < @now { panic("that moment has passed") }
  @backup = Generator.new(backup.format, next_pulse, backup.fast_ppb)
}

// Gives one camera's cable its own noise, or with none the studio's again.
pub fn Studio.set_noise(edit self, camera: CameraId, input: Input, take noise: Noise?) {
  edit cable = @rigs[camera].cable_to(input) else panic("that camera has no second input")
  cable.noise = noise
}

// Sends a stray pulse down every cable to that input, or just one camera's.
pub fn Studio.send_stray(edit self, input: Input = :main, camera: CameraId? = none) {
  for id in 0..@rigs.size {
    if id == (camera else id) { @rigs[id].send(input, @now, 0) }
  }
}

// Sends a stray pulse down every cable to that input, this long before its next pulse.
pub fn Studio.send_stray_before_pulse(edit self, lead_ns: Size, input: Input = :main) {
  generator = if input is :main {
    @generator
  } else {
    @backup else panic("no backup has been started")
  }

  sent = generator.next_pulse() - ns * lead_ns
  if sent < @now { panic("that moment has passed") }
  for edit rig in @rigs { rig.send(input, sent, 0) }
}

// Changes a camera's crystal, as warming up does.
pub fn Studio.set_crystal(edit self, camera: CameraId, crystal_ppb: CrystalError) {
  @rigs[camera].camera.crystal_ppb = crystal_ppb
}

// Tells a camera's driver that its main cable has this delay. The real cable stays as it is.
pub fn Studio.set_cable_delay(edit self, camera: CameraId, delay_ns: CableDelay) {
  @rigs[camera].driver.set_cable_delay(delay_ns)
}

// Changes how long after each frame begins a camera's driver is called.
pub fn Studio.set_latency(edit self, camera: CameraId, latency: Latency) {
  @rigs[camera].latency = span(latency)
}

// Leaves out this many of the next calls of a camera's driver. Those frames have no readings.
pub fn Studio.miss_calls(edit self, camera: CameraId, count: Size) {
  @rigs[camera].calls_to_miss = count
}

pub fn Studio.run(edit self, duration: Duration) {
  @watch(duration, _ => {})
}

// Runs the studio, and passes on a reading for each frame of each camera.
pub fn Studio.watch(edit self, duration: Duration, see: fn(Reading)) {
  end = @now + span(duration)
  while @now < end {
    (main_due, backup_due) = (@generator.next_pulse(), @backup?.next_pulse())
    @now = min(end, min(main_due, backup_due else end))
    for id in 0..@rigs.size {
      while @rigs[id].run_until(@now) { see(@reading(id)) }
    }

    if @now == main_due {
      send_pulse(edit @generator, :main, @noise, edit @luck, edit @rigs)
    }

    if backup_due == @now and edit @backup is some(backup) {
      send_pulse(edit backup, :backup, @backup_noise, edit @backup_luck, edit @rigs)
    }
  }
}

fn send_pulse(
  edit generator: Generator,
  input: Input,
  usual: Noise,
  edit luck: Luck,
  edit rigs: [Rig],
) {
  now = generator.next_pulse()
  generator.send()
  frame_ns = Int((generator.next_pulse() - now) / ns)
  for edit rig in rigs {
    edit cable = rig.cable_to(input) else continue
    noise = cable.noise else usual
    if luck.pulses.below(100) >= noise.lost_percent {
      cable.send(now, luck.pulses.between(-noise.jitter_ns, noise.jitter_ns))
      for echo_ns in noise.echoes_ns {
        cable.send(now + ns * echo_ns, luck.echoes.between(-noise.jitter_ns, noise.jitter_ns))
      }
    }

    if luck.pulses.below(100) < noise.stray_percent {
      cable.send(now + ns * luck.pulses.below(frame_ns), 0)
    }
  }
}

fn Studio.reading(self, id: CameraId) -> Reading {
  rig = @rigs[id]
  Reading {
    camera: id,
    is_on_air: rig.camera.is_on_air,
    status: rig.driver.status,
    detected_format: rig.driver.format(),
    trim: rig.camera.trim,
    extra_lines: rig.camera.extra_lines,
    error_ns: Int(@generator.lateness(rig.camera.frame_began) / ns),
    backup: rig.driver.backup_state(),
    backup_offset_ns: rig.driver.backup_offset_ns(),
  }
}

fn span(duration: Duration) -> i128 { second / 1_000_000 * duration.micros() }

// A camera with its cables and its driver.
type Rig {
  camera: SimulatedCamera,
  driver: Driver,
  main: Cable,
  backup: Cable?,
  latency: i128,
  call_at: i128? = none,
  calls_to_miss: Size = 0,
}

type Cable {
  delay: i128,

  // The pulses on their way, soonest first.
  pulses: List<Pulse> = [],

  // Its own noise, in place of the studio's.
  noise: Noise? = none,
}

type Pulse { arrives: i128, jitter_ns: Int }

fn Cable.send(edit self, sent: i128, jitter_ns: Int) {
  arrives = sent + @delay
  at = @pulses.partition_point(pulse => pulse.arrives <= arrives)
  @pulses.insert(at, Pulse { arrives, jitter_ns })
}

fn Cable.next_arrival(self) -> i128? { @pulses.first()?.arrives }

fn Rig.cable_to(self, input: Input) -> edit Cable? {
  if input is :main { @main } else { try @backup }
}

fn Rig.send(edit self, input: Input, sent: i128, jitter_ns: Int) {
  if edit @cable_to(input) is some(cable) { cable.send(sent, jitter_ns) }
}

fn Rig.set_on_air(edit self, is_on_air: Bool) {
  if is_on_air {
    with Camera = edit @camera { @driver.go_on_air() }
  }

  @camera.set_on_air(is_on_air)
  if not is_on_air { @driver.go_off_air() }
  @check_for_misuse()
}

fn Rig.check_for_misuse(self) {
  if @camera.misuse is some(misuse) { panic("the driver misused its camera: {misuse}") }
}

// Runs until that time, or until the driver has been called. Returns whether it was.
fn Rig.run_until(edit self, time: i128) -> Bool {
  loop {
    arrival = min(@main.next_arrival() else time, @backup?.next_arrival() else time)
    next = min(time, min(@call_at else time, arrival))
    if @camera.run_until(next) {
      if @calls_to_miss > 0 { @calls_to_miss -= 1 } else { @call_at = @camera.now + @latency }
    } else if @main.next_arrival() == next {
      @camera.receive_pulse(@main.pulses.remove(0).jitter_ns)
    } else if edit @backup is some(cable) and cable.next_arrival() == next {
      @camera.receive_pulse(cable.pulses.remove(0).jitter_ns, :backup)
    } else if @call_at == next {
      @call_at = none
      _ = with Camera, BackupInput = edit @camera {
        if @backup is none { @driver.on_frame() } else { @driver.on_frame_with_backup() }
      }

      @check_for_misuse()
      return true
    } else {
      return false
    }
  }
}
