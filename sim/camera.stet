// A simulated camera. It shares no arithmetic with the driver, so that it can judge it, and it
// notes if the driver asks for something that would damage the picture.

import ../genlock { BackupInput, Camera, Format, Frame, Limits, Trim }

// The simulation counts in femtoseconds.
pub const ns: i128 = 1_000_000
pub const second: i128 = 1_000_000_000 * ns

pub const billion: i128 = 1_000_000_000

// Pulses that arrive while the queue is this full are lost.
const queue_size = 32

// How fast a crystal runs, in parts per billion. A real one is within about 50,000.
pub type CrystalError = Int where -1_000_000 <= it <= 1_000_000

// How many nanoseconds apart the timestamps are that a pulse can get.
pub type Resolution = Int where 1 <= it <= 1_000_000

pub type Input = main | backup

// The camera notes these and doesn't panic, since it's called by a driver that mustn't.
pub type Misuse = lines_on_air | format_on_air | too_many_lines | trim_out_of_range

pub type SimulatedCamera {
  pub crystal_ppb: CrystalError,
  pub readonly is_on_air: Bool = false,
  pub readonly format: Format,
  pub readonly trim: Trim = 0,
  pub readonly extra_lines: Int = 0,
  pub readonly misuse: Misuse? = none,

  // These two are by the true time, which the driver never sees.
  pub readonly now: i128,
  pub readonly frame_began: i128,
  limits: Limits,
  resolution_ns: Resolution,

  // These two are by the camera's own clock.
  count: i128,
  frame_start: i128,

  // What the count has been rounded down by, so that it doesn't depend on how often it's stopped.
  spare: i128 = 0,
  pulses: Deque<u64> = Deque(),
  backup_pulses: Deque<u64> = Deque(),
}

// The camera is switched on at `now`, and begins a frame, with its timestamps at `counter`.
pub fn SimulatedCamera.new(
  format: Format,
  limits: Limits,
  crystal_ppb: CrystalError,
  now: i128,
  counter: u64,
  resolution_ns: Resolution = 1,
) -> SimulatedCamera {
  count = i128(counter) * ns
  SimulatedCamera {
    crystal_ppb,
    format,
    now,
    frame_began: now,
    limits,
    resolution_ns,
    count,
    frame_start: count,
  }
}

// Runs until that time, or until a new frame begins. Returns whether one did.
pub fn SimulatedCamera.run_until(edit self, time: i128) -> Bool {
  require time >= @now

  lines = @limits.lines
  length = second * @format.seconds * (lines + @extra_lines) / (@format.frames * lines)
  frame_end = max(@frame_start + length, @count)
  rate = (billion + @crystal_ppb) * (billion + @trim)
  ends_at = @now + max((frame_end - @count) * billion * billion - @spare, 0) / rate
  if time < ends_at {
    counted = (time - @now) * rate + @spare
    whole = counted / (billion * billion)
    @count += whole
    @spare = counted - whole * billion * billion
    @now = time
    return false
  }

  (@now, @frame_began) = (ends_at, ends_at)
  (@count, @frame_start, @spare) = (frame_end, frame_end, 0)
  @extra_lines = 0
  true
}

// A pulse arrives now, and noise on its edge moves its timestamp by `jitter_ns`.
pub fn SimulatedCamera.receive_pulse(edit self, jitter_ns: Int, input: Input = :main) {
  stamp = @count / ns + jitter_ns
  edit queue = if input is :main { @pulses } else { @backup_pulses }
  if queue.size < queue_size {
    queue.push_back(u64.wrap(stamp - stamp.floor_mod(@resolution_ns)))
  }
}

pub fn SimulatedCamera.set_on_air(edit self, is_on_air: Bool) {
  if is_on_air and @extra_lines != 0 { @misuse = :lines_on_air }
  @is_on_air = is_on_air
}

pub SimulatedCamera is Camera {
  fn frame(self) -> Frame {
    Frame { start: u64.wrap(@frame_start / ns), format: @format, trim: @trim }
  }

  fn next_pulse(edit self) -> u64? { @pulses.pop_front() }

  fn set_trim(edit self, trim: Trim) {
    if trim.abs() > @limits.max_trim_ppb { @misuse = :trim_out_of_range }
    @trim = trim
  }

  fn set_format(edit self, format: Format) {
    if @is_on_air { @misuse = :format_on_air }
    @format = format
  }

  fn set_extra_lines(edit self, lines: Int) {
    if @is_on_air and lines != 0 { @misuse = :lines_on_air }
    if not (-@limits.max_lines_dropped <= lines <= @limits.max_lines_added) {
      @misuse = :too_many_lines
    }

    @extra_lines = lines
  }
}

pub SimulatedCamera is BackupInput {
  fn next_backup_pulse(edit self) -> u64? { @backup_pulses.pop_front() }
}
