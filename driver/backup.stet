// The camera's second input, which has a reference of its own.

import ./echoes { EchoFilter }
import ./evidence { Step }
import ./format as formats { ticks_per_ns, ticks_per_second }
import ./reference { Reference }
import ./settings { Settings, Trim }
import ./timestamps { max_pulses_per_frame }

pub type State = absent | measuring | ready | mismatched | in_use

// The camera's frames from one call of the driver to the next.
pub data Passage {
  from: u64,
  to: u64,

  // The trim that they ended with.
  trim: Trim,

  // This is none if the two starts can't be related, and then `from` is `to`.
  step: Step?,
  is_miscounted: Bool,
}

pub type Backup {
  settings: Settings,
  reference: Reference,
  echoes: EchoFilter = EchoFilter {},

  // The pulses that have been taken from the camera, and are waiting for the frame's start.
  inbox: [u64; max_pulses_per_frame] = [0; max_pulses_per_frame],
  waiting: Int where 0 <= it <= max_pulses_per_frame = 0,
  since_pulse: Wait = ticks_per_second,
  is_other_format: Bool = false,
}

// Ticks, up to a second.
type Wait = Int where 0 <= it <= ticks_per_second

pub fn Backup.new(settings: Settings) -> Backup {
  Backup { settings, reference: Reference.new(settings.tolerance_ns * ticks_per_ns) }
}

pub fn Backup.state(self) -> State {
  if @is_absent() { :absent } else if @is_other_format { :mismatched } else { :measuring }
}

fn Backup.is_absent(self) -> Bool { @since_pulse == ticks_per_second }

// Whether there's nothing to do, as on a camera with one input.
pub fn Backup.is_idle(self) -> Bool { @waiting == 0 and @is_absent() }

// Keeps the pulses that `next_pulse` gives, until it has no more or there's no room.
pub fn Backup.collect(edit self, next_pulse: fn() -> u64?) {
  while @waiting < max_pulses_per_frame {
    decreases max_pulses_per_frame - @waiting

    @inbox[@waiting] = next_pulse() else break
    @waiting += 1
  }
}

// Passes the waiting pulses to the backup's reference, under the same rules as the main's.
pub fn Backup.read_pulses(edit self, passage: Passage) {
  if passage.step is none { @reference.forget_timing() }
  if passage.is_miscounted { @reference.doubt_phase() }

  for i in 0..@waiting {
    pulse = @inbox[i]
    if timestamps.untrimmed_ticks(passage.from, pulse, passage.trim) is some(ticks) {
      if not @echoes.is_echo(pulse, @settings.tolerance_ns) {
        @reference.hear(ticks)
      } else {
        _ = @reference.hear_echo(ticks)
      }
    }

    @echoes = @echoes.after(pulse, passage.to, @settings.tolerance_ns)
  }

  elapsed = passage.step?.ticks else 0
  @reference.advance(elapsed)
  if passage.is_miscounted { @reference.doubt_phase() }
  @since_pulse = if @waiting > 0 { 0 } else { min(@since_pulse + elapsed, ticks_per_second) }
  @waiting = 0
}

// Weighs the backup against the main, once both have been read.
pub fn Backup.compare(edit self, main: Reference) {
  // The next to be plugged in may be another generator.
  if @is_absent() {
    @reference = Reference.new(@settings.tolerance_ns * ticks_per_ns)
  }

  @is_other_format =
    main.format() is some(wanted) and @reference.format() is some(found) and found != wanted
}
