// How long it has been since the things that the backup's state depends on.

import ./format { ticks_per_second }
import ./passage { Passage }
import ./settings { Settings }

// A camera that's pulled hard, as after a big change of delay, miscounts its frames. That may
// restart either loop with a poor period, which takes about this long to mend.
const frames_to_settle = 16

// After a long run of missed calls, even a clean main has lost pulses to a full queue. It shows its
// beat again well within this.
const frames_to_find_main = 8

// After any longer, the newest pulse may be too far from the last call's frame to be timed, which
// loses it too.
const longest_whole_step = ticks_per_second / 1000 * 498

// Ticks, up to a second.
type Wait = Int where 0 <= it <= ticks_per_second

pub type Timers {
  // Since any pulse of the backup's, and since it last had its beat.
  since_pulse: Wait = ticks_per_second,
  since_beat: Wait = ticks_per_second,

  // These count frames down.
  grace: Int where 0 <= it <= frames_to_find_main = 0,
  unsettled: Int where 0 <= it <= frames_to_settle = 0,
}

pub fn Timers.new() -> Timers { Timers {} }

pub fn Timers.advance(
  edit self,
  passage: Passage,
  had_pulse: Bool,
  had_beat: Bool,
  settings: Settings,
) {
  @since_pulse = if had_pulse { 0 } else { min(@since_pulse + passage.elapsed(), ticks_per_second) }
  @since_beat = if had_beat { 0 } else { min(@since_beat + passage.elapsed(), ticks_per_second) }

  is_long = (passage.step?.ticks else ticks_per_second) > longest_whole_step
  @grace = if is_long { frames_to_find_main } else { max(@grace - 1, 0) }
  @unsettled = if passage.is_miscounted(settings) {
    frames_to_settle
  } else {
    max(@unsettled - 1, 0)
  }
}

// Whether the backup has had no pulse for a second.
pub fn Timers.is_silent(self) -> Bool { @since_pulse == ticks_per_second }

// Whether it has gone a second without its beat.
pub fn Timers.is_off_beat(self) -> Bool { @since_beat == ticks_per_second }

// Whether the main isn't yet taken to have missed anything, after calls were missed.
pub fn Timers.is_in_grace(self) -> Bool { @grace > 0 }

// Whether a recent miscount may make the two inputs seem to have parted.
pub fn Timers.is_unsettled(self) -> Bool { @unsettled > 0 }
