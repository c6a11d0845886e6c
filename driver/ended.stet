// The frame that a call of the driver has to judge, as one of the two inputs saw it.

import ./evidence { Margin, Step }
import ./format { ticks_per_ns, ticks_per_second }
import ./progress { Delays }
import ./settings { Settings, tolerance_of }
import ./timestamps { FrameCheck }
import ./tolerance { max_jitter }

// The frame that was in progress at the last call, and all that has gone by since it began.
pub data Ended { check: FrameCheck, step: Step, is_by_backup: Bool = false }
  where step.ticks <= ticks_per_second

// How far off its pulse's timestamp may be.
pub fn Ended.jitter_ns(self, settings: Settings) -> Size {
  // The backup's pulse may come long after the frame's start, and so after its trim was changed.
  doubt = if @is_by_backup { offset_doubt(settings) + @step.slack } else { 0 }
  (max_jitter(tolerance_of(settings)) + doubt).ceil_div(ticks_per_ns)
}

// The cable delays by which its pulse would have been on time. A lost one rules out none.
pub fn Ended.on_time_delays(self, miscount_ns: Size, settings: Settings) -> Delays {
  arrival = @check.arrival_ns() else return Delays {}
  reach = settings.tolerance_ns - @jitter_ns(settings) - miscount_ns
  Delays { shortest_ns: arrival - reach, longest_ns: arrival + reach }
}

// How far out the backup's offset may be. With the most jitter that's allowed, this is five
// standard deviations of its mean.
pub fn offset_doubt(settings: Settings) -> Margin { max_jitter(tolerance_of(settings)) / 2 }
