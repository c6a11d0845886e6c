// Tells the echoes on a cable that rings from the pulses that they follow.

import ./format { ticks_per_ns }
import ./timestamps { max_latency_ns, ns_between }
import ./tolerance { ToleranceNs, in_ticks, max_jitter }

// An echo comes up to 20 us after its pulse, and a fast clock counts a little more in that long.
const max_echo_ns = 20_020

// No pulse waits this long to be read unless calls were missed, even in a frame with added lines.
const max_wait_ns = 100_000_000

pub data EchoFilter {
  // The timestamp that was read last. It may be an echo too, so that a stray in front of a real
  // pulse doesn't leave its echoes to pass for real.
  last_read: u64? = none,

  // The start of the last frame whose call found that echoes had piled up. The queue may have been
  // too full for a pulse, and then been emptied in time for its echo.
  backlog_at: u64? = none,
}

pub fn EchoFilter.is_echo(self, pulse: u64, tolerance_ns: ToleranceNs) -> Bool {
  // Times are by a clock that may be 1000 ppm fast, with jitter of a fifth of the tolerance.
  spec reach = 5 * 20_020 + 2 * tolerance_ns
  claim result
    == ((@last_read is some(last) and 5 * Int.wrap(pulse -% last).abs() <= reach)
      or (@backlog_at is some(start)
        and -reach <= 5 * Int.wrap(pulse -% start) <= 5 * 1_000_000 + reach))

  is_near(@last_read, 0, pulse, tolerance_ns)
    or is_near(@backlog_at, max_latency_ns, pulse, tolerance_ns)
}

// The filter once the call for the frame at `start` has read this pulse.
pub fn EchoFilter.after(self, pulse: u64, start: u64, tolerance_ns: ToleranceNs) -> EchoFilter {
  claim result.last_read == pulse

  // Only an echo that has waited over 100 ms costs a frame its pulse.
  spec waited_ns = Int.wrap(start -% pulse)
  claim result.backlog_at == @backlog_at
    or (result.backlog_at == start and @is_echo(pulse, tolerance_ns) and waited_ns > 100_000_000)

  has_piled_up = Int.wrap(start -% pulse) > max_wait_ns and @is_echo(pulse, tolerance_ns)
  EchoFilter { last_read: pulse, backlog_at: if has_piled_up { start } else { @backlog_at } }
}

// Whether `pulse` could be the echo of one that came between `from` and `span_ns` later.
fn is_near(from: u64?, span_ns: Size, pulse: u64, tolerance_ns: ToleranceNs) -> Bool {
  // Both timestamps may have jitter, so an echo's can even be the earlier.
  reach_ns = max_echo_ns + 2 * max_jitter(in_ticks(tolerance_ns)) / ticks_per_ns
  from is some(first)
    and ns_between(first, pulse) is some(gap)
    and -reach_ns <= gap <= span_ns + reach_ns
}
