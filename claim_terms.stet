// The terms that the driver's claims use. None of this is in the built driver.

part of genlock

// Whether the present frame is shown to be within tolerance, for jitter of up to a fifth of that.
spec fn is_vouched_for(evidence: Evidence, settings: Settings) -> Bool {
  opaque

  tolerance = settings.tolerance_ns * ticks_per_ns
  evidence.shows_within(tolerance, tolerance / 5)
}

// Whether `frame` began one frame after `start`, to within a thousandth, so that none went unseen.
spec fn is_next_frame(start: u64, frame: Frame) -> Bool {
  exact_ns = frame.format.seconds * 1_000_000_000
  (Int.wrap(frame.start -% start) * frame.format.frames - exact_ns).abs() * 1000 <= exact_ns
}

// How far a pulse was from one cable delay after a frame's start.
spec fn distance_ns(start: u64, cable_delay_ns: Int, pulse: u64) -> Int {
  (Int.wrap(pulse -% start) - cable_delay_ns).abs()
}

// Whether a frame whose pulse was this far off had to be within tolerance, for jitter of up to a
// fifth of that.
spec fn is_on_time(distance: Int, settings: Settings) -> Bool {
  5 * distance + settings.tolerance_ns <= 5 * settings.tolerance_ns
}

// Whether a frame's pulse shows that it was within tolerance. It was read either by the call at the
// start of that frame, or by this one.
spec fn had_pulse_within(check: FrameCheck, settings: Settings) -> Bool {
  (check.nearest_ns is some(nearest) and is_on_time(nearest, settings))
    or any Camera.next_pulse returned some(pulse) {
      is_on_time(distance_ns(check.start, settings.cable_delay_ns, pulse), settings)
    }
}

// Whether a frame's pulse was lost: neither call read one within the tolerance plus 2 us.
spec fn had_no_pulse(check: FrameCheck, settings: Settings) -> Bool {
  window_ns = settings.tolerance_ns + 2000
  (check.nearest_ns is none or (check.nearest_ns is some(nearest) and nearest > window_ns))
    and none_came_nearer(check.start, settings.cable_delay_ns, window_ns + 1)
}

spec fn has_read_all() -> Bool {
  Camera.next_pulse returned none or Camera.next_pulse.calls.size == 64
}

// Whether this call read a pulse that was this far from one cable delay after the frame's start.
spec fn was_heard(start: u64, cable_delay_ns: Int, distance: Int) -> Bool {
  any Camera.next_pulse returned some(pulse) {
    distance_ns(start, cable_delay_ns, pulse) == distance
  }
}

spec fn none_came_nearer(start: u64, cable_delay_ns: Int, distance: Int) -> Bool {
  every Camera.next_pulse returned read_pulse {
    if read_pulse is some(pulse) { distance_ns(start, cable_delay_ns, pulse) >= distance }
  }
}

// Whether `check` is for the frame at `start`, and has the nearest of the pulses that this call
// read and one that was `known_ns` away. Those that are over 400 ms away may be left out.
spec fn is_true_check(check: FrameCheck, start: u64, delay_ns: Int, known_ns: Size?) -> Bool {
  check.start == start
    and check.cable_delay_ns == delay_ns
    and none_came_nearer(start, delay_ns, min(check.nearest_ns else 400_000_000, 400_000_000))
    and match check.nearest_ns {
      some(nearest) => (known_ns == nearest or was_heard(start, delay_ns, nearest))
        and nearest <= (known_ns else nearest)
      none => known_ns is none
    }
}

// Where the loop has the camera standing against the reference.
spec fn Driver.position(self) -> Position? {
  steering.position(try @reference.tracker, @settings.cable_delay_ns)
}

internal spec fn Driver.heard(self) -> Timeline { @reference.heard }

// Whether `after` is `before` with the pulses that this call read, and with its origin moved to the
// start of `frame`. If that can't be related to the last frame's start, it's put 3 s later.
spec fn is_timeline_after(
  after: Timeline,
  before: Timeline,
  latest: FrameCheck?,
  frame: Frame,
) -> Bool {
  calls = Camera.next_pulse.calls
  if latest is some(check)
      and timestamps.untrimmed_ticks(check.start, frame.start, frame.trim) is some(elapsed)
      and elapsed > 0 {
    after.origin == before.origin + elapsed
      and after.pulses == before.pulses + times_of(calls, check.start, before.origin, frame.trim)
  } else {
    after.origin == before.origin + 3 * formats.ticks_per_second
      and after.pulses == before.pulses + times_of(calls, frame.start, after.origin, frame.trim)
  }
}

// The times of the pulses that were read, if the timestamp `start` was at `origin`. One that's over
// half a second from there is left out.
spec fn times_of(calls: [CallOf<Camera.next_pulse>], start: u64, origin: Int, trim: Trim) -> [Int] {
  call = calls.last() else return []
  earlier = times_of(calls[..calls.size - 1], start, origin, trim)
  if call.result is some(some(pulse))
      and timestamps.untrimmed_ticks(start, pulse, trim) is some(ticks) {
    earlier + [origin + ticks]
  } else {
    earlier
  }
}

// Whether the format is as it was, or else a pulse that's new was the fourth in a row of it.
spec fn has_earned_format(after: Driver, before: Driver) -> Bool {
  after.format() == before.format()
    or (after.format() is some(found)
      and shows_format(after.heard().pulses, before.heard().pulses.size, found))
}
