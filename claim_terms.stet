// The terms that the driver's claims use. None of this is in the built driver.

part of genlock

// Whether `frame` began one frame after `start`, to within a thousandth, so that none went unseen.
spec fn is_next_frame(start: u64, frame: Frame) -> Bool {
  exact_ns = frame.format.seconds * 1_000_000_000
  (Int.wrap(frame.start -% start) * frame.format.frames - exact_ns).abs() * 1000 <= exact_ns
}

// How far a pulse was from one cable delay after a frame's start.
spec fn distance_ns(start: u64, cable_delay_ns: Int, pulse: u64) -> Int {
  (Int.wrap(pulse -% start) - cable_delay_ns).abs()
}

// Whether a frame whose pulse was this far off had to be within tolerance, for jitter of up to a
// fifth of that.
spec fn is_on_time(distance: Int, settings: Settings) -> Bool {
  5 * distance + settings.tolerance_ns <= 5 * settings.tolerance_ns
}

// All that it takes to tell which of the pulses that a call reads are echoes.
spec data Cable { echoes: EchoFilter, start: u64, settings: Settings }

spec fn Driver.cable(self, frame: Frame) -> Cable {
  Cable { echoes: @echoes, start: frame.start, settings: @settings }
}

spec fn filter_after(calls: [CallOf<Camera.next_pulse>], cable: Cable) -> EchoFilter {
  call = calls.last() else return cable.echoes
  earlier = filter_after(calls[..calls.size - 1], cable)
  some(some(pulse)) = call.result else return earlier
  earlier.after(pulse, cable.start, cable.settings.tolerance_ns)
}

// What read number `i` gave, unless that was an echo.
spec fn first_at(calls: [CallOf<Camera.next_pulse>], i: Int, cable: Cable) -> u64? {
  some(some(pulse)) = calls.get(i)?.result else return none
  if filter_after(calls[..i], cable).is_echo(pulse, cable.settings.tolerance_ns) {
    none
  } else {
    pulse
  }
}

// Whether a frame's pulse, and not an echo, shows that it was within tolerance. It was read either
// by the call at the start of that frame, or by this one.
spec fn had_pulse_within(check: FrameCheck, cable: Cable) -> Bool {
  calls = Camera.next_pulse.calls
  (check.nearest_ns() is some(nearest) and is_on_time(nearest, cable.settings))
    or any i in 0..calls.size {
      first_at(calls, i, cable) is some(pulse)
        and is_on_time(distance_ns(check.start, check.cable_delay_ns, pulse), cable.settings)
    }
}

// Whether a frame's pulse was lost: neither call read one within the tolerance plus 2 us.
spec fn had_no_pulse(check: FrameCheck, cable: Cable) -> Bool {
  window_ns = cable.settings.tolerance_ns + 2000
  (check.nearest_ns() is none or (check.nearest_ns() is some(nearest) and nearest > window_ns))
    and none_came_nearer(check.start, cable, window_ns + 1)
}

// Whether a stray may have hidden a frame's pulse: either call read an echo that was nearer than
// every pulse that wasn't one.
spec fn had_nearer_echo(check: FrameCheck, cable: Cable) -> Bool {
  check.is_disputed
    or any Camera.next_pulse returned some(echo) {
      distance = distance_ns(check.start, check.cable_delay_ns, echo)
      distance < (check.nearest_ns() else distance + 1)
        and none_came_nearer(check.start, cable, distance + 1)
    }
}

spec fn has_read_all() -> Bool {
  Camera.next_pulse returned none or Camera.next_pulse.calls.size == 64
}

// Whether this call read the pulse that `check` takes for its frame's, and it wasn't an echo.
spec fn was_heard(check: FrameCheck, miss_ns: Int, cable: Cable) -> Bool {
  calls = Camera.next_pulse.calls
  came_ns = check.cable_delay_ns + miss_ns
  any i in 0..calls.size {
    first_at(calls, i, cable) is some(pulse) and Int.wrap(pulse -% check.start) == came_ns
  }
}

spec fn none_came_nearer(start: u64, cable: Cable, distance: Int) -> Bool {
  calls = Camera.next_pulse.calls
  every i in 0..calls.size {
    if first_at(calls, i, cable) is some(pulse) {
      distance_ns(start, cable.settings.cable_delay_ns, pulse) >= distance
    }
  }
}

// Whether `check` is `before`, with the nearest of its pulse and those that this call read, echoes
// aside. Those that are over 400 ms away may be left out. Only a nearer echo can dispute it.
spec fn is_true_check(check: FrameCheck, before: FrameCheck, cable: Cable) -> Bool {
  check.start == before.start
    and check.first_trim == before.first_trim
    and check.cable_delay_ns == cable.settings.cable_delay_ns
    and none_came_nearer(check.start, cable, min(check.nearest_ns() else 400_000_000, 400_000_000))
    and match check.miss_ns {
      some(miss) => (before.miss_ns == miss or was_heard(check, miss, cable))
        and miss.abs() <= (before.miss_ns else miss).abs()
        and if check.is_disputed and not before.is_disputed {
          any Camera.next_pulse returned some(echo) {
            distance_ns(check.start, check.cable_delay_ns, echo) < miss.abs()
          }
        }
      none => before.miss_ns is none and check.is_disputed == before.is_disputed
    }
}

// The check of a frame that no pulse has been read for.
spec fn unheard(frame: Frame, settings: Settings) -> FrameCheck {
  FrameCheck.new(frame.start, settings.cable_delay_ns, frame.trim)
}

// Where the loop has the camera standing against the reference.
spec fn Driver.position(self) -> Position? {
  steering.position(try @reference.tracker, @settings.cable_delay_ns)
}

internal spec fn Driver.heard(self) -> Timeline { @reference.heard }

// Whether `after` is the timeline of `driver` with the pulses that this call read, and with its
// origin moved to the start of `frame`. If that can't be related to the last frame's start, it's
// put 3 s later.
spec fn is_timeline_after(after: Timeline, driver: Driver, frame: Frame) -> Bool {
  calls = Camera.next_pulse.calls
  before = driver.heard()
  cable = driver.cable(frame)
  if driver.latest is some(check)
      and timestamps.untrimmed_ticks(check.start, frame.start, frame.trim) is some(elapsed)
      and elapsed > 0 {
    after.origin == before.origin + elapsed
      and after.pulses
        == before.pulses + times_of(calls, cable, check.start, before.origin, frame.trim)
  } else {
    after.origin == before.origin + 3 * formats.ticks_per_second
      and after.pulses
        == before.pulses + times_of(calls, cable, frame.start, after.origin, frame.trim)
  }
}

// The times of the pulses that were read, if the timestamp `start` was at `origin`. An echo is left
// out, and so is one that's over half a second from there.
spec fn times_of(
  calls: [CallOf<Camera.next_pulse>],
  cable: Cable,
  start: u64,
  origin: Int,
  trim: Trim,
) -> [Int] {
  if calls.is_empty() { return [] }
  earlier = times_of(calls[..calls.size - 1], cable, start, origin, trim)
  if first_at(calls, calls.size - 1, cable) is some(pulse)
      and timestamps.untrimmed_ticks(start, pulse, trim) is some(ticks) {
    earlier + [origin + ticks]
  } else {
    earlier
  }
}

// Whether the format is as it was, or else a pulse that's new was the fourth in a row of it.
spec fn has_earned_format(after: Driver, before: Driver) -> Bool {
  after.format() == before.format()
    or (after.format() is some(found)
      and shows_format(after.heard().pulses, before.heard().pulses.size, found))
}

spec fn stand_in_for(ended: Ended?) -> FrameCheck? {
  if ended is some(last) and last.is_by_backup { last.check } else { none }
}

// Whether the backup's pulse, less the offset, was on time with a tenth of the tolerance to spare.
spec fn is_on_time_by_backup(check: FrameCheck, settings: Settings) -> Bool {
  check.nearest_ns() is some(nearest) and 10 * nearest <= 7 * settings.tolerance_ns
}
