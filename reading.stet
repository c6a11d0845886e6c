// Reads the main's pulses, and checks the camera's frames against them.

part of genlock

// Passes the new pulses to the reference, and returns the frame that just ended, if that's known.
fn Driver.read_pulses(edit self, frame: Frame) -> Ended? {
  spec cable = (old self).cable(frame)

  claim identical(self, Driver {
    ..old self,
    reference: @reference,
    latest: @latest,
    echoes: @echoes,
  })

  claim has_read_all() and @echoes == filter_after(Camera.next_pulse.calls, cable)
  claim is_timeline_after(@heard(), old self, frame)
  claim has_earned_format(self, old self)
  claim @latest is some(check) and is_true_check(check, unheard(frame, @settings), cable)
  claim if result is some(ended) {
    old @latest is some(check)
      and not ended.is_by_backup
      and is_true_check(ended.check, check, cable)
      and check.is_true_step(ended.step, frame.start, frame.format, frame.trim)
  }

  var current = FrameCheck.new(frame.start, @settings.cable_delay_ns, frame.trim)
  var previous = copy (@latest else current)
  step = previous.step_to(frame.start, frame.format, frame.trim)

  prove if @latest is none { step is none }

  // This is the first call, the counter was reset, or the driver wasn't called for a long time.
  if step is none {
    @reference.forget_timing()
    previous = copy current
  }

  // The first pulse to show a miscount may be in the last frame or the next.
  is_miscounted = was_miscounted(step, @settings)
  if is_miscounted { @reference.doubt_phase() }

  spec origin = @heard().origin
  spec unread = previous
  for count in 0..max_pulses_per_frame {
    invariant Camera.next_pulse.calls.size == count
    invariant @echoes == filter_after(Camera.next_pulse.calls, cable)
    invariant is_true_check(current, unheard(frame, @settings), cable)
    invariant is_true_check(previous, unread, cable)
    invariant @heard().origin == origin
    invariant @heard().pulses
      == (old self).heard().pulses
        + times_of(Camera.next_pulse.calls, cable, previous.start, origin, frame.trim)
    invariant has_earned_format(self, old self)

    pulse = Camera.next_pulse() else break
    time = timestamps.untrimmed_ticks(previous.start, pulse, frame.trim)
    if not @echoes.is_echo(pulse, @settings.tolerance_ns) {
      previous.hear(pulse)
      current.hear(pulse)
      if time is some(ticks) { @reference.hear(ticks) }
    } else if time is some(ticks) and @reference.hear_echo(ticks) {
      previous.dispute(pulse)
      current.dispute(pulse)
    }

    @echoes = @echoes.after(pulse, frame.start, @settings.tolerance_ns)
  }

  if @status.is_safe { @reference.accept_move() }
  @reference.advance(step?.ticks else 0)
  if is_miscounted { @reference.doubt_phase() }
  @latest = current
  Ended { check: previous, step: try step }
}

// If a very big change of trim came late in a frame, that frame is miscounted, and the loop would
// take it for a change of rate.
fn was_miscounted(step: Step?, settings: Settings) -> Bool {
  step is some(found) and found.slack > 2 * max_jitter(tolerance_of(settings))
}
