// Reads the main's pulses, and checks the camera's frames against them.

part of genlock

// Passes the new pulses to the reference, and returns the frame that just ended, if that's known.
fn Driver.read_pulses(edit self, frame: Frame) -> Ended? {
  spec cable = (old self).cable(frame)

  claim identical(self, Driver {
    ..old self,
    reference: @reference,
    latest: @latest,
    echoes: @echoes,
  })

  claim has_read_all() and @echoes == filter_after(Camera.next_pulse.calls, cable)
  claim is_timeline_after(@heard(), old self, frame)
  claim has_earned_format(self, old self)
  claim @latest is some(check) and is_true_check(check, unheard(frame, @settings), cable)
  claim if result is some(ended) {
    old @latest is some(check)
      and not ended.is_by_backup
      and is_true_check(ended.check, check, cable)
      and check.is_true_step(ended.step, frame.start, frame.format, frame.trim)
  }

  var current = FrameCheck.new(frame.start, @settings.cable_delay_ns, frame.trim)
  step = (@latest else current).step_to(frame.start, frame.format, frame.trim)

  prove if @latest is none { step is none }

  var previous = copy if step is none { current } else { @latest else current }
  passage = Passage { from: previous.start, to: frame.start, trim: frame.trim, step }
  passage.begin(edit @reference, @settings)

  spec origin = @heard().origin
  spec unread = previous

  // The number of the pulse that last changed the format.
  spec var changed_at = 0
  for count in 0..max_pulses_per_frame {
    invariant Camera.next_pulse.calls.size == count
    invariant @echoes == filter_after(Camera.next_pulse.calls, cable)
    invariant is_true_check(current, unheard(frame, @settings), cable)
    invariant is_true_check(previous, unread, cable)
    invariant @heard().origin == origin
    invariant @heard().pulses
      == (old self).heard().pulses
        + times_of(Camera.next_pulse.calls, cable, previous.start, origin, frame.trim)
    invariant @format() == (old self).format()
      or (@format() is some(found)
        and changed_at >= (old self).heard().pulses.size
        and has_rhythm(@heard().pulses, changed_at, 3, found))

    stamp = Camera.next_pulse() else break
    spec format_before = @format()
    match passage.hear(stamp, edit @echoes, edit @reference, @settings) {
      :pulse(_) => {
        previous.hear(stamp)
        current.hear(stamp)
      }
      :dispute => {
        previous.dispute(stamp)
        current.dispute(stamp)
      }
      :echo => {}
    }

    spec changed_at = if @format() == format_before { changed_at } else { @heard().pulses.size - 1 }
  }

  // If the old beat was trusted, then pulses on a new one say nothing of the rate.
  if @status.is_safe { @reference.forget_halfway_pulse_if_moved() }
  passage.finish(edit @reference, @settings)
  @latest = current
  Ended { check: previous, step: try step }
}
