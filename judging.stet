// Decides whether the camera is safe, and what its status is.

part of genlock

// Updates the lock and the status. Returns where the camera stands, if there's a beat to follow.
fn Driver.judge(edit self, ended: Ended?, frame: Frame) -> Position? {
  proved require @latest is not none

  spec judged = (old @verdicts).size
  claim identical(self, Driver {
    ..old self,
    status: @status,
    assurance: @assurance,
    lock: @lock,
    run_delays: @run_delays,
    verdicts: @verdicts,
  })

  claim @verdicts.size > judged and @verdicts[..judged] == old @verdicts
  claim if @verdicts[judged..].has(:within) {
    @verdicts.size == judged + 1
      and ended is some(last)
      and last.check.nearest_ns is some(nearest)
      and is_on_time(nearest, @settings)
      and (not last.is_by_backup or is_on_time_by_backup(last.check, @settings))
      and is_next_frame(last.check.start, frame)
  }

  claim if @status.is_safe {
    ended is some(last)
      and @verdicts.size == judged + last.step.frames
      and @reference.tracker?.format == frame.format
      and result is some(position)
      and is_close(position, @settings)
      and position.matching_trim.abs() <= @settings.limits.max_trim_ppb
  }

  claim result == @position()

  // The evidence is up to date, unless it starts again.
  claim if @status.is_safe or @assurance.evidence != Evidence.new() {
    ended is some(last)
      and @assurance.evidence
        == (old @assurance.evidence).after(last.step, last.check.lateness(@settings.tolerance_ns))
  }

  claim if @status.is_safe and ended is some(last) {
    nearest = last.check.nearest_ns else Int.max_value()
    (is_on_time(nearest, @settings)
        and (not last.is_by_backup or is_on_time_by_backup(last.check, @settings)))
      or (@status is :coasting
        and (nearest > @settings.tolerance_ns + 2000 or last.check.is_disputed))
  }

  claim if @status.is_safe and not (old @status).is_safe {
    @status is :locked and lock.has_run(@verdicts, @verdicts.size, @settings.lock_frames)
  }

  @assurance.update(ended, @settings)
  tracker = @reference.tracker else {
    @lock = :seeking(0)
    @status = :no_reference
    @verdicts = proof_only(@verdicts + [:outside])
    return none
  }

  position = steering.position(tracker, @settings.cable_delay_ns)
  is_right_format = frame.format == tracker.format
  is_in_range = position.matching_trim.abs() <= @settings.limits.max_trim_ppb

  // The last frame has to be measured as within tolerance, and this one predicted to be.
  seems_in_step = is_right_format and is_in_range and is_close(position, @settings)
  if seems_in_step and ended is some(last) {
    verdict = measure(last, frame, position, @settings)
    miscount_ns = last.check.miscount_ns(frame.trim, position.matching_trim)
    is_held_up = not @status.is_safe and @reference.may_be_faster()
    is_sure = not is_held_up and @assurance.is_sure(tracker, position, miscount_ns, @settings)
    max_coast = @assurance.coast_limit(tracker, position, @settings)
    if @lock is :seeking(run) {
      @run_delays =
        (if run == 0 { Delays {} } else { @run_delays }).narrowed(last, miscount_ns, @settings)
    }

    for done in 0..last.step.frames {
      invariant @verdicts == old @verdicts + List.filled(done, verdict)
      invariant lock.is_earned(@lock, @verdicts, @settings.lock_frames, @settings.coast_frames)
      invariant if done > 0 and @lock is :holding(_) { is_sure and verdict != :outside }
      invariant if done > 0 {
        (@lock == :holding(0)) == (@lock is :holding(_) and verdict is :within)
      }

      invariant if @lock is :holding(_) and old @lock is :seeking(_) {
        done == 1
          and verdict is :within
          and lock.has_run(@verdicts, @verdicts.size, @settings.lock_frames)
      }

      @lock = lock.next(@lock, verdict, is_sure, @settings.lock_frames, max_coast)
      @verdicts = proof_only(@verdicts + [verdict])
    }

    // The reference may have moved, and then the earlier frames say nothing of where it is.
    if verdict is :outside { @assurance = Assurance.new() }
  } else {
    @lock = :seeking(0)
    @assurance = Assurance.new()
    @verdicts = proof_only(@verdicts + [:outside])
  }

  @status = match @lock {
    :holding(0) => :locked
    :holding(_) => :coasting
    :seeking(_) if has_no_beat(tracker, @backup) => :no_reference
    :seeking(_) if @is_on_air and not is_right_format => :wrong_format
    :seeking(_) if not is_in_range => :out_of_range
    :seeking(_) => :locking
  }

  position
}

fn has_no_beat(tracker: Tracker, backup: Backup) -> Bool {
  tracker.is_in_doubt() and not backup.is_keeping_time()
}

// Whether the frame in progress, which was safe, would have been by these settings.
fn is_still_safe(
  check: FrameCheck,
  coasted: Int,
  assurance: Assurance,
  tracker: Tracker,
  settings: Settings,
) -> Bool {
  position = steering.position(tracker, settings.cable_delay_ns)
  miscount_ns = check.miscount_ns(check.first_trim, position.matching_trim)
  assurance.is_sure(tracker, position, miscount_ns, settings)
    and coasted <= assurance.coast_limit(tracker, position, settings)
}

type Delays { shortest_ns: Int = 0, longest_ns: Int = Int.max_value() }

// Leaves those by which this frame's pulse was on time too.
fn Delays.narrowed(self, ended: Ended, miscount_ns: Size, settings: Settings) -> Delays {
  arrival = ended.check.arrival_ns() else return self
  reach = settings.tolerance_ns - ended.jitter_ns(settings) - miscount_ns
  Delays {
    shortest_ns: max(@shortest_ns, arrival - reach),
    longest_ns: min(@longest_ns, arrival + reach),
  }
}

// What the pulses show of the frame that ended as `next` began.
fn measure(ended: Ended, next: Frame, position: Position, settings: Settings) -> Verdict {
  jitter_ns = ended.jitter_ns(settings)
  verdict = ended.check.verdict(settings.tolerance_ns, jitter_ns, next.trim, position.matching_trim)

  // A stray may land just where a frame's own pulse should. So the loop has to agree, by working
  // back from the frame that's beginning.
  slip = ended.step.ticks - ended.step.frames * position.period
  worst_by_loop = (position.lateness - slip).abs() + max_jitter(settings)
  if verdict is :within and worst_by_loop > settings.tolerance_ns * ticks_per_ns { return :outside }

  // If a call was missed, then a frame went by unseen, and it can't be part of a run.
  is_one_frame = ended.step.frames == 1
    and timestamps.ns_between(ended.check.start, next.start) is some(length)
    and formats.fits(next.format, length * ticks_per_ns)

  if verdict is :within and not is_one_frame { :unmeasured } else { verdict }
}
