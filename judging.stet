// Decides whether the camera is safe, and what its status is.

part of genlock

// Updates the lock and the status. Returns where the camera stands, if there's a beat to follow.
fn Driver.judge(edit self, ended: Ended?, frame: Frame) -> Position? {
  proved require @latest is not none

  spec judged = (old @verdicts).size
  claim identical(self, Driver {
    ..old self,
    status: @status,
    assurance: @assurance,
    progress: @progress,
    verdicts: @verdicts,
  })

  claim @verdicts.size > judged and @verdicts[..judged] == old @verdicts
  claim if @verdicts[judged..].has(:within) {
    @verdicts.size == judged + 1
      and ended is some(last)
      and last.check.nearest_ns() is some(nearest)
      and is_on_time(nearest, @settings)
      and (not last.is_by_backup or is_on_time_by_backup(last.check, @settings))
      and is_next_frame(last.check.start, frame)
  }

  claim if @status.is_safe {
    ended is some(last)
      and @verdicts.size == judged + last.step.frames
      and @reference.tracker?.format == frame.format
      and result is some(position)
      and is_close(position, @settings)
      and position.matching_trim.abs() <= @settings.limits.max_trim_ppb
  }

  claim result == @position()

  // The evidence is up to date, unless it starts again.
  claim if @status.is_safe or @assurance.evidence != Evidence.new() {
    ended is some(last)
      and @assurance.evidence
        == (old @assurance.evidence).after(last.step, last.check.lateness(@settings.tolerance_ns))
  }

  claim if @status.is_safe and ended is some(last) {
    nearest = last.check.nearest_ns() else Int.max_value()
    (is_on_time(nearest, @settings)
        and (not last.is_by_backup or is_on_time_by_backup(last.check, @settings)))
      or (@status is :coasting
        and (nearest > @settings.tolerance_ns + 2000 or last.check.is_disputed))
  }

  claim if @status.is_safe and not (old @status).is_safe {
    @status is :locked and lock.has_run(@verdicts, @verdicts.size, @settings.lock_frames)
  }

  @assurance.update(ended, @settings)
  beat = @reference.tracker else {
    @progress.add(Finding.outside(), @settings, edit @verdicts)
    @status = :no_reference
    return none
  }

  position = steering.position(beat, @settings.cable_delay_ns)
  is_right_format = frame.format == beat.format
  is_in_range = position.matching_trim.abs() <= @settings.limits.max_trim_ppb

  // The last frame has to be measured as within tolerance, and this one predicted to be.
  seems_in_step = is_right_format and is_in_range and is_close(position, @settings)
  var finding = if seems_in_step and ended is some(last) {
    examine(last, frame, beat, position, @assurance, @settings)
  } else {
    Finding.outside()
  }

  // A sign of twice the rate holds up a new lock, but doesn't end one.
  if not @status.is_safe and @reference.may_be_faster() { finding.is_sure = false }
  @progress.add(finding, @settings, edit @verdicts)

  // The reference may have moved, and then the earlier frames say nothing of where it is.
  if finding.verdict is :outside { @assurance = Assurance.new() }

  @status = status_of(
    @progress.lock,
    has_beat: has_beat(@reference, @backup),
    is_stuck_in_format: @is_on_air and not is_right_format,
    is_in_range: is_in_range,
  )

  position
}

table status_of(lock: Lock, has_beat: Bool, is_stuck_in_format: Bool, is_in_range: Bool) -> Status {
  :holding(0) | _     | _     | _     => :locked
  :holding(_) | _     | _     | _     => :coasting
  :seeking(_) | false | _     | _     => :no_reference
  :seeking(_) | true  | true  | _     => :wrong_format
  :seeking(_) | true  | false | false => :out_of_range
  :seeking(_) | true  | false | true  => :locking
}

// Whether pulses are arriving on the beat, from the main or from a backup that stands in.
fn has_beat(main: Reference, backup: Backup) -> Bool {
  main.tracker is some(beat) and (not beat.tally.is_in_doubt() or backup.is_keeping_time())
}

// Weighs the frames that ended as `next` began. `assurance` has already taken them in.
fn examine(
  ended: Ended,
  next: Frame,
  beat: Tracker,
  position: Position,
  assurance: Assurance,
  settings: Settings,
) -> Finding {
  verdict = measure(ended, next, position, settings)
  miscount_ns = ended.check.miscount_ns(next.trim, position.matching_trim)
  Finding {
    verdict,
    frames: ended.step.frames,
    is_sure: assurance.is_sure(beat, position, miscount_ns, settings),

    // This takes a square root, so it's only worked out when a pulse was lost.
    max_coast: if verdict is :unmeasured {
      assurance.coast_limit(beat, position, settings)
    } else {
      0
    },
    on_time: ended.on_time_delays(miscount_ns, settings),
  }
}

// What the pulses show of the frame that ended as `next` began.
fn measure(ended: Ended, next: Frame, position: Position, settings: Settings) -> Verdict {
  jitter_ns = ended.jitter_ns(settings)
  verdict = ended.check.verdict(settings.tolerance_ns, jitter_ns, next.trim, position.matching_trim)

  // A stray may land just where a frame's own pulse should. So the loop has to agree, by working
  // back from the frame that's beginning.
  slip = ended.step.ticks - ended.step.frames * position.period
  tolerance = tolerance_of(settings)
  worst_by_loop = (position.lateness - slip).abs() + max_jitter(tolerance)
  if verdict is :within and worst_by_loop > tolerance { return :outside }

  // If a call was missed, then a frame went by unseen, and it can't be part of a run.
  is_one_frame = ended.step.frames == 1
    and timestamps.ns_between(ended.check.start, next.start) is some(length)
    and formats.fits(next.format, length * ticks_per_ns)

  if verdict is :within and not is_one_frame { :unmeasured } else { verdict }
}

// Whether the frame in progress, which was safe, would have been by these settings.
fn is_still_safe(
  latest: FrameCheck?,
  coasted: Int,
  assurance: Assurance,
  main: Reference,
  settings: Settings,
) -> Bool {
  check = latest else return false
  beat = main.tracker else return false
  position = steering.position(beat, settings.cable_delay_ns)
  miscount_ns = check.miscount_ns(check.first_trim, position.matching_trim)
  assurance.is_sure(beat, position, miscount_ns, settings)
    and coasted <= assurance.coast_limit(beat, position, settings)
}
