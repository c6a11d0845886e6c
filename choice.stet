// Chooses the input that times each frame, for a camera that has two.

part of genlock

// Reads the backup, and returns the frame that just ended as the input that's to time it saw it.
// The other input's loop then carries on from that one's.
fn Driver.choose_input(edit self, main: Ended?, frame: Frame) -> Ended? {
  claim identical(self, Driver { ..old self, reference: @reference, backup: @backup })
  claim @format() == (old self).format() and identical(@heard(), (old self).heard())
  claim @backup.pairs() <= (old @backup).pairs() + Int(@status.is_safe)

  // Unless the backup stands in, nothing that it has heard reaches the rest of the driver.
  claim (result == main and identical(@reference, old @reference))
    or (main is some(ended)
      and result is some(chosen)
      and chosen.is_by_backup
      and chosen.step == ended.step
      and chosen.check.start == ended.check.start
      and (old @backup).is_ready()
      and @backup.is_ready()
      and (old @backup).has_shown(chosen.check, frame.start)
      and not (old @reference).is_clean()
      and not @reference.is_clean())

  was_ready = @backup.is_ready()
  sighting = @backup.read_pulses(Passage {
    from: main?.check.start else frame.start,
    to: frame.start,
    trim: frame.trim,
    step: main?.step,
  })

  is_main_good = main is some(ended) and @is_good(ended, @reference.tracker, frame)
  @backup.compare(@reference, main?.check, sighting, is_locked: is_main_good and @status.is_safe)

  if main is some(ended) and sighting is some(seen) and was_ready and @backup.is_ready() {
    backup = Ended { check: seen.check, step: ended.step, is_by_backup: true }
    if @prefers_backup(ended, is_main_good, backup, frame) {
      @backup.lead(edit @reference)
      return backup
    }
  }

  @backup.follow(@reference)
  main
}

fn Driver.prefers_backup(
  self,
  main: Ended,
  is_main_good: Bool,
  backup: Ended,
  frame: Frame,
) -> Bool {
  claim if result and @reference.is_clean() { @backup.is_in_use }

  is_leading = @backup.is_leading()
  if not is_leading and (is_main_good or @backup.is_in_grace()) { return false }

  is_backup_good = @is_good(backup, @backup.main_beat(), frame)
  main_ns = main.check.pulse_ns(@settings.tolerance_ns)
  backup_ns = backup.check.pulse_ns(@settings.tolerance_ns)
  if not is_leading { return is_backup_good and @may_overrule(main_ns, backup_ns) }
  if is_backup_good or is_main_good { return is_backup_good }
  if backup_ns is not none or main_ns is none { return true }

  // Only the main has a pulse, and it's out. That ends the lock, unless it's plainly a stray.
  @backup.is_keeping_time() and @reference.tracker is some(beat) and not beat.tally.has_hit()
}

// Whether the backup's good pulse can be believed over a main that's there, but whose own pulse was
// lost or out.
fn Driver.may_overrule(self, main_ns: PulseNs?, backup_ns: PulseNs?) -> Bool {
  // If the two inputs agree, it's the camera that's out.
  if main_ns is some(main)
      and backup_ns is some(backup)
      and 2 * (main - backup).abs() <= @settings.tolerance_ns {
    return false
  }

  if not @reference.is_steady() { return true }

  // A stray on a main that has just died may keep up its rhythm. But a clean main's pulse is where
  // it was expected, unless the camera's own clock has jumped, and then the backup's is off too.
  not @reference.is_clean() and @status.is_safe and @backup.is_on_its_beat()
}

// Whether a frame's pulse would keep the camera locked, or else count toward its lock.
fn Driver.is_good(self, ended: Ended, beat: Tracker?, frame: Frame) -> Bool {
  if ended.check.pulse_ns(@settings.tolerance_ns) is none { return false }
  tracker = beat else return false
  position = steering.position(tracker, @settings.cable_delay_ns)
  if frame.format != tracker.format or not is_close(position, @settings) { return false }
  if measure(ended, frame, position, @settings) is not :within { return false }
  if not @status.is_safe { return true }

  var assurance = copy @assurance
  assurance.add(ended, @settings)
  miscount_ns = ended.check.miscount_ns(frame.trim, position.matching_trim)
  assurance.is_sure(tracker, position, miscount_ns, @settings)
}
