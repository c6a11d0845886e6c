// A video timing driver, which pulls a camera into step with the studio's reference.

pub module

// This runs in a camera's frame interrupt, so nothing that the hardware reports may crash it.
must not panic

// This file is the interface. The steps of `on_frame` are in the first four of these, in order.
part reading, choice, judging, correcting, claim_terms

import ./driver/assurance { Assurance, is_vouched_for }
import ./driver/backup as backups { Backup }
import ./driver/echoes { EchoFilter }
import ./driver/ended { Ended }
import ./driver/evidence { Evidence }
import ./driver/format as formats { ticks_per_ns }
import ./driver/lock { Lock, Verdict }
import ./driver/passage { Passage }
import ./driver/progress { Finding, Progress }
import ./driver/reference { Reference }
import ./driver/settings as options { tolerance_of }
import ./driver/steering { Position, is_close }
import ./driver/timeline { Timeline, has_rhythm, shows_format }
import ./driver/timestamps { FrameCheck, PulseNs, max_pulses_per_frame }
import ./driver/tolerance as tolerances { max_jitter }
import ./driver/tracker { Tracker }

pub type Format = formats.Format
pub type Settings = options.Settings
pub type Limits = options.Limits
pub type Trim = options.Trim
pub type Pull = options.Pull
pub type Lines = options.Lines
pub type CableDelay = options.CableDelay
pub type ToleranceNs = tolerances.ToleranceNs
pub type LockFrames = lock.LockFrames
pub type CoastFrames = lock.CoastFrames
pub type BackupState = backups.State

// A camera's timing hardware. It has one clock, which the trim adjusts, and that drives both its
// frames and its timestamps. A timestamp counts that clock's nanoseconds from any start, and may
// wrap around, but only at 64 bits. A shorter counter has to be extended.
pub port Camera {
  frame() -> Frame

  // Removes the oldest timestamp from the queue of reference pulses that have arrived.
  next_pulse() -> u64?

  // These two take effect at once.
  set_trim(trim: Trim)
  set_format(format: Format)

  // Adds blank lines to the end of the frame in progress, or drops them if `lines` is negative. It
  // replaces any earlier request, so 0 cancels one. Each frame begins with none.
  set_extra_lines(lines: Int)
}

// A camera's second input, if it has one. It has its own queue, and is stamped by the same clock.
pub port BackupInput {
  // Removes the oldest timestamp from the queue of the backup's pulses.
  next_backup_pulse() -> u64?
}

// When the frame in progress began, and how the camera is set now.
pub data Frame { start: u64, format: Format, trim: Trim }

pub table Status | is_safe: Bool {
  // No steady pulses are arriving.
  no_reference   | false

  // The camera is on air in another format than the reference's, so it can't be corrected yet.
  wrong_format   | false

  // The trim can't make the camera's clock match the reference.
  out_of_range   | false
  locking        | false
  locked         | true

  // The camera was locked, and is running at the rate that it learned while pulses are lost.
  coasting       | true
}

// Drives one camera.
pub type Driver {
  pub readonly settings: Settings,
  pub readonly is_on_air: Bool,
  pub readonly status: Status = :no_reference,
  reference: Reference,
  backup: Backup,
  assurance: Assurance = Assurance.new(),
  progress: Progress = Progress.new(),

  // The frame that was in progress at the last call. Its pulse mostly arrives after that call.
  latest: FrameCheck? = none,

  // A pulse's echoes may not arrive until after the call that read it.
  echoes: EchoFilter = EchoFilter {},

  // The verdict on every frame so far. It's only for the proofs, and takes no memory.
  verdicts: ProofOnly<List<Verdict>> = proof_only([]),

  // What the backup showed of the last frame that ended, if it timed that in place of the main.
  stand_in: ProofOnly<FrameCheck?> = proof_only(none),
}
  // A camera is only safe after the required run, with no frame out of tolerance since.
  claim @status.is_safe == (@progress.lock is :holding(_))
  claim lock.is_earned(@progress.lock, @verdicts, @settings.lock_frames, @settings.coast_frames)

  // It also takes evidence, which proved.stet shows to be sound.
  claim if @status.is_safe {
    @latest is not none and is_vouched_for(@assurance.evidence, @settings)
  }
  claim if @latest is some(check) { check.cable_delay_ns == @settings.cable_delay_ns }
  claim @backup.settings == @settings

// `is_on_air` has no default, since a driver may be restarted while its camera is live.
pub fn Driver.new(settings: Settings, is_on_air: Bool) -> Driver {
  claim result.settings == settings and result.is_on_air == is_on_air and result.verdicts.is_empty()
  claim result.backup.is_idle()

  reference = Reference.new(tolerance_of(settings))
  Driver { settings, is_on_air, reference, backup: Backup.new(settings) }
}

// The reference's format, once it's been recognized.
pub fn Driver.format(self) -> Format? { @reference.format() }

pub fn Driver.backup_state(self) -> BackupState { @backup.state() }

// How late the backup generator is against the main, once it's ready. It's within half a frame.
pub fn Driver.backup_offset_ns(self) -> Int? { @backup.offset_ns() }

// Call this before the switcher cuts to the camera. It cancels any step that's under way.
pub fn Driver.go_on_air(edit self) uses Camera {
  claim identical(self, Driver { ..old self, is_on_air: true })
  claim Camera.set_extra_lines(0) called
  claim before Camera.set_extra_lines(lines) { lines == 0 }
  claim never uses Camera except [Camera.set_extra_lines]

  @is_on_air = true
  Camera.set_extra_lines(0)
}

// Call this after the switcher has cut away.
pub fn Driver.go_off_air(edit self) {
  claim identical(self, Driver { ..old self, is_on_air: false })

  @is_on_air = false
}

// Changes the main cable's delay, between any two other calls. Raising it makes frames begin
// earlier, from the next `on_frame` on. If the frame in progress may be out of tolerance by the new
// delay, the camera stops being safe at once.
pub fn Driver.set_cable_delay(edit self, delay_ns: CableDelay) uses nothing {
  spec later = (delay_ns - old @settings.cable_delay_ns) * ticks_per_ns
  claim @settings == Settings { ..old @settings, cable_delay_ns: delay_ns }
  claim if later == 0 { identical(self, old self) }

  // Nothing that it has learned is lost, and no pulse is moved.
  claim identical(@reference, old @reference) and @is_on_air == old @is_on_air
  claim @verdicts == old @verdicts and @echoes == old @echoes
  claim @backup_state() == (old self).backup_state() and identical(@backup.meter, old @backup.meter)
  claim @latest?.start == (old @latest)?.start
    and @latest?.arrival_ns() == (old @latest)?.arrival_ns()

  // It never makes a camera safe, or leaves one safe on evidence that's by the old delay.
  claim if @status.is_safe {
    @status == old @status and @assurance.evidence == (old @assurance.evidence).shifted(later)
  }

  // One that has had no frame is just like a new driver.
  claim if identical(old self, Driver.new(old @settings, @is_on_air)) {
    identical(self, Driver.new(@settings, @is_on_air))
  }

  longer_ns = delay_ns - @settings.cable_delay_ns
  if longer_ns == 0 { return }

  @settings.cable_delay_ns = delay_ns
  if edit @latest is some(check) { check.set_cable_delay(delay_ns) }
  @assurance.shift(longer_ns * ticks_per_ns)
  @backup.set_cable_delay(delay_ns)

  match @progress.lock {
    :seeking(_) => if not @progress.has_run_by(delay_ns) { @progress.restart() }
    :holding(coasted) => if not is_still_safe(@latest, coasted, @assurance, @reference, @settings) {
      @progress.restart()

      // It was safe, so its format and its rate are right.
      @status = status_of(
        @progress.lock,
        has_beat: has_beat(@reference, @backup),
        is_stuck_in_format: false,
        is_in_range: true,
      )
    }
  }
}

// Call this in place of `on_frame` if the camera has a second input.
pub fn Driver.on_frame_with_backup(edit self) -> Status uses Camera, BackupInput {
  // It only reaches the camera through one call of `on_frame`, whose claims cover both inputs.
  claim never uses Camera except [Driver.on_frame]
  claim Driver.on_frame.calls.size == 1 and result == @status
  claim @is_on_air == old @is_on_air and @settings == old @settings
  claim BackupInput.next_backup_pulse.calls.size <= 64
  claim terminates

  @backup.collect(() => BackupInput.next_backup_pulse())
  @on_frame()
}

// Call this as each frame begins. It reads the camera's pulses, corrects it, and returns its
// status.
pub fn Driver.on_frame(edit self) -> Status uses Camera {
  claim @is_on_air == old @is_on_air and @settings == old @settings and result == @status
  claim terminates

  // Each frame that goes by adds a verdict, whether or not the driver was called for it.
  spec judged = (old @verdicts).size
  claim @verdicts.size >= judged and @verdicts[..judged] == old @verdicts
  claim (@verdicts == old @verdicts)
    == (last Camera.frame returned now and (old @latest)?.start == now.start)
  claim if result.is_safe {
    old @latest is some(check)
      and last Camera.frame returned now
      and timestamps.is_covered(check.start, now.start, now.format, @verdicts.size - judged)
  }

  // It's only `within` if a pulse really came on time, with room left for its jitter.
  claim if @verdicts[judged..].has(:within) {
    @verdicts.size == judged + 1
      and old @latest is some(check)
      and last Camera.frame returned now
      and match @stand_in {
        none => had_pulse_within(check, (old self).cable(now))
        some(seen) => is_on_time_by_backup(seen, @settings)
      }
      and is_next_frame(check.start, now)
  }

  // A frame that was measured as out of tolerance ends the lock, and isn't taken for a lost pulse,
  // unless an echo was nearer.
  claim if result.is_safe and @verdicts.size > judged and @stand_in is none {
    old @latest is some(check)
      and last Camera.frame returned now
      and (had_pulse_within(check, (old self).cable(now))
        or (result is :coasting and had_no_pulse(check, (old self).cable(now)))
        or (result is :coasting and had_nearer_echo(check, (old self).cable(now))))
  }

  claim if result.is_safe and @verdicts.size > judged and @stand_in is some(seen) {
    is_on_time_by_backup(seen, @settings)
      or (result is :coasting and seen.pulse_ns(@settings.tolerance_ns) is none)
  }

  // Only a backup that was ready, and still is, stands in. It does so by its own pulses, and never
  // while the main is clean.
  claim if @verdicts.size > judged and @stand_in is some(seen) {
    (old @backup).is_ready()
      and @backup.is_ready()
      and old @latest is some(check)
      and seen.start == check.start
      and last Camera.frame returned now
      and (old @backup).has_shown(seen, now.start)
      and not @reference.is_clean()
  }

  // A camera with one input never has a backup, so the main times every frame.
  claim if (old @backup).is_idle() {
    identical(@backup, old @backup) and (@verdicts == old @verdicts or @stand_in is none)
  }

  // A frame only counts toward ready if the camera was safe as it began.
  claim @backup.pairs() <= (old @backup).pairs() + Int((old @status).is_safe)

  // Unless the evidence starts again, it takes in the frames and the pulse that the camera
  // reported, and allows for a call that was up to 1 ms late.
  claim if @verdicts.size > judged and (result.is_safe or @assurance.evidence != Evidence.new()) {
    old @latest is some(check) and last Camera.frame returned now and any ended: Ended {
      (@stand_in == ended.check
          or (@stand_in is none and is_true_check(ended.check, check, (old self).cable(now))))
        and check.is_true_step(ended.step, now.start, now.format, now.trim)
        and @assurance.evidence == (old @assurance.evidence).after(
          ended.step,
          ended.check.lateness(@settings.tolerance_ns),
        )
    }
  }

  // A lock that has ended, for whatever reason, takes a whole new run.
  claim if result.is_safe and not (old @status).is_safe {
    result is :locked and lock.has_run(@verdicts, @verdicts.size, @settings.lock_frames)
  }

  // A second call in one frame changes nothing, and leaves the pulses for the next.
  claim if @verdicts == old @verdicts {
    identical(self, old self) and Camera.next_pulse never called
  }

  // Any other reads them all, unless there's a flood, and measures the new frame against them.
  claim @verdicts == old @verdicts or has_read_all()
  claim @verdicts == old @verdicts
    or (last Camera.frame returned now
      and @latest is some(check)
      and is_true_check(check, unheard(now, @settings), (old self).cable(now))
      and @echoes == filter_after(Camera.next_pulse.calls, (old self).cable(now)))

  // A safe camera is in the format that's reported for the reference, and no other is ever set.
  claim if result.is_safe and @verdicts.size > judged {
    last Camera.frame returned now and @format() == now.format
  }

  claim every Camera.set_format(format) returned _ { @format() == format }

  // The format only changes when the camera has had four pulses in a row in the new one. With the
  // law in proved.stet, that rules out a lone stray.
  claim @verdicts == old @verdicts
    or (last Camera.frame returned now and is_timeline_after(@heard(), old self, now))
  claim has_earned_format(self, old self)

  // The picture is only disturbed while it's off air, and isn't called safe.
  claim before Camera.set_extra_lines(_) { not old @is_on_air }
  claim before Camera.set_format(_) { not old @is_on_air }
  claim if result.is_safe {
    Camera.set_extra_lines never called and Camera.set_format never called
  }

  // On air, the trim takes at most one small step in a frame.
  claim Camera.set_trim.calls.size <= 1
  claim if @verdicts == old @verdicts { Camera.set_trim never called }
  claim before Camera.set_trim(trim) {
    not old @is_on_air
      or (last Camera.frame returned now
        and (trim - now.trim).abs() <= old @settings.on_air_step_ppb)
  }

  // And it keeps near the rate that the loop has learned, in any format.
  claim if @is_on_air and Camera.set_trim.calls is [call] {
    last Camera.frame returned now
      and @position() is some(position)
      and steering.keeps_pull_limit(position.matching_trim, now.trim, call.args.trim, @settings)
  }

  // A safe camera may be cut to at any moment, so it's never left with a pull that would carry it
  // past the reference once its trim can only change gently.
  claim if result.is_safe and not @is_on_air and @verdicts.size > judged {
    @position() is some(position)
      and Camera.set_trim.calls is [call]
      and steering.is_fit_for_air(position, call.args.trim, @settings)
  }

  // The hardware's limits are kept, unless the trim was already beyond them.
  claim before Camera.set_extra_lines(lines) {
    -(old @settings.limits.max_lines_dropped) <= lines <= old @settings.limits.max_lines_added
  }

  claim before Camera.set_trim(trim) {
    trim.abs() <= old @settings.limits.max_trim_ppb
      or (last Camera.frame returned now and trim.abs() < now.trim.abs())
  }

  frame = Camera.frame()

  // A second call in one frame mustn't count toward the lock, or take a second step.
  if @latest?.start == frame.start { return @status }

  main = @read_pulses(frame)
  ended = if @backup.is_idle() { main } else { @choose_input(main, frame) }
  @stand_in = proof_only(stand_in_for(ended))
  if @judge(ended, frame) is some(position) and @reference.tracker is some(tracker) {
    @correct(frame, tracker.format, position)
  }

  @status
}
