// The camera's second input, which has a reference of its own.
//
// Once its offset is known, each of its pulses is moved to where the main's would have been, and so
// can check a frame just as the main's does.
//
// The offset that's kept is from the main's pulse as it reaches the camera, so it doesn't depend on
// what the main cable's delay is said to be. That's added when it's reported.

import ./echoes { EchoFilter }
import ./format as formats { Format, ticks_per_ns }
import ./meter { Meter, Offset }
import ./passage { Passage }
import ./reference { Reference }
import ./rhythm { OddRhythm }
import ./settings { CableDelay, Settings, Trim, tolerance_of }
import ./timers { Timers }
import ./timestamps { FrameCheck, max_pulses_per_frame }
import ./tolerance { window }
import ./tracker { Time, Tracker }

pub type State = absent | measuring | ready | mismatched | in_use

// A frame, checked against the backup's pulses less this offset.
pub data Sighting { check: FrameCheck, offset: Offset }

pub type Backup {
  pub readonly settings: Settings,
  reference: Reference,
  echoes: EchoFilter = EchoFilter {},
  odd_rhythm: OddRhythm,
  pub readonly meter: Meter,

  // The main's format at the last call, which is the one that the offset was measured in.
  main_format: Format? = none,

  // The pulses that have been taken from the camera, and are waiting for the frame's start.
  inbox: [u64; max_pulses_per_frame] = [0; max_pulses_per_frame],
  waiting: Int where 0 <= it <= max_pulses_per_frame = 0,

  // The frame that was in progress at the last call.
  latest: Sighting? = none,
  timers: Timers = Timers.new(),
  is_other_format: Bool = false,

  // This lasts through an outage of the backup's own, when it's reported as absent.
  pub readonly is_in_use: Bool = false,
}

pub fn Backup.new(settings: Settings) -> Backup {
  tolerance = tolerance_of(settings)
  Backup {
    settings,
    reference: Reference.new(tolerance),
    odd_rhythm: OddRhythm.new(tolerance),
    meter: Meter.new(tolerance),
  }
}

pub fn Backup.state(self) -> State {
  if @is_absent() {
    :absent
  } else if @is_ready() {
    if @is_in_use { :in_use } else { :ready }
  } else if @is_other_format or @meter.is_drifting {
    :mismatched
  } else {
    :measuring
  }
}

pub fn Backup.is_ready(self) -> Bool { @meter.is_ready() }

fn Backup.is_absent(self) -> Bool { @timers.is_silent() }

// Whether there's nothing to do, as on a camera with one input.
pub fn Backup.is_idle(self) -> Bool { @waiting == 0 and @is_absent() and not @is_ready() }

pub fn Backup.offset_ns(self) -> Int? {
  claim if result is some(ns) {
    @is_ready()
      and @reference.format() is some(format)
      and 2 * ns.abs() * format.frames <= format.seconds * 1_000_000_000
  }

  // It's the measured offset with the delay that's set now, to the nanosecond, less whole frames.
  claim if result is some(ns)
      and @meter.offset is some(offset)
      and @reference.format() is some(format) {
    any frames in -2..=2 {
      (
        ns * ticks_per_ns
          - offset
          - @settings.cable_delay_ns * ticks_per_ns
          + frames * formats.period(format)
      ).abs() < ticks_per_ns
    }
  }

  if not @is_ready() { return none }

  // One of about half a frame is kept on one side, even if it's measured as just over.
  period = formats.period(try @reference.format())
  offset = try @meter.offset + @settings.cable_delay_ns * ticks_per_ns
  ((offset + period / 2).floor_mod(period) - period / 2) / ticks_per_ns
}

// Takes a new delay for the main's cable.
pub fn Backup.set_cable_delay(edit self, delay_ns: CableDelay) {
  @settings.cable_delay_ns = delay_ns
  if edit @latest is some(seen) { seen.check.set_cable_delay(delay_ns) }
}

// Keeps the pulses that `next_pulse` gives, until it has no more or there's no room.
pub fn Backup.collect(edit self, next_pulse: fn() -> u64?) {
  claim identical(self, Backup { ..old self, inbox: @inbox, waiting: @waiting })

  while @waiting < max_pulses_per_frame {
    decreases max_pulses_per_frame - @waiting

    @inbox[@waiting] = next_pulse() else break
    @waiting += 1
  }
}

// Passes the waiting pulses to the backup's reference, under the same rules as the main's. Returns
// what they show of the frame that just ended, if there was an offset to look for them by.
pub fn Backup.read_pulses(edit self, passage: Passage) -> Sighting? {
  claim identical(@meter, old @meter)
  claim if result is some(seen) {
    seen.check.start == passage.from and (old self).has_shown(seen.check, passage.to)
  }

  claim if @latest is some(seen) {
    (old self).has_heard(seen.check, none, old @waiting, passage.to)
  }

  var previous = @latest.take()
  if previous?.check.start != passage.from { previous = none }
  if @meter.offset is some(offset) {
    check = FrameCheck.new(passage.to, @settings.cable_delay_ns, passage.trim)
    @latest = Sighting { check, offset }
  }

  passage.begin(edit @reference, @settings)
  var had_beat = false
  for i in 0..@waiting {
    invariant @echoes == (old self).filter_after(i, passage.to)

    if @hear(@inbox[i], passage, edit previous) { had_beat = true }
  }

  passage.finish(edit @reference, @settings)

  // While it's in use, it keeps its offset even if it has only strays.
  @timers.advance(
    passage,
    had_pulse: @waiting > 0,
    had_beat: had_beat or @is_in_use,
    settings: @settings,
  )
  @waiting = 0
  previous
}

// Takes one timestamp, for the frame that just ended and the one that's beginning. Returns whether
// it was a pulse on the backup's beat.
fn Backup.hear(edit self, stamp: u64, passage: Passage, edit previous: Sighting?) -> Bool {
  last_pulse = @reference.last_pulse
  is_echo = match passage.hear(stamp, edit @echoes, edit @reference, @settings) {
    :pulse(some(ticks)) => {
      if last_pulse is some(last) { @odd_rhythm.hear_gap(ticks - last) }
      false
    }
    :dispute => true
    :pulse(none) | :echo => return false
  }

  own = @reference.tracker else return false
  if edit previous is some(frame) { frame.hear(stamp, is_echo, own, passage.trim, @settings) }
  if edit @latest is some(frame) { frame.hear(stamp, is_echo, own, passage.trim, @settings) }
  not is_echo and @is_on_its_beat()
}

// Takes a pulse, or an echo that disputes one. The camera's clock had this trim while it waited.
fn Sighting.hear(
  edit self,
  pulse: u64,
  is_echo: Bool,
  tracker: Tracker,
  trim: Trim,
  settings: Settings,
) {
  claim @check.start == old @check.start
  claim @check.nearest_ns() == old @check.nearest_ns() or not is_echo

  untrimmed = arrival_gap(@offset, tracker, settings)
  counted = untrimmed + untrimmed * trim / 1_000_000_000
  moved = pulse -% u64.wrap((counted + ticks_per_ns / 2).floor_div(ticks_per_ns))
  if is_echo { @check.dispute(moved) } else { @check.hear(moved) }
}

// How long after the main's pulse the backup's arrives, by the untrimmed clock.
fn arrival_gap(offset: Offset, tracker: Tracker, settings: Settings) -> Time {
  tracker.by_clock(offset + settings.backup_cable_delay_ns * ticks_per_ns)
}

// Weighs the backup against the main, once both have been read. `is_locked` says that the main's
// pulse has kept the camera locked through the frame that just ended.
pub fn Backup.compare(
  edit self,
  main: Reference,
  check: FrameCheck?,
  sighting: Sighting?,
  is_locked: Bool,
) {
  claim @pairs()
    <= (old self).pairs() + Int(is_locked and check is not none and sighting is not none)
  claim if main.is_steady() { not @is_in_use }

  // It's never ready in another format than the main's.
  claim if @is_ready() and main.format() is some(wanted) {
    (@reference.format() else wanted) == wanted
  }

  // The order matters. A silent backup is only kept if it's in use or the main is gone too, so that
  // is settled first. One that's forgotten leaves no format to judge.
  @watch_main(main)
  @forget_if_gone(main)
  @judge_format(main.format())

  // Beats can only be compared in one format. That comes before the pair, whose pulse was looked
  // for by the old offset, and so mustn't count if there has been a jump.
  if not @is_other_format { @compare_beats(main, is_locked) }
  if check is some(main_check) and sighting is some(seen) {
    @hear_pair(main_check, seen, is_locked)
  }

  // Any of those steps may have dropped the measurement.
  if @meter.offset is none { @latest = none }
  if not @is_ready() { @is_in_use = false }
}

// A ready backup is in use from when the main's beat is in doubt until the main has shown it again.
fn Backup.watch_main(edit self, main: Reference) {
  if main.is_steady() or (main.tracker is some(beat) and beat.tally.has_hit_four()) {
    @is_in_use = false
  } else if not @is_in_grace() and (main.tracker?.tally.is_in_doubt() else true) {
    @is_in_use = @is_ready()
  }
}

// One that was ready when the main stopped is waited for. Any other may be replaced by another
// generator, and strays alone don't keep it ready.
fn Backup.forget_if_gone(edit self, main: Reference) {
  if @is_ready() and (@is_in_use or not has_hit(main)) { return }
  if @is_absent() { self = Backup.new(@settings) } else if @timers.is_off_beat() { @meter.forget() }
}

fn has_hit(reference: Reference) -> Bool {
  reference.tracker is some(found) and found.tally.has_hit()
}

// Notes whether it's in another format than the main's, and measures it afresh after any change.
fn Backup.judge_format(edit self, main_format: Format?) {
  if @reference.is_steady() { @odd_rhythm.clear() }
  @is_other_format = main_format is some(wanted)
    and (@odd_rhythm.is_found or (@reference.format() else wanted) != wanted)

  // An offset from another format may still fit the beat, but be over a frame long. The pulse that
  // it points to would then be read too late, or too soon, to time its frame.
  if @is_other_format or main_format != @main_format {
    @meter = Meter.new(tolerance_of(@settings))
    @main_format = main_format
  }
}

// Takes a first guess at the offset from the two loops, or else checks that they still agree on it.
fn Backup.compare_beats(edit self, main: Reference, is_locked: Bool) {
  beat = main.tracker else return
  own = @reference.tracker else return
  if @meter.offset is some(offset) {
    @look_for_jump(offset, beat, own)
  } else if is_locked and own.tally.has_hit() {
    @start_measuring(beat, own)
  }
}

// How much more than `offset` the two loops are apart.
fn Backup.excess(self, offset: Offset, beat: Tracker, own: Tracker) -> Int {
  beat.after_nearest_beat(own.due - arrival_gap(offset, beat, @settings))
}

fn Backup.start_measuring(edit self, beat: Tracker, own: Tracker) {
  // The first guess is by the camera's clock, and the second takes out its error.
  in_step = -@settings.cable_delay_ns * ticks_per_ns
  rough = Offset.of(in_step + @excess(in_step, beat, own)) else return
  @meter.start(Offset.of(rough + @excess(rough, beat, own)) else return)
}

// The two loops are brought together in every frame. So they only part by much when four pulses in
// a row have started one somewhere else, and by up to its window when it has learned from a stray.
fn Backup.look_for_jump(edit self, offset: Offset, beat: Tracker, own: Tracker) {
  if beat.tally.is_in_doubt() { return }
  later = @excess(offset, beat, own)

  // Until it's ready, a stray may have thrown both loops, and the first to start again is right. So
  // a small move is left for the pairs to show, as it is after a miscount.
  is_sure = @is_ready() and not @timers.is_unsettled() and (beat.tally.is_new or own.tally.is_new)
  tolerance = tolerance_of(@settings)
  limit = if is_sure { tolerance } else { window(tolerance) }
  if later.abs() > limit { @meter.hear_move(later) }
}

fn Backup.hear_pair(edit self, check: FrameCheck, sighting: Sighting, is_locked: Bool) {
  if @is_ready() and @timers.is_unsettled() { return }
  main_ns = check.pulse_ns(@settings.tolerance_ns) else {
    // However many strays a dead main has, they don't add up to a move.
    if @is_in_use { @meter.forget_outliers() }
    return
  }

  own_ns = sighting.check.pulse_ns(@settings.tolerance_ns) else return
  seen = Offset.of(sighting.offset + (own_ns - main_ns) * ticks_per_ns) else return
  @meter.hear_pair(seen, counts: is_locked and not @is_in_use)
}

// Has the backup's loop carry on from the main's, so that it's as good as that one.
pub fn Backup.follow(edit self, main: Reference) {
  if @meter.offset is some(offset) and main.tracker is some(beat) {
    @reference.follow(beat, arrival_gap(offset, beat, @settings))
  }
}

// The reverse, for a frame that the backup times.
pub fn Backup.lead(self, edit main: Reference) {
  claim main.format() == (old main).format() and identical(main.heard, (old main).heard)
  claim main.is_clean() == (old main).is_clean()

  if @meter.offset is some(offset) and @reference.tracker is some(own) {
    main.follow(own, -arrival_gap(offset, own, @settings))
  }
}

// Where its loop puts the main's beat.
pub fn Backup.main_beat(self) -> Tracker? {
  own = try @reference.tracker
  var beat = copy own
  beat.follow(own, -arrival_gap(try @meter.offset, own, @settings))
  beat
}

pub fn Backup.is_in_grace(self) -> Bool { @timers.is_in_grace() }

// Whether a frame is the backup's to time, unless only the main has a good pulse for it.
pub fn Backup.is_leading(self) -> Bool {
  @is_in_use and not @is_absent() and @reference.tracker is not none
}

// Whether it's in use, and its own pulses are arriving.
pub fn Backup.is_keeping_time(self) -> Bool {
  @is_in_use and @reference.tracker is some(own) and not own.tally.is_in_doubt()
}

// Whether the last pulse that it gave was where it was expected.
pub fn Backup.is_on_its_beat(self) -> Bool {
  @reference.tracker is some(own) and not own.tally.has_strayed()
}

// These terms are for the call at the start of the frame at `start`, which reads the waiting
// pulses.

// Whether `check`, of the frame that just ended, only has a pulse that the backup really gave.
pub spec fn Backup.has_shown(self, check: FrameCheck, start: u64) -> Bool {
  @latest is some(before) and @has_heard(check, before.check.nearest_ns(), @waiting, start)
}

// Whether a check's pulse is as it was before, unless one of the first `count` isn't an echo.
spec fn Backup.has_heard(self, check: FrameCheck, before_ns: Int?, count: Int, start: u64) -> Bool {
  check.nearest_ns() == before_ns or any i in 0..min(count, max_pulses_per_frame) {
    not @filter_after(i, start).is_echo(@inbox[i], @settings.tolerance_ns)
  }
}

spec fn Backup.filter_after(self, count: Int, start: u64) -> EchoFilter {
  if not (0 < count <= max_pulses_per_frame) { return @echoes }
  @filter_after(count - 1, start).after(@inbox[count - 1], start, @settings.tolerance_ns)
}

pub spec fn Backup.pairs(self) -> Int { @meter.pairs }
