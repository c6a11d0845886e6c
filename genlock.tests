// These tests give the driver exact timestamps, and look at what it asks for. Those in tests/ close
// the loop with simulated cameras.

const frame_ns: u64 = 40_000_000

// A camera that ignores what it's told, apart from keeping it.
type ScriptedCamera {
  start: u64 = 1 << 40,
  format: Format = :fps_25,
  trim: Trim = 0,
  extra_lines: Int = 0,
  pulses: Deque<u64> = Deque(),
  backup_pulses: Deque<u64> = Deque(),
}

ScriptedCamera is Camera {
  fn frame(self) -> Frame { Frame { start: @start, format: @format, trim: @trim } }
  fn next_pulse(edit self) -> u64? { @pulses.pop_front() }
  fn set_trim(edit self, trim: Trim) { @trim = trim }
  fn set_format(edit self, format: Format) { @format = format }
  fn set_extra_lines(edit self, lines: Int) { @extra_lines = lines }
}

ScriptedCamera is BackupInput {
  fn next_backup_pulse(edit self) -> u64? { @backup_pulses.pop_front() }
}

type Bench { driver: Driver, camera: ScriptedCamera = ScriptedCamera {} }

fn Bench.new(settings: Settings = Settings {}, is_on_air: Bool = false) -> Bench {
  Bench { driver: Driver.new(settings, is_on_air) }
}

fn Bench.call(edit self) -> Status {
  with Camera = edit @camera { @driver.on_frame() }
}

// Ends a frame that had pulses this long after its start. The trim is put back, since it has no
// effect on these timestamps.
fn ScriptedCamera.pass_frame(edit self, main: [u64], backup: [u64]) {
  for pulse in main { @pulses.push_back(@start +% pulse) }
  for pulse in backup { @backup_pulses.push_back(@start +% pulse) }
  (@start, @trim, @extra_lines) = (@start +% frame_ns, 0, 0)
}

// Runs frames that each have these pulses, and returns the last status.
fn Bench.run(edit self, frames: Int, pulses: [u64]) -> Status {
  for _ in 0..frames {
    @camera.pass_frame(pulses, [])
    _ = @call()
  }

  @driver.status
}

fn locked_bench() -> Bench {
  var bench = Bench.new()
  expect bench.run(40, [0]) == :locked
  bench
}

test "lock is reported at the last frame of the run, and no sooner" {
  lock_frames = each(1, 5, 12)
  var bench = Bench.new(Settings { lock_frames, cable_delay_ns: 900 })
  expect bench.run(3, [900]) == :no_reference and bench.driver.format() is none
  for _ in 1..lock_frames { expect bench.run(1, [900]) == :locking }
  expect bench.run(1, [900]) == :locked and bench.driver.format() == :fps_25
}

test "the tolerance is measured from the end of the cable delay" {
  // Of the 500 ns, jitter may take 100, and twice that over a baseline of 18 frames is 11.1 more.
  (off_ns, status) = each((388, Status.locked), (389, :locking), (500, :locking), (501, :locking))
  var bench = Bench.new(Settings { cable_delay_ns: 2000 })
  expect bench.run(20, [u64(2000 + each(-1, 1) * off_ns)]) == status
}

test "a change of trim in a call that may have come late leaves less tolerance" {
  // The frame is 40,000,000 ns long untrimmed, but may be 20 ns off if the trim came 1 ms into it.
  var bench = Bench.new()
  expect bench.run(60, [380]) == :locked
  bench.camera.pulses.push_back(bench.camera.start + 380)
  bench.camera.start += 40_000_800
  bench.camera.trim = 20_000
  expect bench.call() == :locking
}

test "a clock that's 10 ppm off the reference leaves 10 ns less tolerance on a cable of 1 ms" {
  // The next frame slips 401 ns more, jitter may take 2 us, and twice that over 20 frames is 200
  // ns.
  (last_ns, status) = each((7399 - 10, Status.locked), (7399 - 9, :locking))
  var bench = Bench.new(Settings { cable_delay_ns: 1_000_000, tolerance_ns: 10_000 })
  for left in reverse 0..22 { _ = bench.run(1, [u64(1_000_000 + last_ns - 401 * left)]) }
  expect bench.driver.status == status
}

test "one frame that's measured out of tolerance ends the lock" {
  var bench = locked_bench()
  expect bench.run(1, [501]) == :locking
  expect bench.run(4, [0]) == :locking
  expect bench.run(1, [0]) == :locked
}

test "a pulse that's out of tolerance is only taken for a stray if it's over 2 us further out" {
  (off_ns, status) = each((501, Status.locking), (2500, :locking), (2501, :coasting))
  var bench = locked_bench()
  _ = bench.run(each(0, 1), [])

  // An early one is read by the call at the start of its frame, and a late one by the next call.
  if each(true, false) {
    _ = bench.run(1, [0, frame_ns - u64(off_ns)])
    expect bench.run(1, []) == status
  } else {
    expect bench.run(1, [u64(off_ns)]) == status
  }
}

// Runs a frame whose pulse is on time, but whose last pulse comes this long before the next
// frame's. So the two are read by different calls.
fn Bench.run_with_lead(edit self, lead_ns: u64) -> Status { @run(1, [0, frame_ns - lead_ns]) }

test "a pulse that's early, with an echo on the beat, counts as lost until there are four in a row" {
  var bench = locked_bench()
  (lead_ns, once_believed) = each((u64(300), Status.locked), (1000, :locking))
  expect bench.run_with_lead(lead_ns) == :locked
  for _ in 0..2 { expect bench.run_with_lead(lead_ns) == :coasting }
  expect bench.run(1, [0]) == :coasting
  expect bench.run(1, [0]) == :locked
  for _ in 0..4 { _ = bench.run_with_lead(lead_ns) }
  expect bench.run_with_lead(lead_ns) == once_believed
}

test "a stray doesn't leave the real pulse's echoes to pass for real" {
  var bench = Bench.new()
  expect bench.run(40, [0, 900]) == :locked
  expect bench.run(1, [0, 900, frame_ns - 19_900]) == :locked
  expect bench.run(1, [0, 900]) == :coasting
  expect bench.run(1, [0, 900]) == :locked
}

test "a stray before the real pulse doesn't move the loop, on a new lock either" {
  var bench = Bench.new()

  // Its cable has rung, but has stopped.
  _ = bench.run(4, [0, 900])
  expect bench.run(4, [0]) == :locked
  _ = bench.run_with_lead(390)
  expect bench.run(1, [0]) == :coasting and bench.camera.trim == 0
}

test "an echo isn't believed if its pulse may have found the queue full" {
  var bench = Bench.new()
  expect bench.run(40, [0, 300]) == :locked
  for _ in 0..4 {
    for pulse in [0, 300] {
      bench.camera.pulses.push_back(bench.camera.start + u64(pulse))
    }

    bench.camera.start += frame_ns
  }

  // This frame's pulse is lost. Its echo comes while the queue is being emptied, or just after.
  is_read_at_once = each(true, false)
  if is_read_at_once { bench.camera.pulses.push_back(bench.camera.start + 300) }
  expect bench.call() == :coasting
  expect bench.run(1, if is_read_at_once { [] } else { [300] }) == :coasting
  expect bench.run(1, [0, 300]) == :locked and bench.camera.trim == 0
}

test "it coasts for the set number of frames, and no more" {
  var bench = locked_bench()
  expect bench.run(25, []) == :coasting
  expect bench.run(1, [0]) == :locked
  expect bench.run(25, []) == :coasting
  expect bench.run(1, []) == :no_reference
  expect bench.run(4, [0]) == :locking
  expect bench.run(1, [0]) == :locked
}

test "just after it has locked, it coasts only as long as it has been listening" {
  var bench = Bench.new()
  expect bench.run(8, [0]) == :locked
  expect bench.run(8, []) == :coasting
  expect bench.run(1, []) == :no_reference
}

test "a camera that's already half its tolerance out coasts for less long" {
  var bench = Bench.new()
  expect bench.run(40, [250]) == :locked
  expect bench.run(11, []) == :coasting
  expect bench.run(1, []) == :no_reference
}

test "an early camera gets lines off air, and only a step of trim on air" {
  var off_air = Bench.new(), on_air = Bench.new(is_on_air: true)
  _ = off_air.run(4, [8_000_000])
  _ = on_air.run(4, [8_000_000])
  expect off_air.camera.extra_lines == 225
  expect on_air.camera.extra_lines == 0 and on_air.camera.trim == -1000
}

test "going on air cancels the step that's under way" {
  var bench = Bench.new()
  _ = bench.run(4, [8_000_000])
  with Camera = edit bench.camera { bench.driver.go_on_air() }
  expect bench.camera.extra_lines == 0
}

test "a wrong format is reported on air, and mended off air" {
  var bench = Bench.new(is_on_air: true)
  bench.camera.format = :fps_50
  expect bench.run(20, [0]) == :wrong_format and bench.camera.format == :fps_50
  bench.driver.go_off_air()
  expect bench.run(1, [0]) == :locking and bench.camera.format == :fps_25
}

test "a live camera in the wrong format isn't pulled, since it has no phase to aim at" {
  var bench = Bench.new(is_on_air: true)
  bench.camera.format = :fps_50
  expect bench.run(20, [8_000_000]) == :wrong_format and bench.camera.trim == 0
}

test "a camera at half the reference's rate has a pulse for every frame, but isn't safe" {
  var bench = each(Bench.new(), locked_bench())
  with Camera = edit bench.camera { bench.driver.go_on_air() }
  _ = bench.run(1, [0, frame_ns / 2])
  for _ in 0..40 { expect bench.run(1, [0, frame_ns / 2]) == :wrong_format }
  expect bench.driver.format() == :fps_50 and bench.camera.format == :fps_25
}

// A reference at 50 has a pulse halfway through a frame of 25, which may be the only one in it.
// Then some frames have just the pulse at their start.
data Mimicry { is_alone: Bool, frames: Int where 0 <= it <= 20 }

test "whichever pulses of 50 are lost, it never becomes safe at 25 within 16 frames of a sign of 50" (
  spells: List<Mimicry>,
) {
  var bench = Bench.new()
  _ = bench.run(4, [0])
  for spell in spells {
    sign: List<u64> = if spell.is_alone { [frame_ns / 2] } else { [0, frame_ns / 2] }
    for frame in 0..=spell.frames {
      was_safe = bench.driver.status.is_safe
      status = bench.run(1, if frame == 0 { sign } else { [0] })
      expect was_safe or not status.is_safe or frame >= 16
    }
  }
}

test "a halfway pulse holds up a lock for 16 frames, but not one that's over 2.5 us from halfway" {
  (off_ns, frames) = each((0, 16), (2500, 16), (2501, 2))
  var bench = Bench.new()
  _ = bench.run(5, [0])
  expect bench.run(1, [0, u64(20_000_000 + each(-1, 1) * off_ns)]) == :locking
  expect bench.run(frames - 1, [0]) == :locking
  expect bench.run(1, [0]) == :locked
}

test "a halfway pulse doesn't end a lock, but holds up the next if something else does" {
  var bench = locked_bench()
  expect bench.run(1, [0, frame_ns / 2]) == :locked
  expect bench.run(1, [501]) == :locking
  expect bench.run(14, [0]) == :locking
  expect bench.run(1, [0]) == :locked
}

test "calling again in the same frame does nothing" {
  var bench = Bench.new(is_on_air: true)
  _ = bench.run(4, [400])
  trim = bench.camera.trim
  for _ in 0..10 {
    expect bench.call() == :locking and bench.camera.trim == trim
  }
}

test "a frame that the driver wasn't called for breaks a run, but not a lock" {
  (frames, after) = each((7, Status.locking), (20, :coasting))
  var bench = Bench.new()
  _ = bench.run(frames, [0])
  bench.camera.pulses.push_back(bench.camera.start)
  bench.camera.start += frame_ns
  expect bench.run(1, [0]) == after
}

test "each frame that the driver wasn't called for counts toward the limit on coasting" {
  (last_pause, status) = each((4, Status.coasting), (5, :no_reference))
  var bench = locked_bench()
  for pause in [9, 9, last_pause] {
    bench.camera.start += u64(pause) * frame_ns
    _ = bench.run(1, [])
  }

  expect bench.driver.status == status
}

test "a pause of more than half a second ends the lock, even if its pulses were kept" {
  (pause, status) = each((11, Status.coasting), (12, :locking), (500, :locking))
  var bench = locked_bench()
  for _ in 0..pause {
    bench.camera.pulses.push_back(bench.camera.start)
    bench.camera.start += frame_ns
    if bench.camera.pulses.size > 32 { _ = bench.camera.pulses.pop_front() }
  }

  expect bench.run(1, [0]) == status
}

test "a counter that jumps ends the lock, until the reference is found again" {
  var bench = locked_bench()
  bench.camera.start = each(0, 1 << 41, u64.max_value() - 3 * frame_ns)
  expect bench.run(1, [0]) == :no_reference and bench.driver.format() == :fps_25
  expect bench.run(7, [0]) == :locked
}

test "a flood of pulses doesn't hold the driver up" {
  var bench = Bench.new()
  expect bench.run(1, List.filled(1000, u64(5))) == :no_reference
  expect bench.camera.pulses.size == 1000 - max_pulses_per_frame
}

test "a change of delay shows at once, and ends the lock at once if the frame may be out" {
  // Of the 500 ns, jitter may take 100, and twice that over a baseline of 38 frames is 5.3 more.
  (by_ns, status) = each((100, Status.locked), (394, :locked), (395, :locking), (2000, :locking))
  var bench = Bench.new(Settings { cable_delay_ns: 2000 })
  expect bench.run(40, [2000]) == :locked
  delay_ns = 2000 + each(-1, 1) * by_ns
  bench.driver.set_cable_delay(delay_ns)
  expect bench.driver.settings == Settings { cable_delay_ns: delay_ns }
  expect bench.driver.status == status and bench.driver.format() == :fps_25

  // A lock that has ended takes a whole new run.
  bench.driver.set_cable_delay(2000)
  expect bench.call() == status and bench.run(4, [2000]) == status
  expect bench.run(1, [2000]) == :locked
}

test "a run goes on through a change of delay, if its frames were all on time by the new one too" {
  (delay_ns, frames_left) = each((2100, 2), (1600, 2), (2101, 5), (1599, 5))
  var bench = Bench.new(Settings { cable_delay_ns: 2000 })
  _ = bench.run(40, [2000])
  _ = bench.run(1, [2450])
  _ = bench.run(1, [1700])
  _ = bench.run(2, [2000])
  bench.driver.set_cable_delay(delay_ns)
  expect bench.run(frames_left - 1, [1900]) == :locking
  expect bench.run(1, [1900]) == :locked
}

test "a change of delay can end coasting at once" {
  (lost, delay_ns, status) =
    each((20, 100, Status.coasting), (20, 250, :no_reference), (1, 600, :locking))
  var bench = locked_bench()
  expect bench.run(lost, []) == :coasting
  bench.driver.set_cable_delay(delay_ns)
  expect bench.driver.status == status
}

fn Bench.call_with_backup(edit self) -> Status {
  with Camera, BackupInput = edit @camera { @driver.on_frame_with_backup() }
}

// The same as `run`, for a camera with two inputs. Returns the backup's state too.
fn Bench.run_both(edit self, frames: Int, main: [u64], backup: [u64]) -> (Status, BackupState) {
  for _ in 0..frames {
    @camera.pass_frame(main, backup)
    _ = @call_with_backup()
  }

  (@driver.status, @driver.backup_state())
}

const ms: u64 = 1_000_000

test "the backup is absent with no second input, and once that has been silent for a second" {
  var bench = locked_bench()
  expect bench.driver.backup_state() == :absent
  expect bench.run_both(5, [0], []) == (:locked, :absent)
  expect bench.run_both(1, [0], [ms]) == (:locked, :measuring)
  expect bench.run_both(24, [0], []) == (:locked, :measuring)
  expect bench.run_both(1, [0], []) == (:locked, :absent)
}

test "a backup in another format is mismatched, and that's forgotten when it's unplugged" {
  var bench = locked_bench()
  expect bench.run_both(2, [0], [ms, 21 * ms]) == (:locked, :mismatched)
  expect bench.driver.format() == :fps_25
  expect bench.run_both(25, [0], []) == (:locked, :absent)
  expect bench.run_both(1, [0], [ms]) == (:locked, :measuring)
}

test "a backup alone gives neither a format nor a lock" {
  var bench = Bench.new()
  expect bench.run_both(500, [], [0]) == (:no_reference, :measuring)
  expect bench.driver.format() is none
}

test "a flood on the backup doesn't hold the driver up" {
  var bench = locked_bench()
  expect bench.run_both(1, [0], List.filled(1000, u64(5))).0 == :locked
  expect bench.camera.backup_pulses.size == 1000 - max_pulses_per_frame
}

// The backup's generator is 1 ms late, and the main's cable is the longer.
fn ready_bench() -> Bench {
  var bench = Bench.new(Settings { cable_delay_ns: 700, backup_cable_delay_ns: 200 })
  expect bench.run_both(120, [700], [ms + 200]) == (:locked, :ready)
  expect bench.driver.backup_offset_ns() == 1_000_000
  bench
}

test "only frames with both pulses count toward ready, and a lost one doesn't restart that" {
  var bench = locked_bench()

  // It takes four pulses to find the backup's beat, and a frame more to look for it there.
  _ = bench.run_both(5, [0], [ms])
  for _ in 0..99 {
    _ = bench.run_both(1, [0], [ms])
    _ = bench.run_both(1, [0], [])
  }

  expect bench.run_both(1, [], [ms]) == (:coasting, :measuring)
  expect bench.driver.backup_offset_ns() is none
  expect bench.run_both(1, [0], [ms]) == (:locked, :ready)
}

test "a backup that falls silent, or has only strays, for a second is measured afresh" {
  has_strays = each(false, true)
  var bench = ready_bench()
  expect bench.run_both(24, [700], []) == (:locked, :ready)
  _ = bench.run_both(1, [700], if has_strays { [9 * ms] } else { [] })
  expect bench.driver.backup_state() == if has_strays { :measuring } else { :absent }
  expect bench.run_both(100, [700], [ms + 200]) == (:locked, :measuring)
  expect bench.run_both(5, [700], [ms + 200]) == (:locked, :ready)
}

test "with the backup ready, a frame is only lost if it has neither pulse" {
  var bench = ready_bench()
  for _ in 0..each(0, 10) { _ = bench.run_both(1, [], [ms + 200]) }
  expect bench.run_both(1, [], [ms + 200]).0 == :locked
  expect bench.run_both(1, [700], []).0 == :locked
  expect bench.run_both(1, [], []).0 == :coasting
  expect bench.run_both(1, [], [ms + 200]).0 == :locked
}

test "the backup is in use from the main's third miss in a row until its fourth pulse in a row" {
  var bench = ready_bench()
  main = each<List<u64>>([700], [700, 9 * ms])
  expect bench.run_both(2, [], [ms + 200]) == (:locked, :ready)
  expect bench.run_both(1, [], [ms + 200]) == (:locked, :in_use)
  expect bench.run_both(3, main, [ms + 200]) == (:locked, :in_use)
  expect bench.run_both(1, [], [ms + 200]) == (:locked, :in_use)
  expect bench.run_both(3, main, [ms + 200]) == (:locked, :in_use)
  expect bench.run_both(1, main, [ms + 200]) == (:locked, :ready)
}

test "a backup that isn't ready times no frame" {
  var bench = locked_bench()
  expect bench.run_both(104, [0], [ms]) == (:locked, :measuring)
  expect bench.run_both(25, [], [ms]) == (:coasting, :measuring)
  expect bench.run_both(200, [], [ms]) == (:no_reference, :measuring)
}

test "the backup's pulse has a tenth less tolerance, for the error in its offset" {
  // That leaves 350 ns, and the rate's doubt takes 3 more.
  (off_ns, status) = each((u64(340), Status.locked), (351, :locking))
  var bench = ready_bench()
  _ = bench.run_both(10, [], [ms + 200])
  expect bench.run_both(1, [], [ms + 200 + off_ns]) == (status, :in_use)
}

test "a ready backup is found again after the counter jumps, whenever the main stopped" {
  var bench = ready_bench()
  _ = bench.run_both(each(0, 10), [], [ms + 200])
  bench.camera.start = 1 << 50
  expect bench.run_both(1, [], [ms + 200]).0 == :no_reference
  expect bench.run_both(14, [], [ms + 200]) == (:locked, :in_use)
  expect bench.run_both(4, [700], [ms + 200]) == (:locked, :ready)
}

test "a backup that stops with the main is waited for, until the main is back" {
  var bench = ready_bench()
  _ = bench.run_both(each(0, 23), [700], [])
  expect bench.run_both(100, [], []) == (:no_reference, :absent)
  if each(true, false) {
    expect bench.run_both(5, [], [ms + 200]) == (:locked, :in_use)
  } else {
    expect bench.run_both(5, [700], []) == (:locked, :absent)
    expect bench.run_both(1, [700], [ms + 200]) == (:locked, :measuring)
  }
}

test "a backup that had only strays while it was in use isn't measured afresh when the main is back" {
  var bench = ready_bench()
  _ = bench.run_both(10, [], [ms + 200])
  for frame in 0..50 {
    _ = bench.run_both(1, [], [9 * ms + u64(frame * frame * 9000)])
  }

  expect bench.run_both(5, [700], []) == (:locked, :ready)
}

test "while the backup is in use and its pulse is lost, the main's is only passed over as a plain stray" {
  (lost_before, off_ns, status) =
    each((0, u64(1000), Status.coasting), (0, 450, :locking), (3, 1000, :no_reference))
  var bench = ready_bench()
  _ = bench.run_both(10, [], [ms + 200])
  _ = bench.run_both(lost_before, [], [])
  expect bench.run_both(1, [700 + off_ns], []) == (status, :in_use)
}

test "a ready backup hides a move of the main until four pulses in a row show it" {
  var bench = ready_bench()
  for _ in 0..100 {
    expect bench.run_both(1, [], [ms + 200]).0 == :locked
    for _ in 0..3 { expect bench.run_both(1, [5 * ms], [ms + 200]).0 == :locked }
  }

  expect bench.run_both(1, [5 * ms], [ms + 200]) == (:locking, :measuring)
}
