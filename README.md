# genlock
A video timing driver that pulls a camera into step with the studio's reference, so that every camera's frames begin together. It recognizes the reference's format, allows for cable delay, and says when the camera is safe to cut to. It uses only integers, and its state has a fixed size.

- **Off air,** it sets the format and adds or drops blank lines to get within a line. Then a digital phase-locked loop trims the clock. With the defaults and a clean cable, that takes at most 12 frames after the fourth pulse.
- **On air,** it only trims the clock, and gently.
- **When pulses are lost,** it coasts at the rate that it has learned, and stays safe only while it can't yet have drifted out of tolerance.
- **At 25, 29.97 or 30,** a pulse that's halfway between two beats may be a sign of twice that rate, with pulses lost. So it keeps a camera from becoming safe for 16 frames. It doesn't end a lock.
- **On a cable that rings,** it keeps time by the real pulse, the first, and works as on a clean cable. Each pulse may have up to three echoes, from 100 ns to 20 us after it. Later echoes aren't supported.
- **With a backup reference** on a second input, it measures the backup's offset, and keeps to the main's beat by it whenever the main's pulses are missing.
- **While it runs,** its cable delay can be changed, to trim the camera's timing without starting over.

The formats are 23.98, 24, 25, 29.97, 30, 50, 59.94 and 60, with one pulse for each frame.

## Try it
Add the package with `stet add PATH_TO_THIS_FOLDER studio/genlock`. It comes with a simulated studio:

```stet
import studio/genlock { Settings }
import studio/genlock/simulator { CameraSetup, Studio }

fn main() {
  var studio = Studio.new(:fps_29_97)
  studio.run(7ms)  // The camera starts out of step, and its crystal is 40 ppm fast.
  settings = Settings { cable_delay_ns: 450 }
  camera = studio.add_camera(CameraSetup { settings, crystal_ppb: 40_000 })

  while not studio.status(camera).is_safe { studio.run(10ms) }
  studio.cut_to(camera)
  studio.watch(100ms, seen => Console.print("{seen.status.name}, {seen.error_ns} ns out"))
}
```

To make the cables ring, set `studio.noise.echoes_ns = [300, 600, 900]`.

demo/main.stet is a longer story, with three cameras, a dropout, a jump and a changeover to a backup. Build it with `stet build demo/main.stet -o tmp/demo`, and run tmp/demo.

## Drive your own camera
Provide the `Camera` port, which genlock.stet describes, and keep one `Driver` for each camera.

```stet
import studio/genlock { Camera, Driver, Format, Frame, Settings, Trim }

// A stand-in for your hardware's registers.
type Registers { frame: Frame, pulses: Deque<u64> = Deque(), extra_lines: Int = 0 }

Registers is Camera {
  fn frame(self) -> Frame { @frame }
  fn next_pulse(edit self) -> u64? { @pulses.pop_front() }
  fn set_trim(edit self, trim: Trim) { @frame.trim = trim }
  fn set_format(edit self, format: Format) { @frame.format = format }
  fn set_extra_lines(edit self, lines: Int) { @extra_lines = lines }
}

fn main() {
  var registers = Registers { frame: Frame { start: 0, format: :fps_25, trim: 0 } }
  var driver = Driver.new(Settings { cable_delay_ns: 450 }, is_on_air: false)
  for _ in 0..10 {
    registers.pulses.push_back(registers.frame.start + 450)
    registers.frame.start += 40_000_000
    with Camera = edit registers { Console.print(driver.on_frame().name) }
  }
}
```

| Call | When |
|-|-|
| `on_frame()` | As each frame begins, within about 1 ms. It returns the status, which stands until the next call. |
| `on_frame_with_backup()` | In place of that, if the camera has a second input. |
| `go_on_air()` | Before the switcher cuts to the camera. It cancels any step that's under way. |
| `go_off_air()` | After the switcher has cut away. |
| `set_cable_delay(ns)` | Between any two other calls, to trim the timing. |

Make one driver's calls one at a time. `status.is_safe` is true for `locked` and `coasting`, and false for `locking`, `no_reference`, `wrong_format` and `out_of_range`.

| Setting | Default | Meaning |
|-|-|-|
| `cable_delay_ns` | 0 | The reference cable's delay, about 5 ns a meter, up to 1 ms |
| `tolerance_ns` | 500 | How close a frame has to be, up to 10 us. Keep it at five times the jitter or more. A coarse timestamp's step counts as jitter. Jitter of over 2 us can make one format pass for its neighbor, such as 60 for 59.94. |
| `lock_frames` | 5 | The run of frames within tolerance that lock takes |
| `coast_frames` | 25 | The most lost pulses in a row that a camera stays safe through |
| `on_air_step_ppb` | 1000 | The most that the trim changes in a frame on air. Keep it at the jitter in ns or more. |
| `on_air_pull_ppb` | 10,000 | How far from the reference's rate a live or safe camera aims, so 100 us takes 10 s |
| `limits` | 1125 lines, +1125 or -40 in a frame, 100 ppm of trim | What the hardware can do |
| `backup_cable_delay_ns` | 0 | The delay of the cable to the second input, up to 1 ms |

## Trim a camera's timing
`driver.set_cable_delay(ns)` changes the main cable's delay on a running driver, and `driver.settings` shows it at once. Raising it by 100 ns makes frames begin 100 ns earlier. The driver keeps the format, the clock's rate and its backup, whose reported offset rises by as much at once.

A settled camera with a steady crystal stays `locked` through a nudge of a fifth of the tolerance, and takes about 30 frames to move. One that's warming or cooling is already some way out, and may lose its lock to a nudge. "In step" always means by the delay that's set. So a change that may put the frame in progress out of tolerance ends the lock at once, and the camera then steps to the new timing off air, or glides to it on air.

In the simulator, `studio.set_cable_delay` tells one camera's driver, and leaves its real cable as it is:

```stet
import studio/genlock { Settings }
import studio/genlock/simulator { CameraSetup, Studio }

fn main() {
  var studio = Studio.new(:fps_25)
  settings = Settings { cable_delay_ns: 450 }
  camera = studio.add_camera(CameraSetup { settings, real_delay_ns: 550 })
  studio.run(8s)  // It locks, and its frames begin 100 ns late.

  studio.set_cable_delay(camera, 550)
  studio.watch(2s, seen => Console.print("{seen.status.name}, {seen.error_ns} ns out"))
}
```

`studio.settings(camera)` and `studio.backup_offset_ns(camera)` read the driver between frames.

## Connect a backup
The backup generator has to run at the main's rate, and may have any fixed offset from it. Provide the `BackupInput` port as well as `Camera`, with timestamps from the same clock. Set its cable's delay, and call `on_frame_with_backup`. To the example above, add a field `backup_pulses: Deque<u64> = Deque()`, import `BackupInput`, and write:

```stet
Registers is BackupInput {
  fn next_backup_pulse(edit self) -> u64? { @backup_pulses.pop_front() }
}

fn main() {
  var registers = Registers { frame: Frame { start: 0, format: :fps_25, trim: 0 } }
  settings = Settings { cable_delay_ns: 450, backup_cable_delay_ns: 1200 }
  var driver = Driver.new(settings, is_on_air: false)
  for frame in 0..130 {
    // The backup is 1 ms late, and the main dies at frame 120.
    if frame < 120 { registers.pulses.push_back(registers.frame.start + 450) }
    registers.backup_pulses.push_back(registers.frame.start + 1_000_000 + 1200)
    registers.frame.start += 40_000_000
    status = with Camera, BackupInput = edit registers { driver.on_frame_with_backup() }
    Console.print("{status.name}, backup {driver.backup_state().name}")
  }
}
```

| `backup_state()` | Meaning |
|-|-|
| `absent` | There's no second input, or it has been silent for a second. |
| `measuring` | Pulses are arriving, but it isn't ready. |
| `ready` | 100 frames, each with both pulses and the camera locked, have shown a steady offset. It covers any pulse that the main loses. |
| `mismatched` | It's in another format, or is drifting. |
| `in_use` | It's standing in, and the main has missed three pulses in a row. That lasts until the main gives four in a row. |

Once it's ready, `backup_offset_ns()` says how late the backup generator is against the main, allowing for both cables. It's within half a frame either way.

A changeover is unseen even while the crystal warms or cools steadily at the fastest rate that's tested, 0.5 ppm a second by default, if the jitter is at most a tenth of the tolerance. With more jitter at that drift, a camera at 25 or slower may lose its lock now and then while the backup stands in, though it's never safe while it's out. With the defaults, none of 4000 did so in 300 frames with 75 ns of jitter. With 100 ns, 72% did at 23.98, 33% at 25, and none at 29.97 or faster.

A camera at the very edge of its tolerance, as in its first frames back in lock, may be unsafe for some frames at a changeover, though the backup reads `ready`. The backup needs a tenth of the tolerance more room than the main does.

In the simulator, give a camera `has_backup: true`, and call `studio.start_backup(format, offset_ns, fast_ppb)`. `studio.noise` spoils the main's cables, `studio.backup_noise` the backup's, and `studio.set_noise(camera, input, noise)` one cable. To stop an input, set `lost_percent` to 100. A reading has `backup` and `backup_offset_ns`, and its `error_ns` is always against the main's beat.

## What's proved
All of this holds with one input or two. A "pulse" is the main's, except in a frame that the backup times, which is under its own heading.

**The picture**
- While the driver has been told that its camera is on air, it never adds or drops a line or sets the format, and going on air cancels a step. Nor does it do those in a frame that it calls safe.
- On air, the trim changes at most once in a frame, by at most `on_air_step_ppb`. The driver never sets it further than `on_air_pull_ppb` from the rate that the loop has learned, if the trim can reach that rate, except to ease it back a step. That the loop learns the reference's true rate is only tested.
- In each frame that `on_frame` calls an off-air camera safe, it's left ready for the cut: within `on_air_pull_ppb` of that rate, and pulled slowly enough to ease off about where the loop puts the reference. That it then stays in step is only tested.
- It never asks for more lines than the limits allow, or for more trim, unless it's easing back from a trim that was already beyond them.

**Echoes**
- A pulse that's within 20.02 us of the one before it, plus two fifths of the tolerance for jitter, is taken for an echo, even if another call read that one. So is one in the first 1.02 ms of a frame whose call found a backlog of echoes (see NOTES.md), and nothing else is. No echo measures a frame or counts toward a format, and "pulse" below leaves them out. That the loop then follows the real pulse is only tested.

**Lock**
- A camera only becomes safe when `lock_frames` frames in a row have each had a pulse within four fifths of the tolerance of one cable delay after its start, which leaves the last fifth for jitter. That goes for every return to lock too. That the run starts again from nothing when a lock ends is only tested.
- It stays safe for at most `coast_frames` after the last good frame, counting those that the driver wasn't called for. But the status only changes in a call, so it goes stale if the calls stop.
- A frame whose nearest pulse is further out than that, up to the tolerance plus 2 us, ends the lock. It's never taken for a lost pulse, unless an echo was nearer, as when a stray comes just before the real pulse. Which of those frames count as lost is only tested. A pulse further out still counts as a stray. A frame isn't measured if the driver wasn't called for it, or if a flood of pulses kept its own from being read.
- A camera is only safe while a check of its measured frames, which runs on every call, vouches for the present one. The check is given the frames and pulses that the camera reported, with a margin for a call that's 1 ms late.
- A frame that the check vouches for really is within tolerance, however pulses were lost and the delay was changed, provided that both clocks keep their rates, the jitter is at most a fifth of the tolerance, and each frame's length was measured to within that margin. That the driver's measurements are that good is only tested. The proof doesn't cover a crystal that's warming or cooling.

**Formats**
- A safe camera is in the format that the driver reports, and no other format is ever set. If the last four pulses were in one format, a safe camera is in that one, or at twice its rate, since that looks like lost pulses.
- The reported format only changes when four pulses in a row, as read from the camera, were each a frame of the new one apart, to within 400 ppm. So if the gaps are one format's frames, or no format's, a lone stray can't make the driver report or set any other. Four clean pulses identify a format, unless it's half the rate of the present one. That halving the rate takes 16 gaps, and happens even on a bad cable, is only tested.
- At any tolerance that's accepted, with jitter of up to a fifth of it and a clock that's up to 400 ppm off, neither that jitter nor a lone stray makes the driver report or set another format. That's proved where no pulse is lost, unless the stray takes its place.
- Each format's period is its exact ratio, with no rounding, and no gap fits two formats.

**The backup**
- It only times a frame if it was ready before that call and still is. It's never ready while its detected format differs from the main's. A camera with one input never has a frame timed by a backup.
- It never times a frame while the main is clean, which here means that the main's last four pulses were a frame apart, the next isn't overdue, and the last was within two thirds of the tolerance of where the loop expected it. In a frame that it doesn't time, it leaves the main's loop and measurement untouched. That the camera then does exactly what a twin with one input does is only tested.
- A frame that it times only counts toward a lock, or keeps the camera `locked`, if the backup's pulse, less the offset, was within seven tenths of the tolerance. One that's measured further out ends the lock, as on the main. A frame only gets such a pulse from a call that read one on that input which wasn't an echo. That the right pulse is moved by the right amount, and that the offset is within the tenth that's left for it, are only tested.
- It never sets the format, since the rules on formats only count the main's pulses.
- It takes 100 frames that the camera began safe to make it ready. If its offset drifts by twice the tolerance in 100 frames or fewer, with jitter of up to a fifth of the tolerance on each input, the measurement never becomes ready. That the measurement is given each frame's true pair of pulses is only tested.
- The offset that's reported is within half a frame.

**A change of delay**
- It sets that one setting, never touches the camera, and leaves the format, the main's loop and the backup's state and measurement as they were. That's proved of the call itself. That the camera then moves to the new timing, and keeps its backup as it does, is only tested.
- The backup's reported offset is the measured one, allowing for the delay that's set now, to the nanosecond, less whole frames.
- Setting the delay that the driver already has changes nothing. A new driver whose delay is changed is identical to one that was started with that delay.
- It never makes a camera safe. One stays safe only if the check under "Lock" vouches for the present frame by the new delay. That a nudge does leave it locked is only tested, and only with a steady crystal.
- The frame in progress keeps the pulse that it had, and is judged by the new delay. So under "Lock", each frame's delay is the one that was set as it ended. For a frame that the backup times, that's only tested. So is the rule that a run toward lock only survives a change if it was on time by the new delay too.

The driver never panics and always returns, whatever timestamps it's given on either input, as long as the camera's own operations do.

## What's only tested
The tests run the driver against the simulator, which knows the true time, and stops if a live camera is disturbed. They cover:
- that it locks at all, and how soon, with crystals up to 80 ppm off and 50 ns of jitter, and that it coasts through 25 lost pulses once it has settled
- that a safe camera truly is within tolerance, and that the run before its lock truly was, from timestamps to picture. test/in_step.stet puts 40,000 cameras through repeated outages, lost pulses, cuts, missed calls and calls up to 1 ms late, with jitter up to a fifth of the tolerance and cables up to 200 km. It does so again with echoes that come and go.
- the same through stray pulses, including a lone one that poses as a frame's own pulse while the camera is locking, and that one just before a real pulse doesn't cost a settled camera its lock
- that on a cable that rings it locks as soon, coasts, and follows moves and changes of format, mostly by comparing it with a twin on a clean cable
- the same through an outage while the crystal warms or cools steadily, by as many ppb a second as the tolerance has nanoseconds, which is 0.5 ppm a second by default. That rests on an estimate, and test/drift_outage.stet tries it on 10,000 cameras.
- the same at that drift on a cable that's losing pulses. test/drift_lost_pulses.stet tries 30,000 cameras at 25 or slower with 40% lost and the most jitter, and twice as many with other settings and losses.
- that an echo isn't believed when missed calls have left the queue too full for its pulse
- that a backup becomes ready, at the right offset, and is measured afresh or called mismatched when it should be
- that a backup that reads `ready` can stand in after any change of format, or a move of either generator
- that a changeover is unseen, that a safe camera is in step while both inputs lose pulses and stop, and that a camera with a clean main does just what its twin with one input does. test/two_inputs.stet tries each of those, and a drifting crystal, on 6000 cameras with any offset, cables and format.
- that a changeover is unseen at the fastest drift too, with jitter of a tenth of the tolerance. test/drift_delay_and_changeover.stet tries that on 2000 cameras with any offset and format, and on more at 25 or slower.
- that a nudge of the delay is unseen with a steady crystal, that a backup stays ready or in use through the frames after a change of any size, and that the camera ends up where a twin that was started with that delay is. test/two_inputs.stet puts its cameras through changes at any moment, and checks that a safe one is in step by the new delay.
- that a safe camera is in step by a new delay while its crystal warms or cools, at up to that drift. test/drift_delay_and_changeover.stet aims changes just beyond the tolerance, at any moment of a drift.
- that a halfway pulse holds up a lock for 16 frames. test/half_rate.stet counts the cameras that lost pulses still make safe at half the studio's rate.
- that fractional rates don't drift
- jumps of the reference, changes of format and a counter that wraps

A safe camera can still be out of tolerance in these cases (see NOTES.md):
- The jitter is over a fifth of the tolerance, or a stray lands within tolerance in place of a lost pulse.
- The crystal drifts faster than was tested, or its drift changes during an outage or just before one.
- The reference has jumped. That lasts four frames on a clean cable, and up to `coast_frames` on one that's losing pulses.
- The format has changed. A camera whose frames still meet pulses stays safe in the old format until four clean pulses come in a row. From 25 to 30 with 60% of pulses lost, that has lasted 112 frames, and with a stray in every frame it doesn't end.
- The cable has echoes more than 20 us after their pulse. Those count as a stray in every frame, so the camera can't find a format or follow a change.
- The backup moves or drifts while it stands in, or just before. The driver can't tell that from a studio that moved, and follows it.
- The main has moved while it's losing pulses, and a ready backup keeps the camera locked to the old beat. That lasts until the main gives four pulses in a row, and `coast_frames` doesn't limit it. With 30% of its pulses lost, that took 10 frames on average, and at most 64 in 2000 tries. With 60% it took 64, and at most 713. With a stray in every frame, or if the main then dies, it doesn't end.

A camera can also be safe at half the studio's rate, though its frames begin on the beat. That takes a cable that loses every other pulse from when that format is found until the lock, or for 16 frames in a row, and it lasts until four pulses come in a row. Of 20,000 cameras that were switched on at 50, 59.94 or 60, it happened to at most 1 with 40% of the pulses lost, and 3 with 60%.

There are five more limits:
- A big change of delay on air can cost the backup its `ready` state, for 166 frames in one case. That has only been seen with a tolerance of 50 ns or less and calls that are 1 ms late.
- A crystal at the edge of the trim's range locks late, and may lose the lock. At 99.9 ppm with 100 ns of jitter, lock took up to 34 frames, and up to 10% of cameras lost it within 20 s. At 99.5 ppm none did.
- A clock that's 650 ppm off can take 29.97 for 30, and lock to it if `max_trim_ppb` is 500,000.
- From 50 to 25 on a lossy cable, a camera can stay safe at 50 for over 1000 frames.
- A cut that's a few frames early can cost most of a minute. Cut to 6 frames after power on, a camera wasn't safe for 44 s.

Nothing about the simulator is proved. bench/main.stet runs eight cameras through a noisy day in about 14 seconds on a busy machine, which is 340 ns a frame with the simulator's own work.
