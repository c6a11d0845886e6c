# genlock
When a studio cuts between cameras, their frames have to begin together. So the studio sends every camera a *reference*, which is one pulse for each frame. This package is the driver that pulls a camera into step with those pulses, and tells you when the camera is safe to cut to.

It recognizes 23.98, 24, 25, 29.97, 30, 50, 59.94 and 60 frames a second, and allows for the cable's delay. Off air, it sets the camera's format and adds or drops blank lines. With the defaults and a clean cable the camera locks within 12 frames of the fourth pulse. On air, it only makes gentle changes to the *trim*, which speeds the camera's clock up or slows it down. It uses only integers, and its state has a fixed size.

## Words that this page uses
- **The beat** is the steady series of moments at which the reference's pulses are due.
- **The loop** is the driver's digital phase-locked loop. It learns the beat and its rate from the pulses, and so can predict the beat when some are lost.
- **Jitter** is the small random error in a pulse's timestamp.
- **A stray** is a pulse that the reference never sent, such as noise on the cable.
- **An echo** is a copy that closely follows a real pulse, on a cable that rings. The driver keeps time by the first of them.
- A frame is **in step** if it begins within the *tolerance* of the reference's frame, by the cable delay that's set.

## Try it
Add the package with `stet add PATH_TO_THIS_FOLDER studio/genlock`. It comes with a simulated studio, so you can lock a camera without any hardware:

```stet
import studio/genlock { Settings }
import studio/genlock/simulator { CameraSetup, Studio }

fn main() {
  var studio = Studio.new(:fps_29_97)
  studio.run(7ms)  // The camera starts out of step, and its crystal is 40 ppm fast.
  settings = Settings { cable_delay_ns: 450 }
  camera = studio.add_camera(CameraSetup { settings, crystal_ppb: 40_000 })

  while not studio.status(camera).is_safe { studio.run(10ms) }
  studio.cut_to(camera)
  studio.watch(100ms, seen => Console.print("{seen.status.name}, {seen.error_ns} ns out"))
}
```

simulator.stet shows how to add jitter, lost pulses, strays, echoes and a backup. For a longer story with three cameras, run `stet run demo/main.stet`.

## Lock your own camera
Provide the `Camera` port, which genlock.stet describes, and keep one `Driver` for each camera.

```stet
import studio/genlock { Camera, Driver, Format, Frame, Settings, Trim }

// A stand-in for your hardware's registers.
type Registers { frame: Frame, pulses: Deque<u64> = Deque(), extra_lines: Int = 0 }

Registers is Camera {
  fn frame(self) -> Frame { @frame }
  fn next_pulse(edit self) -> u64? { @pulses.pop_front() }
  fn set_trim(edit self, trim: Trim) { @frame.trim = trim }
  fn set_format(edit self, format: Format) { @frame.format = format }
  fn set_extra_lines(edit self, lines: Int) { @extra_lines = lines }
}

fn main() {
  var registers = Registers { frame: Frame { start: 0, format: :fps_25, trim: 0 } }
  var driver = Driver.new(Settings { cable_delay_ns: 450 }, is_on_air: false)
  for _ in 0..10 {
    registers.pulses.push_back(registers.frame.start + 450)
    registers.frame.start += 40_000_000
    with Camera = edit registers { Console.print(driver.on_frame().name) }
  }
}
```

Call `on_frame()` within 1 ms of the start of each frame. Call `go_on_air()` before the switcher cuts to the camera, and `go_off_air()` after it has cut away. Make one driver's calls one at a time.

`on_frame()` returns the status. Only cut to a camera while `status.is_safe` is true.

| Status | Safe | Meaning |
|-|-|-|
| `locked` | yes | The camera is in step, and its last frame had a pulse that showed it. |
| `coasting` | yes | Pulses are being lost, but the camera can't yet have drifted out of step. |
| `locking` | no | There's a beat to follow, and the camera hasn't yet shown that it's in step. |
| `no_reference` | no | No beat has been found, or three beats in a row had no pulse within tolerance. |
| `wrong_format` | no | The camera is on air in another format than the reference's, and keeps it until it's off air. |
| `out_of_range` | no | The camera's crystal is further off than the trim can make up for. |

| Setting | Default | Meaning |
|-|-|-|
| `cable_delay_ns` | 0 | The reference cable's delay, about 5 ns a meter, up to 1 ms |
| `tolerance_ns` | 500 | How close a frame has to be, up to 10 us |
| `lock_frames` | 5 | How many frames in a row have to be in step before the camera is locked |
| `coast_frames` | 25 | The most lost pulses in a row that a camera stays safe through |
| `on_air_step_ppb` | 1000 | The most that the trim changes in a frame on air |
| `on_air_pull_ppb` | 10,000 | How far from the reference's rate a live or safe camera aims, so 100 us takes 10 s |
| `limits` | 1125 lines, +1125 or -40 in a frame, 100 ppm of trim | What the hardware can do |
| `backup_cable_delay_ns` | 0 | The delay of the cable to the second input, up to 1 ms |

## Change a camera's timing
You can call `driver.set_cable_delay(ns)` between any two other calls. Raising the delay by 100 ns makes frames begin 100 ns earlier, and the driver keeps its format, its rate and its backup. A settled camera with a steady crystal stays locked through a nudge of a fifth of the tolerance, and takes about 30 frames to move. A change that may put the present frame out of step ends the lock at once.

```stet
import studio/genlock { Settings }
import studio/genlock/simulator { CameraSetup, Studio }

fn main() {
  var studio = Studio.new(:fps_25)
  settings = Settings { cable_delay_ns: 450 }
  camera = studio.add_camera(CameraSetup { settings, real_delay_ns: 550 })
  studio.run(8s)  // It locks, and its frames begin 100 ns late.

  studio.set_cable_delay(camera, 550)
  studio.watch(2s, seen => Console.print("{seen.status.name}, {seen.error_ns} ns out"))
}
```

## Connect a backup
A camera with a second input can take a backup reference, which has to run at the main's rate but may have any fixed offset from it. The driver measures that offset. Whenever the main's pulses are missing, the backup then keeps the camera on the main's beat, which is called a *changeover*. Provide the `BackupInput` port too, with timestamps from the same clock, and call `on_frame_with_backup()` in place of `on_frame()`.

```stet
import studio/genlock { BackupInput, Camera, Driver, Format, Frame, Settings, Trim }

type Registers {
  frame: Frame,
  pulses: Deque<u64> = Deque(),
  backup_pulses: Deque<u64> = Deque(),
  extra_lines: Int = 0,
}

Registers is Camera {
  fn frame(self) -> Frame { @frame }
  fn next_pulse(edit self) -> u64? { @pulses.pop_front() }
  fn set_trim(edit self, trim: Trim) { @frame.trim = trim }
  fn set_format(edit self, format: Format) { @frame.format = format }
  fn set_extra_lines(edit self, lines: Int) { @extra_lines = lines }
}

Registers is BackupInput {
  fn next_backup_pulse(edit self) -> u64? { @backup_pulses.pop_front() }
}

fn main() {
  var registers = Registers { frame: Frame { start: 0, format: :fps_25, trim: 0 } }
  settings = Settings { cable_delay_ns: 450, backup_cable_delay_ns: 1200 }
  var driver = Driver.new(settings, is_on_air: false)
  for frame in 0..130 {
    // The backup is 1 ms late, and the main dies at frame 120.
    if frame < 120 { registers.pulses.push_back(registers.frame.start + 450) }
    registers.backup_pulses.push_back(registers.frame.start + 1_000_000 + 1200)
    registers.frame.start += 40_000_000
    status = with Camera, BackupInput = edit registers { driver.on_frame_with_backup() }
    Console.print("{status.name}, backup {driver.backup_state().name}")
  }
}
```

| `backup_state()` | Meaning |
|-|-|
| `absent` | There's no second input, or it has been silent for a second. |
| `measuring` | Pulses are arriving, but it isn't ready. |
| `ready` | 100 frames, each with both pulses and the camera locked, have shown a steady offset. It covers any pulse that the main loses. |
| `mismatched` | It's in another format, or is drifting. |
| `in_use` | It's standing in, since the main has missed three pulses in a row. That lasts until the main gives four in a row. |

Once it's ready, `backup_offset_ns()` says how late the backup generator is, allowing for both cables.

## Limits that a studio has to know
**What the driver needs**
- Jitter has to be at most a fifth of the tolerance, and a coarse timestamp's step counts as jitter. With over 2 us, one format can pass for its neighbor, such as 60 for 59.94. Keep `on_air_step_ppb` at the jitter in ns or more.
- A crystal may warm or cool steadily by as many ppb a second as the tolerance has nanoseconds, which is 0.5 ppm a second by default. This page calls that the fastest drift.
- A pulse may have up to three echoes, from 100 ns to 20 us after it. A later echo counts as a stray in every frame, so the camera can't find a format or follow a change.
- The camera's clock has to be within 400 ppm of the reference. One that's 650 ppm off can take 29.97 for 30, and lock to it if the trim reaches that far.
- The status only changes in a call, so it goes stale if the calls stop.

**When a safe camera can be out of step**
- One of those needs isn't met, or a stray lands within tolerance in place of a lost pulse.
- The crystal's drift changes during an outage, or just before one.
- The reference has jumped. That lasts four frames on a clean cable, and up to `coast_frames` on one that's losing pulses.
- The format has changed. A camera whose frames still meet pulses stays safe in the old one until four clean pulses come in a row, or longer if the rate has halved. With 60% of pulses lost, that has lasted 112 frames from 25 to 30, and over 1000 from 50 to 25. With a stray in every frame it doesn't end.
- The cable loses every other pulse for so long that the camera locks at half the studio's rate, until four come in a row. Of 20,000 cameras at 50 or faster, that happened to at most 1 with 40% of pulses lost, and 3 with 60%.
- The backup moves or drifts while it stands in, or just before. The driver takes that for the studio moving, and follows it.
- The main moves while it's losing pulses, and a ready backup keeps the camera on the old beat until the main gives four in a row. That has taken up to 64 frames with 30% lost, and 713 with 60%. With a stray in every frame, or if the main then dies, it doesn't end.

**When a changeover can be seen**
- A camera at the very edge of its tolerance, as in its first frames back in lock, may be unsafe for some frames at a changeover, though the backup reads `ready`. The backup needs a tenth of the tolerance more room than the main does.
- At the fastest drift, with jitter of over a tenth of the tolerance, a camera at 25 or slower may lose its lock now and then on the backup. With the defaults and 100 ns of jitter, 72% did so within 300 frames at 23.98, and 33% at 25. With 75 ns none did.
- At a tolerance near 10 us, a sudden reversal of the fastest drift can rarely cost the lock on the backup. An `on_air_step_ppb` of 2000 leaves room.
- A big change of delay on air can cost the backup its `ready` state, for 166 frames in one case. That has only been seen with a tolerance of 50 ns or less and calls that are 1 ms late.

**When a lock is slow, or is lost**
- A cut that's a few frames early can cost most of a minute, since a live camera can only be corrected gently. One that was cut to 6 frames after power on wasn't safe for 44 s.
- A crystal at the edge of the trim's range locks late, and may lose the lock. At 99.9 ppm with 100 ns of jitter, lock took up to 34 frames, and up to 10% of cameras lost it within 20 s. At 99.5 ppm none did.
- A camera that's warming or cooling is already some way out, and may lose its lock to a nudge of the delay. At the fastest drift with the most jitter, the lock can come and go even on a clean cable.

NOTES.md has the finer rules.

## What's proved
The compiler proves these for any timestamps, with one input or two.

**The driver never crashes or hangs,** as long as the camera's own operations don't.

**A live picture is never disturbed.** While the driver has been told that its camera is on air, or calls it safe, it never adds or drops a line or sets the format. On air, the trim takes at most one step of `on_air_step_ppb` in a frame. It stays within `on_air_pull_ppb` of the loop's rate or eases back toward that, if the trim can reach that rate. The driver never asks for more than the hardware's limits, except to ease back a trim that was already beyond them.

**A lock has to be earned.** A camera only becomes safe after `lock_frames` frames in a row have each had a pulse within four fifths of the tolerance. No echo counts as that pulse. It then stays safe through at most `coast_frames` frames without one.

**A safe frame is checked on every call,** against the frames that were measured before it. A frame that passes really is in step, however pulses were lost and the delay was changed. That proof assumes that both clocks keep their rates, that the jitter is within its limit, and that each frame's length was measured as closely as the check allows for.

**A lone stray never makes the driver take a wrong format,** and nor does jitter within its limit, if the clock is within 400 ppm and no other pulse is lost. The format only changes after four pulses in a row in the new one, and a safe camera is in the format that's reported. Each format's rate is its exact ratio, and no gap between pulses fits two formats.

**A backup only times a frame when it's ready,** and never while the main's pulses are coming steadily and where the loop expects them. Its pulse only counts if it's within seven tenths of the tolerance, and it never sets the format. It takes 100 safe frames to become ready, and is never ready in another format. With jitter within its limit, the measurement never accepts an offset that drifts by twice the tolerance in 100 frames.

**A change of delay never makes a camera safe,** and only leaves it safe if the frame passes the check by the new delay. The call doesn't touch the camera, and keeps the format, the loop and the backup's measurement. Setting the same delay changes nothing, and changing a new driver's delay is the same as starting with it.

## What's only tested
The tests run the driver against the simulator, which knows the true time. Nothing about the simulator is proved. Only the tests show that:
- a camera locks at all, how soon, and that it coasts through 25 lost pulses once it has settled
- the loop learns the true beat, follows jumps and changes of format, and keeps to the real pulse on a cable that rings
- the driver's measurements are as good as the proof assumes, so that a safe camera truly is in step, and stays so when it's cut to
- a safe camera is in step while its crystal warms or cools, which rests on an estimate
- a lock that has ended takes a whole new run, and lost pulses seldom make a camera safe at half the rate
- the backup's offset is measured from the right pulses and is right, and a changeover is unseen
- a camera with a clean main does just what it would with one input
- a nudge of the delay is unseen, and a camera ends up where one that started with that delay would.

The tests in tests/ are grouped by rule, and the scripts in test/ put tens of thousands of cameras through random trouble. `stet test --scripts` runs them all. bench/main.stet runs eight cameras through a noisy day, at about 340 ns a frame on a busy machine, including the simulator's own work.
