# Reviews
Of the bugs below, only 4 is still open. Bugs 1, 2, 5, 6 and 7 have been fixed. README.md now allows 3, and 8 needs a tolerance that's now refused.

## 2027-01-09, of 11c6269
I read the driver and its claims, ran README.md's four examples, and drove the simulator from callers that aren't committed. 1.6 million random runs crossed changes of delay from nothing to 0.5 ms with the formats, tolerances from 20 ns to 100 us, the limits, drift, jitter, lost pulses, strays, echoes, late and missed calls, a backup, and being on air. Nothing panicked or disturbed a live picture. With a steady crystal, no safe frame was out of tolerance.

Unless a bug says otherwise, it's set up like this:
- `Studio.new(format, seed)`, with the given jitter and no other noise. A backup, if there is one, has the same jitter and is started 1 ms late. Then `run(7ms)`.
- One camera, off air, with `cable_delay_ns: 450`, `backup_cable_delay_ns: 1200` and `crystal_ppb: 40_000`, runs for 200 frames.
- "Warms" means that before each further frame `i`, from 0, the crystal is set to `40_000 + rate * i * format.seconds / format.frames`, and the studio is then run for one frame. README.md allows a rate of 500 ppb a second.

### Bugs, worst first
**1. After a change of delay, a warming camera is called safe while it's out of tolerance.**
- Input: 23.98, seed 4, 100 ns of jitter. It warms at 500 for 150 frames, and then the delay is set to 250.
- Right: it isn't safe. The frame in progress began 333 ns early, which is 533 ns by the new delay. README.md says that a change which may put that frame out of tolerance ends the lock at once, and this isn't among the exceptions to rule 3.
- Seen: the status stays `locked` until the next frame, so it could be cut to. That happened in 294 of 20,000 seeds, and in 732 with a rate of 350 and a change to 150. None was worse than 533 ns, and there was none with 50 ns of jitter.
- It can outlast that frame, though rarely. At 25, with seed 11179, 100 ns of jitter, a rate of 250 and a change to 100, the next `on_frame` also returns `locked`, 501 ns out.

**2. A changeover costs a warming camera its lock.**
- Input: 23.98, seed 0, 50 ns of jitter, and a ready backup. It warms at 500, and after 150 frames of that the main loses every pulse.
- Right: it stays safe, by rule 9 in NOTES.md. The backup has every pulse, and a twin whose main goes on stays safe throughout.
- Seen: it isn't safe for 13 of the next 100 frames on average, and it lost the lock in all of 1000 seeds. On air, seed 0 wasn't safe for 44. At 25 it lost the lock in 33 of 1000, and with 20 ns of jitter in none.

**3. A nudge of a fifth of the tolerance costs a warming camera its lock.**
- Input: 23.98, seed 0, 20 ns of jitter. It warms at 500 for 150 frames, `locked` throughout, and then the delay is set to 350.
- Right: it stays `locked`, as README.md and the ticket say of a settled camera. It's about 410 ns out by the new delay, and a twin that's left alone stays safe. Neither page excepts a camera that's warming up.
- Seen: it isn't safe for up to 6 frames, in 919 of 1000 seeds, and seed 0 does so on air too. At 25 that's 94 of 1000, or 656 with 50 ns of jitter. A nudge the other way is fine.

**4. A big change of delay on air can cost the backup its ready state.**
- Input: 25, seed 5, 5 ns of jitter, a steady crystal and a ready backup. The camera has `tolerance_ns: 50`, `on_air_step_ppb: 20_000`, `on_air_pull_ppb: 100_000` and a latency of 1 ms. It's cut to, and the delay is set to 50,450.
- Right: the backup stays `ready`, since neither generator has moved. README.md and the ticket say so, for a change of any size.
- Seen: in the seventh frame it becomes `measuring`, and for 166 frames the live camera has no backup. That happened in 50 of 200 seeds. I only saw it with a tolerance of 50 ns or less and calls 1 ms late.

### For the owner to decide
These could hurt a user, though README.md or NOTES.md names all but the last. They're at 25 with 20 ns of jitter, unless they say otherwise.
- **A ready backup hides a move of a main that isn't clean.** After a move of 1 ms, with 60% of the main's pulses lost, the camera was safe and 1 ms out for 68 frames. With a stray in every frame, it was for the whole minute that I watched. The last ticket made this a rule.
- **A backup that moves while it stands in is followed.** After a move of 1 ms, the camera was unsafe for 7 frames, and then safe and 1 ms from the main's beat.
- **A change of format can go unnoticed for good.** From 25 to 30, with a stray in every frame or an echo at 25 us, the camera was safe at 25 for the whole minute.
- **A camera stays safe for a while after the reference jumps.** It was 1 ms out for 4 frames on a clean cable, and for 26 with 60% lost.
- **Coasting doesn't allow for a drift that starts with the outage.** At 2 ppm a second, 8 safe frames were out, by up to 1020 ns. At 0.5 none was.
- **The status goes stale if the calls stop.** It still read `locked` a minute later, after the reference had moved.
- **At the most drift and jitter that README.md allows, the lock comes and goes on a clean cable.** At 23.98, warming or cooling at 500 with 100 ns of jitter, 1834 of 2000 cameras were unsafe at some point in 60 frames. NOTES.md only warns of that for a noisier cable.

Jitter over the limit, at 300 and 600 ns, only cost the lock. No safe frame was out in ten minutes of each.

## 2027-01-09, second review, of 6b6ce85
The code is as it was for the review above, so its four bugs are still open. I left changes of delay mostly alone, and tried other things from callers that aren't committed. Besides the bugs below, these all held:
- 120,000 random runs of format changes, moves of either input or both, floods, outages, missed calls and cuts, with 525 to 2250 lines and backups within 8 ms. Each camera locked again, and then had an unseen changeover.
- 900,000 runs with coarse timestamps, 800,000 with a lone stray just before a pulse, and a day each at 23.98 and 50 with 0 to 80% of pulses lost. No safe frame was out.
- Lock within 12 frames, with 100 ns of jitter, calls 1 ms late and crystals up to 97 ppm off.
- A driver that's restarted on air, finds a full queue, or is called three times a frame.

Unless a bug says otherwise, it's set up like this:
- `Studio.new(format, seed)`, with 20 ns of jitter on each input and no other noise. A backup, if there is one, is started in that format. Then `run(7ms)`.
- One camera, off air and already in that format, with `cable_delay_ns: 450`, `backup_cable_delay_ns: 1200` and `crystal_ppb: 40_000`.

### Bugs, worst first
**5. After both generators change to a faster format, the backup says `ready` but can't stand in.**
- Input: 25, seed 0, and a backup that's 17 ms late. After 8 s, `switch_reference(:fps_60, 0s)` and `start_backup(:fps_60, 17_000_000)`. Ten minutes later the camera is cut to, and the main loses every pulse.
- Right: it stays `locked`, by rule 9 in NOTES.md. A twin that was started at 60 with that backup does.
- Seen: the backup reads `ready` for all ten minutes, with the right offset of 333 us, and then `in_use`. But the camera coasts for 25 frames, and is `locking` for the rest of the minute that I watched. When the main returns, the backup is `ready` again, and fails the same way the next time. Nothing warns of it beforehand.
- It happened in 116 of 200 runs, with the moment of the change varied, and in 132 from 23.98 to 59.94. With a backup that's half a frame late, it also happened from 25 to 50 (61 runs), 29.97 to 59.94 (51) and 30 to 60 (57). I only saw it with an offset, early or late, of about a new frame or more.

**6. A camera that's switched on with a lossy cable is called safe at half the studio's rate.**
- Input: 50, seed 11747, one input, and 40% of the pulses lost from the start.
- Right: it isn't safe until it's at 50. Rule 3 only excepts a format that has changed, and this reference never did. NOTES.md guards a change to half the rate "since lost pulses look the same".
- Seen: the driver reports 25, sets the camera to that, and calls it `locked` or `coasting` for 24 frames from the 41st. If it's cut to then, it becomes `wrong_format`, and stays live at 25 until it's cut away from.
- In 20,000 seeds, that happened in 10 with 30% lost, 67 with 40%, and 342 with 60%, where it lasted up to 164 frames. There was none with 20%. It's much the same at 59.94.

**7. With a wide tolerance, jitter that README.md allows makes 60 and 59.94 pass for each other, and so can a lone stray.**
- Input: 60, seed 0, one input, `tolerance_ns: 100_000`, and 20 us of jitter, which is a fifth of that.
- Right: the format stays 60, by rule 5 and SPEC.md. NOTES.md only warns that such jitter slows recognition.
- Seen: after 40 s the driver reports 59.94, and the locked camera is set to that and has lines added. On air it's `wrong_format`. That came about once a minute, and at 59.94 once in four. With a tolerance of 75 us and a fifth of that in jitter, it came once in eight hours, and with 50 us never.
- A lone stray does it too, against rule 4 and SPEC.md: 60, seed 174, `tolerance_ns: 75_000`, 15 us of jitter, and `send_stray_before_pulse(20_000)` after 200 frames. The format becomes 59.94 for 14 frames, and without the stray it stays 60. That was 37 of 20,000 seeds, or 1 with 50 us and 10 us.
- It also ends a changeover. With the first input but seed 1, and a backup that's 1 ms late, the main stops after 60 s. The backup is `mismatched` 47 s later, and the camera isn't safe again in ten minutes.

**8. With a wide tolerance, a flood of strays on a dead main puts an end to a good backup.**
- Input: 25, seed 5, `tolerance_ns: 100_000`, and a backup that's 1 ms late. After 8 s the main loses every pulse. Then, with `rng = random.new(5)`, repeat `send_stray()` and `run(1us * rng.below(4000))`, which is 20 strays a frame.
- Right: the backup goes on standing in. NOTES.md says that strays on a dead main don't prevent that.
- Seen: after 8415 frames it becomes `ready` and then `measuring`. The camera follows the strays, isn't safe again, and ends up 19 ms out. That happened in 3 of 20 runs of ten minutes, and in 1 with a tolerance of 50 us. There was none with 20 us or less, or with 5 strays a frame.

### For the owner to decide
README.md or NOTES.md names these, apart from the last two. They're at 25 unless they say otherwise.
- **While the main is down, a camera that loses its backup can't get it back.** After the backup gave 200 ms of another format, the camera was still `no_reference` a minute later. So was one that was switched on then, while its neighbor stayed `locked`.
- **A camera is safe at its old rate for a long time after a change from 50 to 25.** That was 32 frames on a clean cable. With 60% lost it was 323 on average, and up to 1372, where README.md's only figure for a change of format is 112.
- **A cut that's a few frames early costs most of a minute.** Cut to 6 frames after power on, a camera swung 380 us out and wasn't safe for 44 s. Cut to 3 frames later, it was safe in 5.
- **A crystal at the edge of the trim's range locks late, and not for long.** At 99.9 ppm with 100 ns of jitter, lock took up to 34 frames, against README.md's 12, and up to 10% of cameras lost it again within 20 s. At 99.5 ppm none did.
- **A crystal that's 650 ppm slow is `locked` at 30 to a reference of 29.97,** if `max_trim_ppb` is 500,000. The driver can't tell, but NOTES.md says that such a reference isn't recognized.
