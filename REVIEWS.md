# Reviews

## 2027-01-09, of 11c6269
I read the driver and its claims, ran README.md's four examples, and drove the simulator from callers that aren't committed. 1.6 million random runs crossed changes of delay from nothing to 0.5 ms with the formats, tolerances from 20 ns to 100 us, the limits, drift, jitter, lost pulses, strays, echoes, late and missed calls, a backup, and being on air. Nothing panicked or disturbed a live picture. With a steady crystal, no safe frame was out of tolerance.

Unless a bug says otherwise, it's set up like this:
- `Studio.new(format, seed)`, with the given jitter and no other noise. A backup, if there is one, has the same jitter and is started 1 ms late. Then `run(7ms)`.
- One camera, off air, with `cable_delay_ns: 450`, `backup_cable_delay_ns: 1200` and `crystal_ppb: 40_000`, runs for 200 frames.
- "Warms" means that before each further frame `i`, from 0, the crystal is set to `40_000 + rate * i * format.seconds / format.frames`, and the studio is then run for one frame. README.md allows a rate of 500 ppb a second.

### Bugs, worst first
**1. After a change of delay, a warming camera is called safe while it's out of tolerance.**
- Input: 23.98, seed 4, 100 ns of jitter. It warms at 500 for 150 frames, and then the delay is set to 250.
- Right: it isn't safe. The frame in progress began 333 ns early, which is 533 ns by the new delay. README.md says that a change which may put that frame out of tolerance ends the lock at once, and this isn't among the exceptions to rule 3.
- Seen: the status stays `locked` until the next frame, so it could be cut to. That happened in 294 of 20,000 seeds, and in 732 with a rate of 350 and a change to 150. None was worse than 533 ns, and there was none with 50 ns of jitter.
- It can outlast that frame, though rarely. At 25, with seed 11179, 100 ns of jitter, a rate of 250 and a change to 100, the next `on_frame` also returns `locked`, 501 ns out.

**2. A changeover costs a warming camera its lock.**
- Input: 23.98, seed 0, 50 ns of jitter, and a ready backup. It warms at 500, and after 150 frames of that the main loses every pulse.
- Right: it stays safe, by rule 9 in NOTES.md. The backup has every pulse, and a twin whose main goes on stays safe throughout.
- Seen: it isn't safe for 13 of the next 100 frames on average, and it lost the lock in all of 1000 seeds. On air, seed 0 wasn't safe for 44. At 25 it lost the lock in 33 of 1000, and with 20 ns of jitter in none.

**3. A nudge of a fifth of the tolerance costs a warming camera its lock.**
- Input: 23.98, seed 0, 20 ns of jitter. It warms at 500 for 150 frames, `locked` throughout, and then the delay is set to 350.
- Right: it stays `locked`, as README.md and the ticket say of a settled camera. It's about 410 ns out by the new delay, and a twin that's left alone stays safe. Neither page excepts a camera that's warming up.
- Seen: it isn't safe for up to 6 frames, in 919 of 1000 seeds, and seed 0 does so on air too. At 25 that's 94 of 1000, or 656 with 50 ns of jitter. A nudge the other way is fine.

**4. A big change of delay on air can cost the backup its ready state.**
- Input: 25, seed 5, 5 ns of jitter, a steady crystal and a ready backup. The camera has `tolerance_ns: 50`, `on_air_step_ppb: 20_000`, `on_air_pull_ppb: 100_000` and a latency of 1 ms. It's cut to, and the delay is set to 50,450.
- Right: the backup stays `ready`, since neither generator has moved. README.md and the ticket say so, for a change of any size.
- Seen: in the seventh frame it becomes `measuring`, and for 166 frames the live camera has no backup. That happened in 50 of 200 seeds. I only saw it with a tolerance of 50 ns or less and calls 1 ms late.

### For the owner to decide
These could hurt a user, though README.md or NOTES.md names all but the last. They're at 25 with 20 ns of jitter, unless they say otherwise.
- **A ready backup hides a move of a main that isn't clean.** After a move of 1 ms, with 60% of the main's pulses lost, the camera was safe and 1 ms out for 68 frames. With a stray in every frame, it was for the whole minute that I watched. The last ticket made this a rule.
- **A backup that moves while it stands in is followed.** After a move of 1 ms, the camera was unsafe for 7 frames, and then safe and 1 ms from the main's beat.
- **A change of format can go unnoticed for good.** From 25 to 30, with a stray in every frame or an echo at 25 us, the camera was safe at 25 for the whole minute.
- **A camera stays safe for a while after the reference jumps.** It was 1 ms out for 4 frames on a clean cable, and for 26 with 60% lost.
- **Coasting doesn't allow for a drift that starts with the outage.** At 2 ppm a second, 8 safe frames were out, by up to 1020 ns. At 0.5 none was.
- **The status goes stale if the calls stop.** It still read `locked` a minute later, after the reference had moved.
- **At the most drift and jitter that README.md allows, the lock comes and goes on a clean cable.** At 23.98, warming or cooling at 500 with 100 ns of jitter, 1834 of 2000 cameras were unsafe at some point in 60 frames. NOTES.md only warns of that for a noisier cable.

Jitter over the limit, at 300 and 600 ns, only cost the lock. No safe frame was out in ten minutes of each.
