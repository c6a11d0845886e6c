# Notes

## Rules that must always hold
1. A camera that's on air never has lines added or dropped, or its format changed, even if it's cut to in the middle of a step.
2. The clock of a camera that's on air only changes gently.
3. A camera is only called locked after the required run of frames within tolerance, and a camera that's called safe really is in step with the studio by the delay that's set, whatever its cable's length, and even while it warms. The exceptions are in README.md's list of the cases where a safe camera can still be out of tolerance.
4. A lone stray pulse never changes the detected format, at any tolerance that's accepted, with jitter of up to a fifth of that.
5. Fractional frame rates are exact: 29.97 is 30000/1001, is never taken for 30, and never drifts.
6. An off-air camera locks within few frames, and a few lost pulses don't cost it its lock.
7. Nothing that arrives on the reference cable crashes the driver.
8. A camera keeps time by the real pulse, and never by its echo.
9. A changeover, to a ready backup or back to an unmoved main, is never seen: the camera stays safe and within tolerance of the main's beat, with no lines added or dropped. That holds while it warms too. The exceptions are README.md's limits on a changeover: too much jitter at the fastest drift, and a camera at the very edge of its tolerance.
10. While the main is clean, nothing on the backup input changes what the camera does. Clean means no lost pulses, strays or moves, and jitter within README.md's limit.
11. A backup that isn't ready never times a frame or earns a lock, and no backup ever sets the format.
12. After its cable delay is changed, a camera ends up at the same timing as one whose driver was started with the new delay.
13. Setting the delay that the driver already has changes nothing.

Each of these holds on either input.

## Other rules
These are for one input. The next section says what a backup changes.
- Frames begin together at the cameras, if `cable_delay_ns` is the reference cable's delay. To have them arrive together at the switcher, add the video cable's delay to it.
- The required run and the tolerance are settings: 5 frames and 500 ns by default.
- A coasting camera is safe for a set number of frames in a row (25 by default), and only if it was locked first. It takes about 60 frames of lock to earn all 25, and that starts again after a long outage.
- A camera is only called safe when it has to be in step, with jitter of up to a fifth of the tolerance. A noisier cable makes the lock come and go, and needs a wider tolerance.
- After the reference jumps or changes format, the first new pulses look like strays, so a camera coasts on the old beat until four in a row agree. On a cable that's losing pulses, that can take all of `coast_frames`, while the other cameras have moved. With a ready backup it stays `locked` instead, for as long as that takes.
- A warming camera's frames begin early, and a cooling one's late. At 23.98 and 0.5 ppm a second, that's by about 210 ns.
- Coasting allows for a steady drift of the crystal, which is estimated from the pulses, however many of those are lost, and not for one that starts with the outage.
- An unlocked camera may be put on air, since that's the director's decision. The driver corrects it gently, and goes on reporting that it isn't safe.
- Echoes may start or stop at any moment without costing the lock.
- A stray up to 20 us before a real pulse makes that pulse look like its echo, and may count as one lost pulse. So does a reference that has moved earlier by about an echo's delay, for up to three pulses in a row.
- But a stray that's early by no more than two fifths of the tolerance is taken for the real pulse. On a cable that rings, so is one that's within tolerance until the loop has settled, which takes 32 pulses after a start, a jump or a long outage, and longer after a small move. Until then it may end the lock.
- The format is remembered through an outage.
- A stray within about 15 us of one of the four pulses that give the format may be taken for it. The lock may then come and go, and take up to 32 frames to settle, or a few more with jitter.
- A change to exactly half the rate takes 16 of its gaps, the last three in a row, since lost pulses look the same. A pulse on one of the other beats, or a second with no such gap, starts the count again. Until then the camera may be safe at its old rate.
- At 25, 29.97 or 30, a pulse of the main's counts as halfway between two beats if it's within the tolerance plus 2 us of that. Its 16 frames run even if the camera was safe as it came. A change of format ends them, and so does a move of a safe camera's reference, so a move of half a frame is followed as soon as any other.
- A reference that's more than 400 ppm from its format, by the camera's untrimmed clock, isn't recognized as that format, and from 600 ppm it can pass for its neighbor. Each gap has to be that close, so jitter slows recognition near that limit.
- A camera is only safe while its measured frames show that it's within tolerance, even if their jitter was a fifth of the tolerance and each call came 1 ms late. So near the edge it's `locking`, just after lock it may coast for only a few frames, and it never coasts more than 98.
- If its pulses have been over a twentieth of the tolerance from where they were expected, on average, it also needs room for a frame of the fastest drift that README.md allows. By default that's 25 ns at 23.98, and 7 ns at 60.
- A camera coasts for less long if its pulses have been far from where they were expected. That's about 4 frames if the format is 24 and its crystal warms by 0.5 ppm a second, and about 22 if the jitter is a fifth of the tolerance.
- It coasts for less long again if it has lost other pulses in the last 32. Then a camera that's near the edge of its tolerance, as at that drift, may not be safe even in a frame that has its pulse.
- A lost pulse restarts the run toward lock. One frame that's measured further out than four fifths of the tolerance does too, and ends a lock. So does one whose pulse was on time, if the loop puts the frame further out than that, since the pulse may have been a stray.
- A frame's nearest pulse, echoes aside, is taken for its own if it's within the tolerance plus 2 us. So a stray that lands there, when the real pulse was lost, ends the lock.
- A camera that isn't locked reports `no_reference` after three beats in a row with no pulse within tolerance. It goes on following the last known beat.
- A camera that's on air in the wrong format keeps that format until it's off air.
- A camera that's cut to before it's safe may overshoot, since its trim can then only change gently. A safe one is never pulled that hard. But if `on_air_step_ppb` is well under the jitter in ns, one that has only just locked can drift out on air, and it then reports that it isn't safe.
- If calls of `on_frame` are missed, each frame from the last call to the next counts as a lost pulse, and a second call in one frame does nothing. If the counter goes backward or skips more than half a second, the lock ends and the reference is found afresh.
- At most 64 pulses are read in a frame, including echoes. The rest wait for the next. So on a cable that rings, fewer missed calls fill that limit or the camera's queue, and the lock can then take longer to come back.
- A call that reads an echo which has waited over 100 ms counts its own frame's pulse as lost, since a full queue may have dropped that and kept its echo. So on a cable that rings, the queue has to hold 100 ms of pulses and their echoes, which 32 entries do.

## The backup
README.md gives its states.
- The main reference is studio time. The offset is only reported while the backup is ready or standing in. One of about half a frame may be reported with either sign.
- Lost pulses, echoes and lone strays on either input don't restart the count toward ready or spoil the offset. Measuring starts once the camera is locked and the backup has given four pulses in a row.
- A backup that drifts by twice the tolerance in 100 frames is never ready. A slower one may be, and is called mismatched each time that its drift adds up to the tolerance. Two moves the same way with no ready between them count as a drift too, unless one was a clear jump.
- A drifting backup stays mismatched until 100 frames have shown a steady offset, or it has been absent. A steady rhythm that's in no format, such as 25 that's 500 ppm off, is mismatched too.
- It's measured afresh if the format changes, if one input moves against the other by more than the tolerance, or if it becomes absent while the main is there. A move of over half the tolerance is enough, since jitter could hide the difference. The offset follows a smaller one over about 32 frames.
- While the main is there, a second with strays but no pulse on the backup's beat also has it measured afresh.
- With the backup ready, a frame counts as lost only if it has neither pulse. The camera keeps to the main's beat, by the backup's pulses less the offset, and strays on a dead main don't prevent that.
- A backup that was ready when the main stopped stands in until the main returns, under the rules above for a reference, even if it's absent for a while. If it changes format, it's mismatched and no longer stands in, even if it changes back.
- The backup's pulse has to be within seven tenths of the tolerance, which leaves a tenth for the offset's error. That tenth also shortens coasting a little, until the main has given 128 more pulses or a frame is out of tolerance.
- With a tolerance near 10 us, the default `on_air_step_ppb` only just lets a camera keep up with the fastest drift. If that drift suddenly turns round while the backup stands in, it can rarely cost the lock. A step of 2000 leaves room.
- While it's in use, a frame that has only a pulse of the main's is timed by that. One that's out of tolerance is passed over as a stray, unless the backup has missed three in a row.
- A main that returns on the old beat takes over, and the backup stays ready. One that moves, changes format or returns elsewhere is followed once four pulses in a row show it. So is one that returns after both inputs were away for so long that the camera has drifted, and the backup is then measured afresh.
- Pulses of the main's on a new beat don't make the camera unsafe unless four come in a row. So a ready backup hides a move of a main that's losing pulses, with no limit on time.
- A stray on a main that has just died looks the same as a main whose pulse is suddenly far off. If the backup's pulse is still on the beat, the backup is believed, for up to three frames.
- A backup that moves or drifts while it stands in, or just before, is followed as if the studio had moved.
- After calls were missed for half a second or more, the main has 8 frames to show its beat before the backup starts to stand in.
- Each input has its own limit of 64 pulses in a frame, and needs its own queue.

## Changing the cable delay
README.md says what a change does.
- The camera starts to move at the next frame, as it would for any other error: gently if it's safe or on air.
- A lock that a change has ended takes a whole new run, even if the delay is changed straight back.
- A run toward lock goes on if its frames were all on time by the new delay too, and otherwise starts again.
- The backup's offset is rounded toward zero, so one that changes sign may move by a nanosecond less than the delay did.
- With a tolerance well under the default and calls that come late, a big change off air can pull the clock hard enough to miscount a frame. The loop may then measure the rate again, and take a second or two to lock. For 16 frames after any such miscount, a ready backup is only measured afresh for a move of over the tolerance plus 2 us.
