# Notes

## Rules that must always hold
1. A camera that's on air never has lines added or dropped, or its format changed, even if it's cut to in the middle of a step.
2. The clock of a camera that's on air only changes gently.
3. A camera is only called locked after the required run of frames within tolerance, and a camera that's called safe really is in step with the studio by the delay that's set, whatever its cable's length, and even while it warms. The exceptions are in README.md, under "When a safe camera can be out of step".
4. A lone stray pulse never changes the detected format, at any tolerance that's accepted, with jitter of up to a fifth of that.
5. Fractional frame rates are exact: 29.97 is 30000/1001, is never taken for 30 by a clock that's within README.md's limit, and never drifts.
6. An off-air camera locks within few frames, and a few lost pulses don't cost it its lock.
7. Nothing that arrives on the reference cable crashes the driver.
8. A camera keeps time by the real pulse, and never by its echo.
9. A changeover, to a ready backup or back to an unmoved main, is never seen: the camera stays safe and within tolerance of the main's beat, with no lines added or dropped, even while it warms. The exceptions, such as a camera at the very edge of its tolerance, are in README.md, under "When a changeover can be seen".
10. While the main is clean, nothing on the backup input changes what the camera does. Clean means no lost pulses, strays or moves, and jitter within README.md's limit.
11. A backup that isn't ready never times a frame or earns a lock, and no backup ever sets the format.
12. After its cable delay is changed, a camera ends up at the same timing as one whose driver was started with the new delay.
13. Setting the delay that the driver already has changes nothing.

Each of these holds on either input.

## Other rules
These are the ones that SPEC.md and README.md don't give. "The window" is the tolerance plus 2 us, on either side of the beat.

### Lock
- Frames begin together at the cameras. To have them arrive together at the switcher, add the video cable's delay to `cable_delay_ns`.
- A lost pulse restarts the run toward lock. A frame that's further out than four fifths of the tolerance, by its pulse or by the loop, does too, and ends a lock.
- A camera is only safe while it has to be in step, even with the most jitter and calls that came 1 ms late. So near the edge it's `locking`, and on a noisier cable the lock comes and goes. If its pulses have been over a twentieth of the tolerance from the beat on average, it also needs room for a frame of the fastest drift, which by default is 25 ns at 23.98 and 7 ns at 60.
- A warming camera's frames begin early, and a cooling one's late, by about 210 ns at 23.98 and the fastest drift.
- Only a locked camera coasts, and only for as long as it must still be in step, allowing for the drift that its pulses have shown. That's never more than 98 frames. It takes about 60 frames of lock to earn 25, and again after a long outage. The most jitter cuts that to about 22, and the fastest drift at 24 to about 4. Other losses in the last 32 pulses cut it further, so that a camera near the edge may be unsafe even in a frame that has its pulse.
- Through an outage, a camera keeps its format and follows the last known beat.

### On air
- An unlocked camera may be put on air, since that's the director's decision. It may overshoot, and goes on reporting that it isn't safe.
- A safe camera is never pulled so hard that it would overshoot if it were cut to. But if `on_air_step_ppb` is well under the jitter in ns, one that has only just locked can drift out on air, and then reports that it isn't safe.

### Strays and echoes
- A pulse is taken for an echo if it's within 20.02 us of the one before it, plus two fifths of the tolerance. Echoes may start or stop at any moment without costing the lock.
- What a stray does depends on where it lands:
  - In the window, it's taken for the frame's own pulse if it's the nearest, so one in place of a lost pulse may end the lock.
  - Up to 20 us before a real pulse, it makes that look like its echo, and may count as one lost pulse. But it's taken for the real pulse if it's early by no more than two fifths of the tolerance. On a cable that rings, so is one that's within tolerance until the loop has settled, which takes 32 pulses after a start, a jump or a long outage, and longer after a small move.
  - Within about 15 us of one of the four pulses that give the format, it may be taken for that one. The lock may then come and go for 32 frames, or a few more with jitter.
- After a jump or a change of format, the new pulses are strays until four in a row agree, and a camera coasts on the old beat meanwhile. If the reference has moved earlier by about an echo's delay, up to three count as lost.

### Formats
- Each gap between pulses has to be within 400 ppm of its format, by the camera's untrimmed clock, so jitter slows recognition near that limit.
- A change to exactly half the rate takes 16 of its gaps, the last three in a row, since lost pulses look the same. A pulse on one of the other beats, or a second with no such gap, starts the count again.
- At 25, 29.97 or 30, a pulse of the main's that's halfway between two beats, to within the window, may be a sign of twice the rate. It doesn't end a lock, but no new one begins for 16 frames. A change of format ends that wait, and so does a move of a safe camera's reference, even by half a frame.

### Calls and queues
- If calls of `on_frame` are missed, each frame from the last call to the next counts as a lost pulse, and a second call in one frame does nothing. If the counter goes backward or skips more than half a second, the lock ends and the reference is found afresh.
- At most 64 pulses are read from each input in a frame, including echoes, and the rest wait for the next. So on a cable that rings, the lock can take longer to come back after missed calls.
- A call that reads an echo which has waited over 100 ms takes any pulse in the first 1.02 ms of its frame for an echo too, since a full queue may have dropped the real one. So each input needs its own queue, which holds 100 ms of pulses and their echoes, as 32 entries do.

### Measuring the backup
- Measuring starts once the camera is locked and the backup has given four pulses in a row. Lost pulses, echoes and lone strays on either input don't restart it or spoil the offset.
- The offset is only reported while the backup is ready or standing in. It's within half a frame, rounded toward zero, and one of about half a frame may have either sign.
- The backup is measured afresh if the format changes, or if one input moves against the other by over half the tolerance. The offset follows a smaller move over about 32 frames. It's also measured afresh after a second with no pulse on its beat while the main is there.
- A backup that drifts too slowly to be refused is called mismatched each time that its drift adds up to the tolerance. So is one that moves twice the same way with no ready between, unless one move was a clear jump. It stays mismatched until 100 frames have shown a steady offset, or it has been absent.
- A steady rhythm that's in no format, such as 25 that's 500 ppm off, is mismatched too.

### When the backup stands in
- With the backup ready, a frame only counts as lost if it has neither pulse. The tenth of the tolerance that's left for the offset's error shortens coasting a little, until the main has given 128 more pulses or a frame is out of tolerance.
- A backup that was ready when the main stopped stands in until the main returns, under the rules above for a reference, even if it's absent for a while. If it changes format, it no longer stands in, even if it changes back.
- Strays on a dead main don't keep the backup from standing in. One that comes as the main dies looks like a pulse that's suddenly far off, and a backup that's still on the beat is believed over it for up to three frames.
- While the backup is in use, a frame that has only a pulse of the main's is timed by that. One that's out of tolerance is passed over as a stray, unless the backup has missed three in a row.
- A main that returns on the old beat takes over, and the backup stays ready. One that moves, changes format or returns elsewhere is followed once four pulses in a row show it, and the camera stays `locked` on the backup until then. The same goes for one that returns after both inputs were away for so long that the camera has drifted, and the backup is then measured afresh.
- After calls were missed for half a second or more, the main has 8 frames to show its beat before the backup starts to stand in.

### Changing the cable delay
- `driver.settings` shows the change at once, and the backup's reported offset rises by as much as the delay. The camera starts to move at the next frame, as it would for any other error: gently if it's safe or on air.
- A lock that a change has ended takes a whole new run, even if the delay is changed straight back. A run that's under way goes on only if its frames were all on time by the new delay too.
- With a tolerance well under the default and calls that come late, a big change off air can pull the clock hard enough to miscount a frame. The camera may then take a second or two to lock. For 16 frames after any such miscount, a ready backup is only measured afresh for a move that's wider than the window.
