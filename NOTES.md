# Notes

## Open questions about the spec
- **Where must frames begin together?** At the cameras, if `cable_delay_ns` is the reference cable's delay. To have them arrive together at the switcher, add the video cable's delay to it.
- **How long is "the required run", and how tight is the tolerance?** The spec gives no numbers, so they're settings: 5 frames and 500 ns by default.
- **Is a coasting camera safe to use?** Yes, for a set number of frames in a row (25 by default), and only if it was locked first. Until the driver has learned the rate from 32 pulses, it coasts no more frames than it has heard pulses.
- **May an unlocked camera be put on air?** Yes. That's the director's decision, so the driver doesn't refuse. It corrects gently, and goes on reporting that the camera isn't safe.

## Rules that must always hold
1. A camera that's on air never has lines added or dropped, or its format changed, even if it's cut to in the middle of a step.
2. The clock of a camera that's on air only changes gently.
3. A camera is only called locked after the required run of frames within tolerance, and a camera that's called safe really is in step with the studio, whatever its cable's length.
4. A lone stray pulse never changes the detected format.
5. Fractional frame rates are exact: 29.97 is 30000/1001, is never taken for 30, and never drifts.
6. An off-air camera locks within few frames, and a few lost pulses don't cost it its lock.
7. Nothing that arrives on the reference cable crashes the driver.
