// How close to the reference a frame has to begin, and the limits that follow from that.

import ./format { ticks_per_ns }

// The jitter may be a fifth of this, and with any more than 2 us, 60 can pass for 59.94.
const max_tolerance_ns = 10_000

pub type ToleranceNs = Int where 1 <= it <= max_tolerance_ns

// The same, in ticks.
pub type Tolerance = Int where 0 < it <= max_tolerance_ns * ticks_per_ns

pub fn in_ticks(tolerance_ns: ToleranceNs) -> Tolerance { tolerance_ns * ticks_per_ns }

// How far off a pulse's timestamp may be. README.md asks for a tolerance of five times that.
pub fn max_jitter(tolerance: Tolerance) -> Size { tolerance / 5 }

// A pulse that's further off than the tolerance and this margin is ignored as a stray.
const stray_margin_ns = 2000

// How far from its beat a pulse may be and still be taken for that beat's own.
pub fn window(tolerance: Tolerance) -> Size { tolerance + stray_margin_ns * ticks_per_ns }

pub fn window_ns(tolerance_ns: ToleranceNs) -> Size { tolerance_ns + stray_margin_ns }

pub const max_window_ns = max_tolerance_ns + stray_margin_ns

pub const max_pulse_error = max_window_ns * ticks_per_ns

// How many ticks after its beat a pulse came, if that was within the window.
pub type PulseError = Int where -max_pulse_error <= it <= max_pulse_error
