// The frame rates that a studio's reference can have, and the unit that the driver measures in.

// The driver counts time in ticks of a third of a picosecond. The third makes every format's frame
// a whole number of ticks, so no rate is ever rounded. The rest leaves room for the loop's small
// corrections.
pub const ticks_per_ns = 3000
pub const ticks_per_second = ticks_per_ns * 1_000_000_000

// A format has exactly `frames` frames in `seconds` seconds.
pub table Format | frames: Int | seconds: Int | label: Str {
  fps_23_98      | 24_000      | 1001         | "23.98"
  fps_24         | 24          | 1            | "24"
  fps_25         | 25          | 1            | "25"
  fps_29_97      | 30_000      | 1001         | "29.97"
  fps_30         | 30          | 1            | "30"
  fps_50         | 50          | 1            | "50"
  fps_59_94      | 60_000      | 1001         | "59.94"
  fps_60         | 60          | 1            | "60"
}

// A frame's length in ticks. Every format's is well inside this range, even by a clock that's off.
pub type Period = Int where ticks_per_second / 64 <= it <= ticks_per_second / 20

// How far a camera's clock may be from the reference's, in parts per million. 29.97 and 30 are
// 1000 ppm apart, so this has to be under half of that.
const max_clock_error_ppm = 400

pub fn period(format: Format) -> Period {
  // Nothing is lost in the division.
  claim result * format.frames == format.seconds * ticks_per_second

  periods[Int(format)]
}

// The driver needs these several times in each frame, and a division is slow.
const periods: List<Int> =
  Format.all.map(format => format.seconds * ticks_per_second / format.frames)

// Whether this many ticks could be one frame of the format.
pub fn fits(format: Format, gap: Int) -> Bool {
  claim result == is_within_400_ppm(gap, format)

  exact = period(format)
  margin = exact * max_clock_error_ppm / 1_000_000
  exact - margin <= gap <= exact + margin
}

pub spec fn is_within_400_ppm(gap: Int, format: Format) -> Bool {
  exact = format.seconds * ticks_per_second
  (gap * format.frames - exact).abs() * 1_000_000 <= exact * 400
}

// Returns the format that has frames of about this length.
pub fn with_period(gap: Int) -> Format? {
  // No gap fits two formats, so 29.97 can't be taken for 30.
  claim every format: Format { fits(format, gap) == (result == some(format)) }

  for format in Format.all {
    if fits(format, gap) { return format }
  }

  none
}

// Whether `slow` is what `fast` looks like when every other pulse is lost.
pub fn is_half_of(slow: Format, fast: Format) -> Bool { period(slow) == 2 * period(fast) }

// Whether it's what some faster format looks like then.
pub fn is_half_rate(format: Format) -> Bool { Format.all.any(fast => is_half_of(format, fast)) }

pub spec fn is_twice(fast: Format, slow: Format) -> Bool {
  fast.frames * slow.seconds == 2 * slow.frames * fast.seconds
}
