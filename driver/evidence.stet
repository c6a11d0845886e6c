// Works out the worst that a frame could be out, from the camera's own frames and their pulses.
//
// The tracker's prediction is only a best guess, and is a poor one after few pulses, an outage or a
// big change of trim. So it steers the camera, but this decides whether the camera can be trusted.
// Its times are in ticks of the camera's untrimmed clock.

part evidence_proof

import ./format { Period, ticks_per_ns, ticks_per_second }

// The reference's rate is measured over one to two times this many frames. More would allow longer
// coasting, but lag further behind a clock that's warming up.
const min_baseline = 64

// A measurement has been dropped by the time that there have been this many more.
pub const measurement_life = 2 * min_baseline

// No baseline could vouch for more unmeasured frames than this.
const max_unmeasured = 256

pub type Unmeasured = Int where 0 <= it <= max_unmeasured

const max_frame_error = 1_000_000 * ticks_per_ns

// How late a frame was by its pulse, or how far off that may be.
pub type FrameError = Int where -max_frame_error <= it <= max_frame_error
pub type Margin = Int where 0 <= it <= max_frame_error

// Some frames in a row, which took `ticks`, give or take `slack`.
pub data Stretch { frames: Int = 0, ticks: Int = 0, slack: Int = 0 }
  where 0 <= frames <= 1024
    and -frames * ticks_per_second <= ticks <= frames * ticks_per_second
    and 0 <= slack <= frames * max_frame_error

// A camera's frames leave room in a Stretch for a FrameError at each end.
const max_frame = ticks_per_second - 2 * max_frame_error

type CameraFrames = Stretch where 0 <= it.ticks <= it.frames * max_frame

// What went by between two calls of the driver.
pub type Step = CameraFrames where 1 <= it.frames <= 64

pub type Evidence {
  // The last frame that was measured, and the camera's frames from its start to the present one's.
  measured: FrameError? = none,
  since: CameraFrames = Stretch {},

  // The reference's frames, up to that one. These two make the baseline, and it's kept short by
  // dropping the older.
  older: Stretch = Stretch {},
  newer: Stretch = Stretch {},
}
  where since.frames <= max_unmeasured
    and newer.frames < min_baseline
    and older.frames < min_baseline + max_unmeasured
    and (measured is none or since.frames >= 1)

pub fn Evidence.new() -> Evidence { Evidence {} }

// Takes the frames that just ended, and how late the first of them was, if its pulse came.
pub fn Evidence.add(edit self, step: Step, lateness: FrameError?) {
  if lateness is some(now) {
    if @measured is some(before) {
      newer = joined(@newer, Stretch { ..@since, ticks: @since.ticks + before - now })
      (@older, @newer) = if newer.frames < min_baseline {
        (@older, newer)
      } else {
        (newer, Stretch {})
      }
    }

    @since = step
    @measured = now
  } else if @since.frames + step.frames <= max_unmeasured {
    @since = joined(@since, step)
  } else {
    self = Evidence {}
  }
}

// `add`, in a form that a claim can call.
pub fn Evidence.after(take self, step: Step, lateness: FrameError?) -> Evidence {
  var later = self
  later.add(step, lateness)
  later
}

// For when every frame turns out to have been this much later than it was measured. That leaves the
// reference's rate as it was. A frame that's out by more than any tolerance is no evidence.
pub fn Evidence.shifted(self, later: FrameError) -> Evidence {
  measured = @measured else return self
  Evidence { ..self, measured: FrameError.of(measured + later) else return Evidence {} }
}

// Whether the present frame has to be within `tolerance`, if no measurement was off by more than
// `jitter`, and the two clocks kept their rates.
pub fn Evidence.shows_within(self, tolerance: FrameError, jitter: Margin) -> Bool {
  measured = @measured else return false
  baseline = joined(@older, @newer)
  if baseline.frames == 0 { return false }

  // These are all multiplied by the baseline's frames, so that nothing is rounded.
  lateness = baseline.frames * (measured + @since.ticks) - @since.frames * baseline.ticks
  doubt_of_phase = baseline.frames * (jitter + @since.slack)
  doubt_of_rate = @since.frames * (2 * jitter + baseline.slack)
  lateness.abs() + doubt_of_phase + doubt_of_rate <= baseline.frames * tolerance
}

// How many frames before the present one the last that was measured began.
pub fn Evidence.age(self) -> Unmeasured { @since.frames }

// How far out the present frame may be, if the last measurement was right and the reference has had
// this period since.
pub fn Evidence.worst_at(self, period: Period) -> Size? {
  (try @measured + @since.ticks - @since.frames * period).abs() + @since.slack
}

fn joined(first: Stretch, second: Stretch) -> Stretch {
  require first.frames + second.frames <= 1024

  Stretch {
    frames: first.frames + second.frames,
    ticks: first.ticks + second.ticks,
    slack: first.slack + second.slack,
  }
}
