// Why a frame that the evidence vouches for is within tolerance. proved.stet has the law.

part of evidence

// What the evidence is about, and the driver can't see.
pub spec data Truth {
  // The reference's period, and the most that a measurement is off.
  period: Int,
  jitter: Int,

  // How late the present frame is, and how far off the last measurement was.
  lateness: Int,
  last_error: Int,
}

// Whether everything that was noted is as near to the truth as it's meant to be.
pub spec fn Evidence.agrees_with(self, truth: Truth) -> Bool {
  older = @older.ticks - @older.frames * truth.period
  newer = @newer.ticks - @newer.frames * truth.period + truth.last_error
  since = @since.ticks - @since.frames * truth.period - truth.last_error
  match @measured {
    none => @older == Stretch {} and @newer == Stretch {}
    some(measured) => truth.last_error.abs() <= truth.jitter
      and (measured + since - truth.lateness).abs() <= @since.slack
      and newer.abs() <= truth.jitter + @newer.slack
      and (older + newer).abs() <= truth.jitter + @older.slack + @newer.slack
  }
}

// A frame that's shown to be within tolerance really is.
pub proof fn is_sound(evidence: Evidence, truth: Truth, tolerance: FrameError, jitter: Margin) {
  require evidence.agrees_with(truth) and truth.jitter == jitter

  claim if evidence.shows_within(tolerance, jitter) { truth.lateness.abs() <= tolerance }

  if evidence.measured is some(measured) {
    since = evidence.since
    frames = evidence.older.frames + evidence.newer.frames
    ticks = evidence.older.ticks + evidence.newer.ticks
    slack = evidence.older.slack + evidence.newer.slack
    phase_error = measured + since.ticks - since.frames * truth.period - truth.lateness
    rate_error = ticks - frames * truth.period
    scale_bound(frames, phase_error, jitter + since.slack)
    scale_bound(since.frames, rate_error, 2 * jitter + slack)

    // The true lateness differs from the worked-out one by just those two errors.
    prove frames * truth.lateness
      == frames * (measured + since.ticks)
        - since.frames * ticks
        - frames * phase_error
        + since.frames * rate_error
    if frames > 0 { cancel_scale(frames, truth.lateness, tolerance) }
  }
}

proof fn scale_bound(scale: Int, value: Int, bound: Int) {
  require scale >= 0 and value.abs() <= bound

  claim (scale * value).abs() <= scale * bound
}

proof fn cancel_scale(scale: Int, value: Int, bound: Int) {
  require scale > 0

  claim if (scale * value).abs() <= scale * bound { value.abs() <= bound }
}
