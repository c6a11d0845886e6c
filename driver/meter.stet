// Measures how late the backup is against the main, and notices when that isn't steady.

import ./format { ticks_per_second }
import ./tolerance { Tolerance, max_jitter }

// In ticks of true time. This has room for half of the longest frame and a cable, either way.
pub type Offset = Int where -ticks_per_second / 40 <= it <= ticks_per_second / 40

pub const pairs_to_ready = 100

// The offset is a mean of about this many pairs, so that it keeps up with a small move.
const memory = 32

// The mean of fewer pairs than this is too rough to judge the next one by.
const pairs_to_trust = 8

// Any fewer in a row may be strays.
const outliers_to_move = 4

pub type Meter {
  pub readonly tolerance: Tolerance,

  // The best guess so far.
  pub readonly offset: Offset? = none,

  // The frames with both pulses that have shown it, and those in a row since that haven't.
  pub readonly pairs: Int where 0 <= it <= pairs_to_ready = 0,
  outliers: Int where 0 <= it < outliers_to_move = 0,

  // The first pair, and later the offset as it became ready. A drift is seen against this.
  pub readonly anchor: Offset = 0,

  // The sign of the last move, if it may have been part of a drift.
  heading: Int where -1 <= it <= 1 = 0,
  pub readonly is_drifting: Bool = false,
}

pub fn Meter.new(tolerance: Tolerance) -> Meter { Meter { tolerance } }

pub fn Meter.is_ready(self) -> Bool {
  claim result == (@pairs >= 100)

  @pairs == pairs_to_ready
}

// Starts from a rough guess, which says where to look for the backup's pulses.
pub fn Meter.start(edit self, guess: Offset) {
  @forget()
  @offset = guess
}

// Drops the measurement. A drift is remembered, since only a steady offset shows that it's over.
pub fn Meter.forget(edit self) { (@offset, @pairs, @outliers) = (none, 0, 0) }

pub fn Meter.forget_outliers(edit self) { @outliers = 0 }

// Takes the offset that one frame's two pulses show. If it doesn't `count`, it can only be a move.
pub fn Meter.hear_pair(edit self, seen: Offset, counts: Bool) {
  mean = @offset else return
  if @pairs > 0 and @is_outlier(seen, mean) {
    if @outliers + 1 < outliers_to_move { @outliers += 1 } else { @hear_move(seen - mean) }
    return
  }

  @outliers = 0
  if not counts { return }
  was_ready = @is_ready()
  @pairs = min(@pairs + 1, pairs_to_ready)
  new_mean = mean + (seen - mean) / min(@pairs, memory)
  @offset = new_mean
  if @pairs == 1 { @anchor = seen }
  if @is_ready() and not was_ready { (@anchor, @heading, @is_drifting) = (new_mean, 0, false) }
}

// Jitter of a fifth of the tolerance on each input puts a pair up to two fifths from the mean. So a
// move of over the tolerance puts it at least three fifths away.
fn Meter.is_outlier(self, seen: Offset, mean: Offset) -> Bool {
  (seen - @anchor).abs() > @tolerance
    or (@pairs >= pairs_to_trust and 2 * (seen - mean).abs() > @tolerance)
}

// For when one input has moved against the other, so that the offset is `later` by that many ticks.
pub fn Meter.hear_move(edit self, later: Int) {
  // A drift shows as an offset that has crept further than jitter explains, or as two moves the
  // same way. It can't hold still and then make a big one.
  is_jump = @pairs >= 2 * pairs_to_trust and not (-2 * @tolerance <= later <= 2 * @tolerance)
  has_crept =
    @pairs > 0 and @offset is some(mean) and (mean - @anchor).abs() > 2 * max_jitter(@tolerance)
  if not is_jump and (has_crept or later.sign() == @heading) { @is_drifting = true }
  @heading = if is_jump { 0 } else { later.sign() }
  @forget()
}
