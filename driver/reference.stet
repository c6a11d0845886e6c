// All that the driver knows of the reference. The detector finds its rhythm, and hands that to the
// tracker, which follows it until it moves.

import ./detector { Detector }
import ./format as formats { Format, ticks_per_second }
import ./timeline { Timeline, has_rhythm }
import ./tolerance { Tolerance }
import ./tracker { Time, Tracker }

// A pulse halfway between two beats may be all that a lossy cable lets through of twice the rate.
// It takes this many frames without another to believe that it was a stray.
const frames_to_trust_rate = 16

pub type Reference {
  pub readonly detector: Detector = Detector.new(),
  pub readonly tracker: Tracker? = none,
  pub readonly last_pulse: Time? = none,

  // Whether that pulse has had an echo, and whether the one before it did.
  is_ringing: Bool = false,
  was_ringing: Bool = false,

  // The last pulse that was halfway between two beats of the present format.
  halfway_pulse: Time? = none,
  tolerance: Tolerance,
  pub readonly heard: ProofOnly<Timeline> = proof_only(Timeline {}),
}
  // The beat that's followed is always in the detected format.
  claim if @tracker is some(found) { @detector.format == found.format }

  // The detector's run is of real gaps between the latest pulses, and leaves none of them out.
  claim match @last_pulse {
    some(last) => @heard.pulses.last() == @heard.origin + last
    none => if @heard.pulses.last() is some(last) { last < @heard.origin - ticks_per_second }
  }

  claim every format: Format {
    every gaps in 1..=3 {
      has_rhythm(@heard.pulses, @heard.pulses.size - 1, gaps, format)
        == (@detector.candidate == format and @detector.run >= gaps)
    }
  }

  claim @follows_latest_pulses()

// Whether the last four pulses, if they're in one format, have given it. The exception is half the
// rate, which may just be lost pulses.
pub spec fn Reference.follows_latest_pulses(self) -> Bool {
  every real: Format {
    if has_rhythm(@heard.pulses, @heard.pulses.size - 1, 3, real) {
      @format() is some(found) and (found == real or formats.is_twice(found, real))
    }
  }
}

pub fn Reference.new(tolerance: Tolerance) -> Reference { Reference { tolerance } }

pub fn Reference.format(self) -> Format? { @detector.format }

// Whether the last four pulses were a frame apart, and the next isn't overdue. That's so on a clean
// cable even while the loop is out.
pub fn Reference.is_steady(self) -> Bool {
  @detector.steady_period() is some(period) and @last_pulse is some(last) and -2 * last < 3 * period
}

// Whether it's steady, and the loop found its last pulse where it should be.
pub fn Reference.is_clean(self) -> Bool {
  @is_steady() and @tracker is some(current) and current.tally.was_as_expected
}

// Whether a recent pulse suggests that the real format has twice the rate of the detected one.
pub fn Reference.may_be_faster(self) -> Bool {
  @halfway_pulse is some(pulse)
    and @format() is some(format)
    and formats.is_half_rate(format)
    and -pulse < frames_to_trust_rate * formats.period(format)
}

// If the last four pulses have just started a loop on a new beat, then that beat may be half a
// frame from the old one, and they themselves were the halfway pulses.
pub fn Reference.forget_halfway_pulse_if_moved(edit self) {
  if @tracker is some(current) and current.tally.is_new { @halfway_pulse = none }
}

pub fn Reference.hear(edit self, pulse: Time) {
  require pulse >= -ticks_per_second * 3 / 4

  claim @heard.origin == old @heard.origin
    and @heard.pulses == old @heard.pulses + [@heard.origin + pulse]
  claim @format() == old @format()
    or (@format() is some(found) and has_rhythm(@heard.pulses, @heard.pulses.size - 1, 3, found))

  format_before = @detector.format
  @heard = proof_only(Timeline { ..@heard, pulses: @heard.pulses + [@heard.origin + pulse] })

  // A pulse with none before it counts as a gap that fits no format.
  @detector.hear_gap(if @last_pulse is some(last) { pulse - last } else { Int.max_value() })
  @last_pulse = pulse
  (@was_ringing, @is_ringing) = (@is_ringing, false)
  if edit @tracker is some(current) {
    current.hear(pulse)
    if current.tally.has_strayed() and current.is_halfway(pulse) { @halfway_pulse = pulse }
  }

  if @detector.format != format_before { @halfway_pulse = none }

  // A steady rhythm that the tracker isn't following is a new reference, or one that has jumped.
  format = @detector.format else return
  period = @detector.steady_period() else return
  is_followed =
    @tracker is some(found) and found.format == format and not found.tally.has_lost_the_beat()
  if not is_followed { @tracker = Tracker.new(format, period, pulse, @tolerance) }
}

// Takes an echo of the latest pulse. Returns whether it shows that the pulse may have been a stray.
pub fn Reference.hear_echo(edit self, echo: Time) -> Bool {
  claim @format() == old @format() and identical(@heard, old @heard)

  @is_ringing = true
  pulse = @last_pulse else return false
  edit current = @tracker else return false
  current.hear_echo(pulse, echo, @was_ringing)
}

// Moves the origin of time to the start of the camera's next frame.
pub fn Reference.advance(edit self, elapsed: Time) {
  require elapsed >= 0

  claim @format() == old @format() and @heard.pulses == old @heard.pulses
  claim @heard.origin == old @heard.origin + elapsed

  @heard = proof_only(Timeline { ..@heard, origin: @heard.origin + elapsed })
  if edit @tracker is some(current) { current.advance(elapsed) }

  // A pulse that's too old to be a Time is many frames old, and so of no use to the detector.
  if @last_pulse is some(last) { @last_pulse = Time.of(last - elapsed) }
  if @halfway_pulse is some(last) { @halfway_pulse = Time.of(last - elapsed) }
}

// Takes over the loop of another input in the same format, whose beat is `lead` before this one's.
pub fn Reference.follow(edit self, other: Tracker, lead: Time) {
  claim @format() == old @format() and identical(@heard, old @heard)
  claim @is_clean() == old @is_clean()

  if @format() != other.format { return }
  var own = @tracker else Tracker.unheard(other.format, @tolerance)
  own.follow(other, lead)
  @tracker = own
}

pub fn Reference.doubt_phase(edit self) {
  if edit @tracker is some(current) { current.doubt_phase() }
}

// For when it isn't known how much time has passed. The format is kept.
pub fn Reference.forget_timing(edit self) {
  @tracker = none
  @last_pulse = none

  // Three seconds part the pulses so far from any that are to come.
  @heard = proof_only(Timeline { ..@heard, origin: @heard.origin + 3 * ticks_per_second })
}
