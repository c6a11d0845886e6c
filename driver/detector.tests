fn hear_frames(edit detector: Detector, format: Format, count: Int) {
  for _ in 0..count { detector.hear_gap(formats.period(format)) }
}

fn settled_on(format: Format) -> Detector {
  var detector = Detector.new()
  hear_frames(edit detector, format, 3)
  detector
}

test "three gaps name a format, and two don't" {
  format = each(Format.all)
  var detector = Detector.new()
  hear_frames(edit detector, format, 2)
  expect detector.format is none and detector.steady_period() is none
  hear_frames(edit detector, format, 1)
  expect detector.format == format and detector.steady_period() == formats.period(format)
}

test "a stray pulse that makes a frame of another format changes nothing" {
  format = each(Format.all)
  lure = formats.period(each(Format.all))
  frames_lost = each(0..5)
  var detector = settled_on(format)
  for gap in [lure, (frames_lost + 1) * formats.period(format) - lure, formats.period(format)] {
    detector.hear_gap(gap)
    expect detector.format == format
  }
}

test "a stray pulse in the middle of the first frame isn't taken for twice the rate" {
  var detector = Detector.new()
  hear_frames(edit detector, :fps_50, 2)
  hear_frames(edit detector, :fps_25, 2)
  expect detector.format is none
}

test "a real change is followed after three gaps" {
  (from, to) = each((Format.fps_30, Format.fps_29_97), (:fps_25, :fps_50), (:fps_60, :fps_24))
  var detector = settled_on(from)
  hear_frames(edit detector, to, 2)
  expect detector.format == from
  hear_frames(edit detector, to, 1)
  expect detector.format == to
}

test "losing every other pulse only halves the rate after sixteen gaps" {
  var detector = settled_on(:fps_50)
  hear_frames(edit detector, :fps_25, 15)
  expect detector.format == :fps_50 and detector.steady_period() is none
  hear_frames(edit detector, :fps_25, 1)
  expect detector.format == :fps_25
}

test "the count toward half the rate doesn't carry over to a new format" {
  var detector = settled_on(:fps_50)
  hear_frames(edit detector, :fps_25, 15)
  hear_frames(edit detector, :fps_60, 3)
  hear_frames(edit detector, :fps_30, 15)
  expect detector.format == :fps_60
}

// What comes before a clean frame: some lost pulses, and perhaps a stray this far into a frame.
data Fault { lost: Int where 0 <= it <= 20, stray_percent: StrayPercent? }

type StrayPercent = Int where 1 <= it <= 40
type ClockPpm = Int where -399 <= it <= 399

const halvings: List<(Format, Format)> = [
  (:fps_50, :fps_25),
  (:fps_59_94, :fps_29_97),
  (:fps_60, :fps_30),
]

test "half the rate takes sixteen clean frames, whatever is lost or strays between them" (
  faults: [Fault; 14],
  ppm: ClockPpm,
) {
  (fast, slow) = each(halvings)
  frame = formats.period(slow) + formats.period(slow) * ppm / 1_000_000
  var detector = settled_on(fast)
  for fault in faults {
    if fault.stray_percent is some(percent) {
      detector.hear_gap(frame * percent / 101)
      detector.hear_gap((fault.lost + 1) * frame - frame * percent / 101)
    } else if fault.lost > 0 {
      detector.hear_gap((fault.lost + 1) * frame)
    }

    detector.hear_gap(frame)
  }

  detector.hear_gap(frame)
  expect detector.format == fast
  detector.hear_gap(frame)
  expect detector.format == slow
}

test "one pulse at the full rate starts those sixteen again, even with a stray before it" (
  fault: Fault,
  ppm: ClockPpm,
) {
  (fast, slow) = each(halvings)
  frame = formats.period(fast) + formats.period(fast) * ppm / 1_000_000
  var detector = settled_on(fast)
  hear_frames(edit detector, slow, 15)
  stray = frame * (fault.stray_percent else 0) / 101
  if stray > 0 { detector.hear_gap(stray) }
  detector.hear_gap((2 * fault.lost + 1) * frame - stray)
  hear_frames(edit detector, slow, 15)
  expect detector.format == fast
}

test "two seconds of silence start those sixteen again" {
  var detector = settled_on(:fps_50)
  hear_frames(edit detector, :fps_25, 15)
  detector.hear_gap(2 * formats.ticks_per_second)
  hear_frames(edit detector, :fps_25, 3)
  expect detector.format == :fps_50
}

type SilentFrames = Int where 31 <= it <= 300

test "so does any spell of over a second with no gap at half the rate" (silent: SilentFrames) {
  (fast, slow) = each(halvings)
  var detector = settled_on(fast)
  hear_frames(edit detector, slow, 15)

  // It's one long gap, or else only every third pulse is heard.
  step = each(silent, 3)
  for _ in 0..silent.ceil_div(step) { detector.hear_gap(step * formats.period(slow)) }
  hear_frames(edit detector, slow, 15)
  expect detector.format == fast
  hear_frames(edit detector, slow, 1)
  expect detector.format == slow
}

test "the steady period is the mean of the last three gaps" {
  var detector = settled_on(:fps_25)
  exact = formats.period(:fps_25)
  for error in [9000, 300, -600, 1200] { detector.hear_gap(exact + error) }
  expect detector.steady_period() == exact + 300
}

test "a rhythm that's no format is never detected" {
  var detector = Detector.new()
  for _ in 0..100 { detector.hear_gap(formats.ticks_per_second / 48) }
  expect detector.format is none
}
