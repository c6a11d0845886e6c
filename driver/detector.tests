fn hear_frames(edit detector: Detector, format: Format, count: Int) {
  for _ in 0..count { detector.hear_gap(formats.period(format)) }
}

fn settled_on(format: Format) -> Detector {
  var detector = Detector.new()
  hear_frames(edit detector, format, 3)
  detector
}

test "three gaps name a format, and two don't" {
  format = each(Format.all)
  var detector = Detector.new()
  hear_frames(edit detector, format, 2)
  expect detector.format is none and detector.steady_period() is none
  hear_frames(edit detector, format, 1)
  expect detector.format == format and detector.steady_period() == formats.period(format)
}

test "a stray pulse that makes a frame of another format changes nothing" {
  format = each(Format.all)
  lure = formats.period(each(Format.all))
  frames_lost = each(0..5)
  var detector = settled_on(format)
  for gap in [lure, (frames_lost + 1) * formats.period(format) - lure, formats.period(format)] {
    detector.hear_gap(gap)
    expect detector.format == format
  }
}

test "a stray pulse in the middle of the first frame isn't taken for twice the rate" {
  var detector = Detector.new()
  hear_frames(edit detector, :fps_50, 2)
  hear_frames(edit detector, :fps_25, 2)
  expect detector.format is none
}

test "a real change is followed after three gaps" {
  (from, to) = each((Format.fps_30, Format.fps_29_97), (:fps_25, :fps_50), (:fps_60, :fps_24))
  var detector = settled_on(from)
  hear_frames(edit detector, to, 2)
  expect detector.format == from
  hear_frames(edit detector, to, 1)
  expect detector.format == to
}

test "losing every other pulse only halves the rate after sixteen gaps" {
  var detector = settled_on(:fps_50)
  hear_frames(edit detector, :fps_25, 15)
  expect detector.format == :fps_50 and detector.steady_period() is none
  hear_frames(edit detector, :fps_25, 1)
  expect detector.format == :fps_25
}

test "the steady period is the mean of the last three gaps" {
  var detector = settled_on(:fps_25)
  exact = formats.period(:fps_25)
  for error in [9000, 300, -600, 1200] { detector.hear_gap(exact + error) }
  expect detector.steady_period() == exact + 300
}

test "a rhythm that's no format is never detected" {
  var detector = Detector.new()
  for _ in 0..100 { detector.hear_gap(formats.ticks_per_second / 48) }
  expect detector.format is none
}
