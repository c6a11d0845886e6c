import ./format as formats { ticks_per_ns }

const frame = formats.period(:fps_25)
const us = 1000 * ticks_per_ns

// Runs frames of 25, each with pulses at these times.
fn run_frames(edit reference: Reference, count: Int, pulses: [Int]) {
  for _ in 0..count {
    for pulse in pulses { reference.hear(pulse) }
    reference.advance(frame)
  }
}

fn Reference.is_present(self) -> Bool { @tracker is some(found) and not found.tally.is_in_doubt() }

fn following(pulse: Int) -> Reference {
  var reference = Reference.new(us / 2)
  run_frames(edit reference, 4, [pulse])
  reference
}

test "the fourth pulse starts the tracker" {
  var reference = Reference.new(us / 2)
  run_frames(edit reference, 3, [700 * us])
  expect reference.format() is none and not reference.is_present()
  run_frames(edit reference, 1, [700 * us])
  expect reference.format() == :fps_25 and reference.is_present()
  expect reference.tracker?.due == 700 * us
}

test "a reference that jumps, by much or by little, is found again in four pulses" {
  moved = 700 * us + each(-600 * us, 2 * us, 3 * us, 20_000 * us)
  var reference = following(700 * us)
  run_frames(edit reference, 50, [700 * us])
  run_frames(edit reference, 4, [moved])
  expect reference.tracker?.due == moved
}

test "a new format is followed even though it keeps the old beat" {
  var reference = following(700 * us)
  run_frames(edit reference, 2, [700 * us, 20_700 * us])
  expect reference.format() == :fps_50 and reference.tracker?.format == :fps_50
}

test "a long silence keeps the format and the beat" {
  var reference = following(700 * us)
  run_frames(edit reference, 1000, [])
  expect reference.format() == :fps_25 and not reference.is_present()
  run_frames(edit reference, 1, [700 * us])
  expect reference.is_present()
}

test "once its timing is forgotten, it takes four new pulses" {
  var reference = following(700 * us)
  reference.forget_timing()
  run_frames(edit reference, 3, [700 * us])
  expect reference.format() == :fps_25 and not reference.is_present()
  run_frames(edit reference, 1, [700 * us])
  expect reference.is_present()
}

test "a new tracker believes a pulse that's a little early, if the cable was already ringing" {
  is_ringing = each(false, true)
  var reference = Reference.new(us / 2)
  for _ in 0..4 {
    reference.hear(700 * us)
    if is_ringing { _ = reference.hear_echo(701 * us) }
    reference.advance(frame)
  }

  reference.hear(700 * us - us / 4)
  expect reference.hear_echo(700 * us) != is_ringing
}
