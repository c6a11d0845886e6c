const ns = formats.ticks_per_ns

// At 25 frames a second with 1000 lines, a line is 40 us, and 1 ppm gains 40 ns in a frame.
const limits = Limits { lines: 1000, max_lines_added: 1000, max_lines_dropped: 40 }

fn late_by(late_ns: Int, matching_trim: Rate = 0) -> Position {
  Position { lateness: late_ns * ns, period: formats.period(:fps_25), matching_trim }
}

fn coarse_step(late_ns: Int, matching_trim: Rate) -> (Int, Int) {
  correction = coarse(late_by(late_ns, matching_trim), limits)
  (correction.extra_lines, correction.trim)
}

test coarse_step {
  0, 0            => (0, 0)
  2000, 0         => (0, 50_000)
  -2000, 7        => (0, -49_993)
  19_000, 0       => (0, 100_000)
  21_000, 0       => (-1, -100_000)
  120_000, 0      => (-3, 0)
  -120_000, 0     => (3, 0)
  1_600_000, 0    => (-40, 0)
  1_640_000, 0    => (959, 0)
  -19_998_500, 0  => (500, 25_000)
  10_000, 90_000  => (-1, -100_000)
  30_000, -90_000 => (0, 100_000)
}

test "a camera that can add few lines goes the way that takes fewer frames" {
  tight = Limits { ..limits, max_lines_added: 10 }
  expect coarse(late_by(-4_000_000), tight).extra_lines == 10
  expect coarse(late_by(-12_000_000), tight).extra_lines == -40
}

test "a crystal that's 50 ppm slow needs 50 ppm of trim" {
  exact = formats.period(:fps_29_97)
  expect matching_trim(:fps_29_97, exact) == 0
  expect matching_trim(:fps_29_97, exact - exact / 20_000) == 50_002
}

test "a correction takes out an eighth of the error once the camera is locked, and all until then" {
  expect steady(late_by(320, 5000), Settings {}) == 6000
  expect fine(late_by(320, 5000), limits) == 13_000
}

test "on air, the clock eases up to its limit and back, and never overshoots" {
  settings = Settings { on_air_step_ppb: each(10, 1000, 50_000) }
  var late = 100_000 * ns, trim: Trim = 0
  for _ in 0..2000 {
    next = gentle(Position { ..late_by(0), lateness: late }, trim, settings)
    expect (next - trim).abs() <= settings.on_air_step_ppb and 0 <= next <= 10_000
    trim = next
    late -= trim * 120  // 1 ppb gains 120 ticks in a frame.
    expect late >= 0
  }

  expect late < ns
}
