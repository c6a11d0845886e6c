const ms = 1_000_000 * ns

// With 1000 lines at 25 frames a second, a line is 40 us.
fn switched_on(crystal_ppb: CrystalError = 0, counter: u64 = 0) -> SimulatedCamera {
  SimulatedCamera.new(:fps_25, Limits { lines: 1000 }, crystal_ppb, 0, counter)
}

fn next_frame_ns(edit camera: SimulatedCamera) -> i128 {
  expect camera.run_until(camera.now + second)
  camera.frame_began / ns
}

test "extra lines change one frame" {
  var camera = switched_on()
  with Camera = edit camera { Camera.set_extra_lines(10) }
  expect next_frame_ns(edit camera) == 40_400_000
  expect next_frame_ns(edit camera) == 80_400_000
  with Camera = edit camera { Camera.set_extra_lines(-10) }
  expect next_frame_ns(edit camera) == 120_000_000
}

test "canceling extra lines that have begun ends the frame at once" {
  var camera = switched_on()
  with Camera = edit camera { Camera.set_extra_lines(500) }
  expect not camera.run_until(45 * ms)
  with Camera = edit camera { Camera.set_extra_lines(0) }
  expect next_frame_ns(edit camera) == 45_000_000
}

test "a fast crystal shortens the frame, and the trim can undo that" {
  var camera = switched_on(crystal_ppb: 50_000)
  expect next_frame_ns(edit camera) == 39_998_000
  with Camera = edit camera { Camera.set_trim(-49_998) }
  expect next_frame_ns(edit camera) == 79_998_000
}

test "30000 frames of 29.97 take 1001 seconds" {
  var camera = SimulatedCamera.new(:fps_29_97, Limits {}, 0, 0, 0)
  for _ in 0..30_000 { _ = next_frame_ns(edit camera) }
  expect (camera.now - 1001 * second).abs() < ns
}

test "pulses are stamped by the camera's own clock, which wraps around" {
  var camera = switched_on(crystal_ppb: 100_000, counter: u64.max_value())
  _ = camera.run_until(10 * ms)
  camera.receive_pulse(0)
  camera.receive_pulse(7)
  with Camera = edit camera {
    expect Camera.next_pulse() == 10_000_999
    expect Camera.next_pulse() == 10_001_006
    expect Camera.next_pulse() is none
  }
}

test "a coarse counter rounds a pulse's timestamp down" {
  var camera = SimulatedCamera.new(:fps_25, Limits {}, 0, 0, 0, resolution_ns: 100)
  _ = camera.run_until(10 * ms)
  (jitter_ns, stamp) = each((-1, 9_999_900), (0, 10_000_000), (99, 10_000_000))
  camera.receive_pulse(jitter_ns)
  with Camera = edit camera { expect Camera.next_pulse() == u64(stamp) }
}

test "each misuse is noted" {
  misuse = each(Misuse.all)
  var camera = switched_on()
  camera.set_on_air(misuse is :lines_on_air | :format_on_air)
  with Camera = edit camera {
    match misuse {
      :lines_on_air => Camera.set_extra_lines(1)
      :format_on_air => Camera.set_format(:fps_50)
      :too_many_lines => Camera.set_extra_lines(-41)
      :trim_out_of_range => Camera.set_trim(100_001)
    }
  }

  expect camera.misuse == misuse
}

test "going on air with a step under way is a misuse" {
  var camera = switched_on()
  with Camera = edit camera { Camera.set_extra_lines(1) }
  camera.set_on_air(true)
  expect camera.misuse == :lines_on_air
}

test "stopping partway through a frame doesn't move its end" {
  var once = switched_on(37_123), often = switched_on(37_123)
  for stop in 1..100 { expect not often.run_until(333_333_337 * i128(stop)) }
  expect once.run_until(second) and often.run_until(second)
  expect often.frame_began == once.frame_began
}
