// A camera's crystal warms or cools. The scripts test/drift_* try this on many more.

import genlock { Format, Settings }
import ../simulator { CameraSetup, Studio }
import ./helpers { is_in_step, locked_in, readings }

test "on air, it follows a crystal that warms up by 0.5 ppm a second" {
  var studio = locked_in(each(Format.fps_23_98, :fps_60))
  studio.cut_to(0)
  for tenth in 0..300 {
    studio.set_crystal(0, 37_000 - 50 * tenth)
    expect readings(edit studio, 100ms).all(is_in_step)
  }
}

test "a crystal that's warming up isn't coasted on until the camera is out of step" {
  var studio = locked_in(each(Format.fps_23_98, :fps_60))
  studio.cut_to(0)
  ppb_a_tenth = each(-50, 10, 20, 30, 50)
  for tenth in 0..120 {
    if tenth == 100 { studio.noise.lost_percent = 100 }
    studio.set_crystal(0, 37_000 + ppb_a_tenth * tenth)

    // It still gets through a few lost pulses.
    studio.watch(100ms, reading => {
      expect is_in_step(reading) or (tenth > 100 and not reading.status.is_safe)
    })
  }
}

test "a crystal that warms from the start isn't coasted on for too long, however soon the outage" {
  (coast_frames, ppb_a_tenth) = each((25, 50), (1000, 5))
  outage_tenth = each(12, 14, 16, 40)
  var studio = Studio.new(:fps_23_98)
  studio.noise.jitter_ns = 50
  _ = studio.add_camera(CameraSetup { settings: Settings { coast_frames } })
  var worst_ns = 0
  for tenth in 0..150 {
    if tenth == outage_tenth {
      expect studio.status(0) == :locked
      studio.noise.lost_percent = 100
    }

    studio.set_crystal(0, ppb_a_tenth * tenth)
    studio.watch(100ms, reading => {
      if reading.status.is_safe { worst_ns = max(worst_ns, reading.error_ns.abs()) }
    })
  }

  expect worst_ns <= 500
}
