// Pulses arrive that the reference never sent.

import genlock { Format }
import ../simulator { CameraSetup, Studio }
import ./helpers {
  Start, find_format, frames, frames_to_lock, is_honest, is_in_step, locked_in, readings,
  switched_on,
}

test "a stray pulse anywhere in a frame changes neither the format nor the lock" {
  format = each(Format.all)
  var studio = locked_in(format)

  // The strays step through the frame, and land halfway through it, among other places.
  studio.run(frames(format, 200) - 3s)
  for stray in 0..20 {
    studio.send_stray()
    seen = readings(edit studio, frames(format, 101) / 20)
    expect seen.all(reading => reading.status.is_safe and reading.detected_format == format)

    // The first comes up to 1 us before a real pulse, so it may count as a lost one.
    expect seen.count(reading => reading.status != :locked) <= if stray == 0 { 1 } else { 0 }
  }
}

test "a stray at the very start of a frame that's being stepped doesn't hold up the lock" {
  var studio = Studio.new(:fps_24)
  _ = studio.add_camera(CameraSetup { format: :fps_30, latency: 0us })

  // The cut cancels the first step, so the second is in the frame that begins just now.
  studio.run(175ms)
  studio.cut_to(0)
  studio.send_stray()
  studio.cut_to(studio.add_camera())
  expect frames_to_lock(readings(edit studio, 8s).filter(reading => reading.camera == 0)) <= 12
}

// When each frame of a camera's first half second begins, counted from when it was switched on.
fn Start.frame_starts(self) -> List<Duration> {
  var studio = @studio(), starts = List<Duration>()
  period_ns = 1_000_000_000 * @reference.seconds / @reference.frames
  for ms in 0..500 {
    for reading in readings(edit studio, 1ms) {
      beat = (1000 * (1000 * ms + Int(@phase_us)) - reading.error_ns + period_ns / 2) / period_ns
      start_ns = 1_000_000_000 * beat * @reference.seconds / @reference.frames + reading.error_ns
      starts.push(1us * ((start_ns + 500) / 1000 - Int(@phase_us)))
    }
  }

  starts
}

// How long it is until the reference's next pulse, this long after the camera was switched on.
fn Start.ns_to_pulse(self, at: Duration) -> Int {
  now_ns = 1000 * (at.micros() + Int(@phase_us))
  (-now_ns * @reference.frames).floor_mod(1_000_000_000 * @reference.seconds) / @reference.frames
}

test "a lone stray that poses as any frame's own pulse neither fakes a run nor holds up the lock for long" (
  start: Start,
) {
  for at in start.frame_starts() {
    var studio = start.studio()
    var seen = readings(edit studio, at)
    stray = seen.size
    studio.send_stray()
    seen += readings(edit studio, 2s)

    detected =
      seen.find_where(reading => reading.detected_format is not none) else panic("no format")

    if stray > detected {
      // One that's just before a real pulse may count as a lost one, which restarts the run of 5.
      is_just_before = 0 < start.ns_to_pulse(at) <= 20_220
      expect frames_to_lock(seen) <= max(detected + 12, if is_just_before { stray + 6 } else { 0 })
    } else {
      // It may be among the four pulses that give the format, and spoil the loop's first rate,
      // which takes its memory of 32 pulses to wear off.
      expect seen.all(is_honest)
      expect seen[detected + 32..].all(is_in_step)
    }
  }
}

test "a stray in place of a pulse isn't taken for a drift, and so only costs one new run" (
  seed: u16,
) {
  var studio = switched_on(:fps_25, seed)
  find_format(edit studio)
  studio.run(8s)
  studio.send_stray_before_pulse(each(1000, 2000, 2400))
  studio.noise.lost_percent = 100
  var seen = readings(edit studio, 40ms)
  studio.noise.lost_percent = 0
  seen += readings(edit studio, 2s)
  expect seen.count(reading => not is_in_step(reading)) == 5
  expect seen.all(reading => reading.error_ns.abs() <= 350)
}
