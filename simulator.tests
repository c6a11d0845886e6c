fn readings(edit studio: Studio, duration: Duration) -> List<Reading> {
  var all = List<Reading>()
  studio.watch(duration, reading => all.push(reading))
  all
}

test "with no pulses, a camera drifts by its crystal's error" {
  var studio = Studio.new(:fps_25)
  studio.noise.lost_percent = 100
  studio.run(3ms)
  _ = studio.add_camera(CameraSetup { crystal_ppb: -25_000 })
  seen = readings(edit studio, 130ms)
  expect seen.map(reading => reading.error_ns) == [3_001_000, 3_002_000, 3_003_000]
  expect seen.all(reading => reading.status == :no_reference)
}

test "a cable that's longer than the driver was told makes its camera that much late" {
  var studio = Studio.new(:fps_25)
  _ = studio.add_camera(CameraSetup { real_delay_ns: 1500 })
  studio.run(2s)
  expect readings(edit studio, 1s).all(reading => (reading.error_ns - 1500).abs() <= 2)
}

test "a cut takes the other cameras off air" {
  var studio = Studio.new(:fps_25)
  for _ in 0..3 { studio.cut_to(studio.add_camera()) }
  studio.cut_to(1)
  expect readings(edit studio, 41ms).map(reading => reading.is_on_air) == [false, true, false]
}

test "a driver can be called later, or not at all" {
  var studio = Studio.new(:fps_25)
  camera = studio.add_camera()
  studio.set_latency(camera, 5ms)
  studio.miss_calls(camera, 2)
  expect readings(edit studio, 124ms).is_empty()
  expect readings(edit studio, 2ms).size == 1
}

fn noisy_run(seed: Int) -> List<Reading> {
  var studio = Studio.new(:fps_50, seed)
  studio.noise = Noise { jitter_ns: 100, lost_percent: 10, stray_percent: 10 }
  _ = studio.add_camera()
  readings(edit studio, 1s)
}

test "a seed repeats its run" {
  expect noisy_run(1) == noisy_run(1) and noisy_run(1) != noisy_run(2)
}

// How long after the first pulse that's on a camera's cable each of them arrives.
fn Studio.on_cable_ns(self) -> List<Int> {
  cable = @rigs[0].main.pulses
  cable.map(pulse => Int((pulse.arrives - cable[0].arrives) / ns))
}

// A pulse is due in 1 ms, and will then spend 1 ms on the cable.
fn before_a_pulse() -> Studio {
  var studio = Studio.new(:fps_25)
  _ = studio.add_camera(CameraSetup { real_delay_ns: 1_000_000 })
  studio.run(39ms)
  studio
}

test "echoes follow each real pulse, and are lost with it" {
  (lost_percent, pulses) = each((0, [0, 300, 19_000][..]), (100, []))
  var studio = before_a_pulse()
  studio.noise = Noise { lost_percent, echoes_ns: [19_000, 300] }
  studio.run(1500us)
  expect studio.on_cable_ns() == pulses
}

test "a stray can be aimed just before a pulse" {
  var studio = before_a_pulse()
  studio.send_stray_before_pulse(390)
  studio.run(1500us)
  expect studio.on_cable_ns() == [0, 390]
}

test "the reference can be moved by less than a microsecond" {
  later_ns = each(-900, 900)
  var studio = before_a_pulse()
  studio.move_reference(later_ns)
  expect readings(edit studio, 50ms).map(reading => reading.error_ns) == [-later_ns, -later_ns]
}

// Two cameras with two inputs each, at 39 ms. Their drivers aren't called, so pulses stay queued.
fn with_two_inputs() -> Studio {
  var studio = Studio.new(:fps_25)
  studio.run(39ms)
  for _ in 0..2 {
    setup = CameraSetup { settings: Settings { backup_cable_delay_ns: 1200 }, has_backup: true }
    studio.miss_calls(studio.add_camera(setup), 1000)
  }

  studio
}

// Empties one of a camera's queues. Its times count from when the camera was switched on.
fn Studio.received_ns(edit self, camera: CameraId, input: Input) -> List<u64> {
  var times = List<u64>()
  with Camera, BackupInput = edit @rigs[camera].camera {
    loop {
      pulse = if input is :main { Camera.next_pulse() } else { BackupInput.next_backup_pulse() }
      times.push(pulse else break)
    }
  }

  times
}

test "a backup has its own offset, format, rate and cable" {
  (format, offset_ns, fast_ppb, times) = each<(Format, Int, CrystalError, List<u64>)>(
    (:fps_25, 2_000_000, 0, [3_001_200, 43_001_200]),
    (:fps_25, -7_000_000, 0, [34_001_200]),
    (:fps_50, 0, 0, [1_001_200, 21_001_200, 41_001_200]),
    (:fps_25, 0, 1000, [1_001_200, 41_001_160]),
  )

  var studio = with_two_inputs()
  studio.start_backup(format, offset_ns, fast_ppb)
  studio.run(50ms)
  expect studio.received_ns(0, :backup) == times
  expect studio.received_ns(0, :main) == [1_000_000, 41_000_000]
}

test "a backup can be moved, and a stray aimed just before its pulse" {
  var studio = with_two_inputs()
  studio.start_backup(:fps_25, 0)
  studio.move_backup(5000)
  studio.send_stray_before_pulse(390, :backup)
  studio.run(2ms)
  expect studio.received_ns(0, :backup) == [1_005_810, 1_006_200]
}

test "each input can be stopped or spoiled for one camera" {
  (input, other) = each((Input.main, Input.backup), (:backup, :main))
  var studio = with_two_inputs()
  studio.start_backup(:fps_25, 0)
  studio.set_noise(0, input, Noise { lost_percent: 100 })
  studio.send_stray(input, camera: 1)
  studio.run(2ms)
  expect studio.received_ns(0, input).size == 0 and studio.received_ns(0, other).size == 1
  expect studio.received_ns(1, input).size == 2 and studio.received_ns(1, other).size == 1
  studio.set_noise(0, input, none)
  studio.run(40ms)
  expect studio.received_ns(0, input).size == 1
}

test "a stopped backup is absent, and a camera with one input never has one" {
  var studio = Studio.new(:fps_25)
  studio.start_backup(:fps_25, 1_000_000)
  for has_backup in [true, false] { _ = studio.add_camera(CameraSetup { has_backup }) }
  studio.run(1s)
  expect studio.backup_state(0) == :measuring and studio.backup_state(1) == :absent
  studio.backup_noise.lost_percent = 100
  studio.run(1100ms)
  expect readings(edit studio, 1s).all(reading => reading.backup == :absent)
}
