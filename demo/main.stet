// A morning at a shopping channel. Three simulated cameras lock to a 59.94 reference, and then the
// director cuts between them while things go wrong. A line is printed whenever a camera's status or
// its backup's state changes.

import genlock { BackupState, Settings, Status }
import ../simulator { CameraId, CameraSetup, Noise, Studio }

type Watched {
  name: Text,
  status: Status = :no_reference,
  backup: BackupState = :absent,
  frames: Int = 0,
  lines_moved: Int = 0,
}

type Show { studio: Studio, cameras: List<Watched> = [] }

fn Show.add(edit self, name: Str, cable_meters: Int, crystal_ppm: Int) -> CameraId {
  settings = Settings { cable_delay_ns: 5 * cable_meters, backup_cable_delay_ns: 6 * cable_meters }
  @cameras.push(Watched { name })
  @studio.add_camera(CameraSetup { settings, crystal_ppb: 1000 * crystal_ppm, has_backup: true })
}

fn Show.scene(edit self, title: Str, duration: Duration) {
  Console.print("\n{title}")
  for edit camera in @cameras { (camera.frames, camera.lines_moved) = (0, 0) }

  edit cameras = @cameras
  @studio.watch(duration, reading => {
    edit camera = cameras[reading.camera]
    camera.frames += 1
    camera.lines_moved += reading.extra_lines.abs()
    if reading.status == camera.status and reading.backup == camera.backup { return }
    (camera.status, camera.backup) = (reading.status, reading.backup)
    offset = if reading.backup_offset_ns is some(ns) { " at {ns.with_commas()} ns" } else { "" }

    columns = [
      "  frame {"{camera.frames}".pad_start(4)}",
      camera.name.pad_end(9),
      if reading.is_on_air { "ON AIR" } else { "      " },
      reading.status.name.pad_end(12),
      "backup {reading.backup.name}{offset}".pad_end(29),
      "{reading.error_ns.with_commas().pad_start(10)} ns out",
      "{"{camera.lines_moved}".pad_start(4)} lines moved",
    ]

    Console.print(columns.join("  "))
  })
}

fn main() {
  var show = Show { studio: Studio.new(:fps_59_94) }
  show.studio.noise = Noise { jitter_ns: 30 }
  show.studio.run(5ms)
  presenter = show.add("presenter", cable_meters: 20, crystal_ppm: 31)
  close_up = show.add("close-up", cable_meters: 90, crystal_ppm: -48)
  _ = show.add("garden", cable_meters: 800, crystal_ppm: 7)
  show.scene("The cameras are switched on.", 2s)

  show.studio.cut_to(presenter)
  show.studio.send_stray()
  show.scene("The presenter goes on air, and a stray pulse changes nothing.", 2s)

  show.studio.noise.lost_percent = 100
  show.scene("The reference drops out.", 300ms)
  show.studio.noise.lost_percent = 0
  show.scene("It comes back.", 2s)

  show.studio.cut_to(close_up)
  show.studio.switch_reference(:fps_59_94, after: 1400us)
  show.scene("Another generator is patched in, 100 us late. The live camera has to glide.", 15s)

  show.studio.backup_noise = Noise { jitter_ns: 30 }
  show.studio.start_backup(:fps_59_94, offset_ns: 1_000_000)
  show.scene("A backup is connected to the second inputs. It's 1 ms late, and is measured.", 3s)
  show.studio.noise.lost_percent = 100
  show.scene("The main dies for a minute, and the backup takes over unseen.", 1m)
  show.studio.noise.lost_percent = 0
  show.scene("The main is back.", 2s)
}
