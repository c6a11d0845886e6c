// Tells the camera what to do in the frame that's beginning.

part of genlock

fn Driver.correct(self, frame: Frame, format: Format, position: Position) {
  is_right_format = frame.format == format
  if @is_on_air {
    // In another format there's no phase to aim at, so only the clock's rate is matched.
    aim = if is_right_format { position } else { Position { ..position, lateness: 0 } }
    Camera.set_trim(steering.gentle(aim, frame.trim, @settings))
  } else if @status.is_safe {
    Camera.set_trim(steering.steady(position, @settings))
  } else if is_right_format and is_close(position, @settings) {
    Camera.set_trim(steering.fine(position, @settings.limits))
  } else {
    if not is_right_format { Camera.set_format(format) }
    correction = steering.coarse(position, @settings.limits)
    Camera.set_extra_lines(correction.extra_lines)
    Camera.set_trim(correction.trim)
  }
}
