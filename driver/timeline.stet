// The words for claims about every pulse so far. None of this is in the built driver.

import ./format as formats { Format }

// The start of the camera's current frame, and the pulses in the order that they were read, without
// their echoes. These are ticks of the untrimmed clock since the driver began.
pub spec data Timeline { origin: Int = 0, pulses: List<Int> = [] }

// Whether the `gaps` gaps that lead up to pulse number `last` were each a frame of the format.
pub spec fn has_rhythm(pulses: [Int], last: Int, gaps: Int, format: Format) -> Bool {
  0 <= gaps <= last < pulses.size and every i in last - gaps..last {
    formats.is_within_400_ppm(pulses[i + 1] - pulses[i], format)
  }
}

// Whether a pulse from number `first` on was the fourth in a row of the format.
pub spec fn shows_format(pulses: [Int], first: Int, format: Format) -> Bool {
  any last in first..pulses.size { has_rhythm(pulses, last, 3, format) }
}
