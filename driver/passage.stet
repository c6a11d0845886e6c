// The steps by which either input's pulses reach its reference, in one call of the driver: `begin`,
// then `hear` for each pulse, and then `finish`.

import ./echoes { EchoFilter }
import ./evidence { Step }
import ./format { ticks_per_second }
import ./reference { Reference }
import ./settings { Settings, Trim, tolerance_of }
import ./timeline { has_rhythm }
import ./timestamps { untrimmed_ticks }
import ./tolerance { max_jitter }
import ./tracker { Time }

// The camera's frames from one call of the driver to the next.
pub data Passage {
  from: u64,
  to: u64,

  // The trim that they ended with.
  trim: Trim,

  // This is none if the two starts can't be related, and then `from` is `to`. That's so in the
  // first call, after the counter was reset, and if the driver wasn't called for a long time.
  step: Step?,
} where (step?.ticks else 0) <= ticks_per_second

// What a timestamp turned out to be. A pulse has no time if it's too far from the passage's start.
// A `dispute` is an echo which shows that the pulse before it may have been a stray.
pub type Heard = pulse(Time?) | dispute | echo

pub fn Passage.elapsed(self) -> Time { @step?.ticks else 0 }

// If a very big change of trim came late in a frame, that frame is miscounted, and the loop would
// take it for a change of rate.
pub fn Passage.is_miscounted(self, settings: Settings) -> Bool {
  @step is some(step) and step.slack > 2 * max_jitter(tolerance_of(settings))
}

pub fn Passage.begin(self, edit reference: Reference, settings: Settings) {
  spec before = (old reference).heard
  claim reference.format() == (old reference).format() and reference.heard.pulses == before.pulses
  claim reference.heard.origin
    == before.origin + if @step is none { 3 * ticks_per_second } else { 0 }

  if @step is none { reference.forget_timing() }
  if @is_miscounted(settings) { reference.doubt_phase() }
}

pub fn Passage.hear(
  self,
  stamp: u64,
  edit echoes: EchoFilter,
  edit reference: Reference,
  settings: Settings,
) -> Heard {
  spec before = (old reference).heard
  claim reference.heard.origin == before.origin
  claim if result is :pulse(some(ticks)) {
    reference.heard.pulses == before.pulses + [before.origin + ticks]
      and (reference.format() == (old reference).format()
        or (reference.format() is some(found)
          and has_rhythm(reference.heard.pulses, before.pulses.size, 3, found)))
  } else {
    reference.heard.pulses == before.pulses and reference.format() == (old reference).format()
  }

  is_echo = echoes.is_echo(stamp, settings.tolerance_ns)
  echoes = echoes.after(stamp, @to, settings.tolerance_ns)
  time = untrimmed_ticks(@from, stamp, @trim)
  if is_echo {
    return if time is some(ticks) and reference.hear_echo(ticks) { :dispute } else { :echo }
  }

  if time is some(ticks) { reference.hear(ticks) }
  :pulse(time)
}

pub fn Passage.finish(self, edit reference: Reference, settings: Settings) {
  spec before = (old reference).heard
  claim reference.format() == (old reference).format() and reference.heard.pulses == before.pulses
  claim reference.heard.origin == before.origin + @elapsed()

  reference.advance(@elapsed())

  // The first pulse to show a miscount may be in the last frame or the next, so it's doubted twice.
  if @is_miscounted(settings) { reference.doubt_phase() }
}
