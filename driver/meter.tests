import random
import ./format { ticks_per_ns }

const ns = ticks_per_ns
const ms = 1_000_000 * ns

// Hears this many pairs, and starts again after a move, as the driver does.
fn Meter.run(edit self, pairs: Int, seen: Int) {
  for _ in 0..pairs {
    if @offset is none { @start(seen) }
    @hear_pair(seen, counts: true)
  }
}

fn ready() -> Meter {
  var meter = Meter.new(500 * ns)
  meter.run(100, ms)
  meter
}

// The most that jitter may do to a pair.
fn jitter(edit rng: random.Rng) -> Int { (rng.between(-100, 100) - rng.between(-100, 100)) * ns }

test "it's ready at the 100th pair that counts, however rough its first guess" {
  var meter = Meter.new(500 * ns)
  meter.start(ms + each(0, 2000 * ns))
  meter.run(99, ms)
  meter.hear_pair(ms, counts: false)
  expect not meter.is_ready()
  meter.run(1, ms)
  expect meter.is_ready() and meter.offset == ms
}

test "jitter neither holds it up nor spoils the offset" (seed: u16) {
  var meter = Meter.new(500 * ns), rng = random.new(seed)
  for pair in 0..1000 {
    meter.run(1, ms + jitter(edit rng))
    if pair >= 110 {
      expect meter.is_ready() and meter.offset is some(offset) and (offset - ms).abs() <= 60 * ns
    }
  }
}

test "three outliers in a row change nothing, and a fourth is a move" {
  moved = ms + each(-251, 251, 2000) * ns
  var meter = ready()
  meter.run(3, moved)
  meter.run(1, ms)
  meter.run(3, moved)
  expect meter.is_ready() and meter.offset == ms
  meter.run(1, moved)
  expect not meter.is_ready() and not meter.is_drifting
  meter.run(100, moved)
  expect meter.is_ready() and meter.offset == moved
}

test "a move of up to half the tolerance is followed" {
  var meter = ready()
  meter.run(100, ms + 250 * ns)
  expect meter.is_ready() and meter.offset is some(offset) and offset - ms > 235 * ns
}

test "a drift of twice the tolerance in 100 pairs, or more, is never ready" (seed: u16) {
  ns_a_pair = each(-10, 10, 40, 400)
  var meter = Meter.new(500 * ns), rng = random.new(seed)
  for pair in 0..400 {
    meter.run(1, ms + pair * ns_a_pair * ns + jitter(edit rng))
    expect not meter.is_ready() and (meter.is_drifting or pair < 150)
  }

  meter.run(104, ms)
  expect meter.is_ready() and not meter.is_drifting
}

test "a slow creep ends the measurement once it adds up to the tolerance" {
  var meter = ready()
  for pair in 0..504 { meter.run(1, ms + pair * ns) }
  expect meter.is_ready()
  meter.run(1, ms + 504 * ns)
  expect not meter.is_ready() and meter.is_drifting
}

test "two jumps, or a small move there and back, aren't a drift" {
  (first_ns, second_ns) = each((2000, 4000), (600, 0))
  var meter = ready()
  meter.run(30, ms + first_ns * ns)
  meter.run(30, ms + second_ns * ns)
  expect not meter.is_ready() and not meter.is_drifting
}
