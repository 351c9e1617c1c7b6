// A core's clock is a counter of ticks, and a trace keeps only its low bits, called a stamp.
must not panic

import ./events { LocalTime }

const nanoseconds_per_second = 1_000_000_000

// Even the fastest counter is past `events.max_local_time` by this count.
pub const max_ticks = 1 << 60

pub type Ticks = Int where 0 <= it <= max_ticks
pub type StampBits = Int where 1 <= it <= 32
pub type Hertz = Int where 1 <= it <= 100_000_000_000

// Returns the first count, from `previous` on, that has this stamp.
pub fn extend(previous: Ticks, stamp: u32, bits: StampBits) -> Int {
  claim previous <= result < previous + (1 << bits)

  previous + ((Int(stamp) - previous) & ((1 << bits) - 1))
}

pub fn stamp_of(ticks: Ticks, bits: StampBits) -> u32 { u32(ticks & ((1 << bits) - 1)) }

// The true count is recovered whenever less than a whole turn of the counter has passed.
pub proof fn extending_recovers_the_count(previous: Ticks, ticks: Ticks, bits: StampBits) {
  require previous <= ticks < previous + (1 << bits)
  claim extend(previous, stamp_of(ticks, bits), bits) == ticks by bits
}

// The length of a tick in nanoseconds, with 64 binary places, so that converting doesn't divide.
pub type Tick { whole: u32, fraction: u64 }

pub fn Tick.new(hertz: Hertz) -> Tick {
  // Rounding up keeps a time exact when it's a whole number of nanoseconds.
  remainder = i128(nanoseconds_per_second % hertz) << 64
  fraction = u64((remainder + hertz - 1) / hertz)
  Tick { whole: u32(nanoseconds_per_second / hertz), fraction }
}

pub spec fn Tick.nanoseconds(self, ticks: Ticks) -> Int {
  ticks * @whole + ((ticks * @fraction) >> 64)
}

// Returns none if the time is too late to represent.
pub fn Tick.time_of(self, ticks: Ticks) -> LocalTime? {
  claim if result is some(time) { time == @nanoseconds(ticks) }

  time = i128(ticks) * i128(@whole) + i128(u64(ticks).mul_high(@fraction))
  if time > events.max_local_time { none } else { Int(time) }
}

// A count becomes a time that's less than a nanosecond from the exact one, and is only refused if
// that's too late.
pub proof fn times_are_exact(hertz: Hertz, ticks: Ticks) {
  claim match Tick(hertz).time_of(ticks) {
    some(time) => (time - 1) * hertz < ticks * 1_000_000_000 < (time + 1) * hertz
    none => ticks * 1_000_000_000 > events.max_local_time * hertz
  }

  spec tick = Tick(hertz)
  spec one = 1 << 64
  spec length = tick.whole * one + tick.fraction
  spec excess = length * hertz - 1_000_000_000 * one
  prove 0 <= excess < hertz
  spec time = ticks * tick.whole + ticks * tick.fraction / one
  prove time * one <= ticks * length < (time + 1) * one
  prove 0 <= ticks * excess < one * hertz
  prove time * one * hertz <= ticks * length * hertz < (time + 1) * one * hertz
}

// An event happened less than this many nanoseconds after its recorded time: a tick, rounded up,
// and the nanosecond that `time_of` may drop.
pub fn Tick.resolution(self) -> Int { Int(@whole) + Int(@fraction > 0) + 1 }
