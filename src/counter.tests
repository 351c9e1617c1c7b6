test extend {
  0, 5, 8              => 5
  250, 250, 8          => 250
  250, 3, 8            => 259
  250, 249, 8          => 505
  0x1_0000_0000, 7, 32 => 0x1_0000_0007
  3, 0, 1              => 4
}

test "ticks become nanoseconds" {
  expect Tick(1_000_000_000).time_of(123) == 123
  expect Tick(24_000_000).time_of(3) == 125
  expect Tick(32_768).time_of(32_768) == 1_000_000_000
  expect Tick(3_000_000_000).time_of(8) == 2
  expect Tick(1_000_000_000).time_of(1 << 50) == 1 << 50
  expect Tick(1_000_000_000).time_of((1 << 50) + 1) is none
  expect Tick(100_000_000_000).time_of(max_ticks) is none
  expect Tick(24_000_000).resolution() == 43
}

// Rounding the tick up can carry a time that's within 1/16 ns of a whole number over it.
test "converting agrees with dividing" (hertz: Hertz, ticks: Ticks) {
  sixteenths = i128(ticks) * 16_000_000_000 / hertz
  if Tick(hertz).time_of(ticks) is some(time) {
    expect sixteenths / 16 <= time <= (sixteenths + 1) / 16
  } else {
    expect (sixteenths + 1) / 16 > 1 << 50
  }
}
