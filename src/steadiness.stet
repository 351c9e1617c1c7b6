// What --steady-for promises of a core's offset from its reference, as a function of the core's own
// time. In every window, it stays within `wander` of some line whose slope is within `max_slope`.
// All the limits here follow from that, and are in nanoseconds.
import ./events
import ./hull { Slope, slope_bits }
import ./tolerance { Tolerance }

pub type SteadyFor = Int where 1_000_000 <= it <= 1 << 50

pub type Steadiness { pub readonly window: Int, wander: F64, max_slope: F64 }

// A stretch looks shorter on a clock that's slow, or that strays backward during it. With enough
// wander, a clock could stop and there'd be no window at all. NOTES.md says what's assumed then.
pub fn Steadiness.new(tolerance: Tolerance, steady_for: SteadyFor) -> Steadiness {
  wander = tolerance.mutual_wander()
  lag = Int((i128(steady_for) * tolerance.max_slope) >> slope_bits) + 1 + 2 * wander
  Steadiness {
    window: max(steady_for - lag, steady_for / 8),
    wander: F64(wander),
    max_slope: F64(tolerance.max_slope) / F64(1 << slope_bits),
  }
}

// How long the offset is best taken as straight. With no wander, the windows' lines are all one.
pub fn Steadiness.straight_for(self) -> Int {
  if @wander == 0.0 { events.max_local_time } else { @window / 2 }
}

// The most that the offset can change in this time.
pub inline fn Steadiness.reach(self, distance: Int) -> F64 {
  @max_slope * F64(distance) + 2.0 * @wander * (1.0 + F64(distance) / F64(@window))
}

// The steepest that a correction needs to be. It's never over a half, so time keeps moving forward.
pub fn Steadiness.steepest(self) -> Slope {
  slope = min(@reach(@window) / F64(@window), 0.5)
  (slope * F64(1 << slope_bits)).to_int() else panic("it's at most a half")
}

// The furthest that the offset can be from the chord between its values this long before and after.
//
// Across several windows, take its values at every half window. Those bend no more than `bend`
// says, and 2 wanders cover what it does between them. The other half is for cutting the parabola's
// corners.
pub inline fn Steadiness.sag(self, before: Int, after: Int) -> F64 {
  if before + after <= @window { 2.0 * @wander } else { @bend(before, after) + 2.5 * @wander }
}

// The sag of the sharpest parabola that the promise allows, which is 2 wanders across one window.
pub inline fn Steadiness.bend(self, before: Int, after: Int) -> F64 {
  8.0 * @wander * F64(before) * F64(after) / (F64(@window) * F64(@window))
}
