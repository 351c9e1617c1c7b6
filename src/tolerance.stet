// How the clocks are allowed to behave.
import ./hull { Slope, slope_bits }

// `wander` is how many nanoseconds each clock may stray from a steady rate.
pub data Tolerance { max_slope: Slope, wander: Int }

// How far two clocks can stray from each other, in the reference's nanoseconds. A slow clock's own
// are longer.
pub fn Tolerance.mutual_wander(self) -> Int {
  stretch = (i128(@wander) * @max_slope + (1 << slope_bits) - 1) >> slope_bits
  2 * (@wander + Int(stretch))
}

// Allows more and more wander until some clocks can explain the messages, and returns their bounds.
// `bound` fails if none can, and `increase` then says how much to add to the wander that it tried.
pub fn Tolerance.strain_until_bounded<T, E>(
  self,
  bound: fn(Tolerance) -> T fails E,
  increase: fn(Int, E) -> Int,
) -> T {
  var wander = @wander, needs_margin = false
  loop {
    bounds = bound(Tolerance { ..self, wander }) catch contradiction {
      wander += increase(wander, contradiction)
      needs_margin = true
      continue
    }

    if not needs_margin { return bounds }

    // The messages show only the least that the clocks wandered, so allow for as much again.
    wander *= 2
    needs_margin = false
  }
}
