// How the clocks are allowed to behave.
import ./hull { Slope, slope_bits }

// `wander` is how many nanoseconds each clock may stray from a steady rate.
pub data Tolerance { max_slope: Slope, wander: Int }

// How far two clocks can stray from each other, in the reference's nanoseconds. A slow clock's own
// are longer.
pub fn Tolerance.mutual_wander(self) -> Int {
  stretch = (i128(@wander) * @max_slope + (1 << slope_bits) - 1) >> slope_bits
  2 * (@wander + Int(stretch))
}
