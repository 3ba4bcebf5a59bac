// The range of the numbers in both files. It stops at a kilometer, so that rounding stays far below
// the allowance that the sweep makes for it.
import model/solids { Vector }

const limit = 1_000_000.0

internal fn is_in_range(number: F64) -> Bool { number.abs() <= limit }

// For a position that's worked out, and so may be rounded to just beyond the limit when it's at it.
internal fn is_position_in_range(at: Vector) -> Bool {
  [at.x, at.y, at.z].all(coordinate => coordinate.abs() <= limit + 0.000001)
}
