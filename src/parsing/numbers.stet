// The range of the numbers in both files. It stops at a kilometer, so that rounding stays far below
// the allowance that the sweep makes for it.

internal fn is_in_range(number: F64) -> Bool { number.abs() <= 1_000_000.0 }
