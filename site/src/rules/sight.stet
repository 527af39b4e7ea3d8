// The dozer's field of view, which has the shape of an eye. Every position in the game is measured
// from its middle, with y pointing down.

pub const half_width = 360
pub const half_height = 220

// How far the view reaches above and below the middle, at this distance to the left or right.
pub fn reach_at(x: F64) -> F64 {
  outward = min(x.abs() / F64(half_width), 1.0)
  F64(half_height) * (1.0 - outward.pow(2.4))
}

expect reach_at(0.0) == 220.0 and reach_at(-360.0) == 0.0 and reach_at(500.0) == 0.0
