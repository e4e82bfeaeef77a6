// Intervals of numbers, for routes and their legs.

pub data Span { low: F64, high: F64 }

// The two ends may come in either order.
pub fn Span.between(a: F64, b: F64) -> Span { Span { low: min(a, b), high: max(a, b) } }

// Returns the part of the way from one number to another that's within `bound` of zero. The whole
// way is from 0 to 1.
pub fn part_within(from: F64, to: F64, bound: F64) -> Span {
  if from == to { return Span { low: 0.0, high: 1.0 } }
  Span { low, high } = Span.between((-bound - from) / (to - from), (bound - from) / (to - from))
  Span { low: low.clamp(0.0, 1.0), high: high.clamp(0.0, 1.0) }
}
