// What a search needs of a cost, and the built-in types that can be one.

part of wayfinder

// What a route is measured in. The searches find the cheapest route provided that:
// - `is_at_most` ranks every pair of costs, and is transitive;
// - `plus` is associative, and adding `zero` changes nothing;
// - `plus` preserves order: making either side costlier never makes the sum cheaper.
//
// `plus` needn't be commutative, since costs are always added in the order that they're traveled.
pub trait Cost: Copy + Owned {
  zero() -> Self

  // Returns none if the sum is too large for the type. That counts as more than any cost that fits.
  plus(self, later: Self) -> Self?

  is_at_most(self, other: Self) -> Bool
}

// Whether a step at this cost counts as left out. That's so if the cost is too large even with
// nothing added, as a float's positive infinity is. No cost that keeps the laws above can be.
internal fn is_closed<C: Cost>(cost: C) -> Bool {
  C.zero().is_at_most(cost) and cost.plus(C.zero()) is none
}

Int is Cost {
  fn zero() -> Int { 0 }
  fn plus(self, later: Int) -> Int? { @checked_add(later) }
  fn is_at_most(self, other: Int) -> Bool { self <= other }
}

u32 is Cost {
  fn zero() -> u32 { 0 }
  fn plus(self, later: u32) -> u32? { @checked_add(later) }
  fn is_at_most(self, other: u32) -> Bool { self <= other }
}

u64 is Cost {
  fn zero() -> u64 { 0 }
  fn plus(self, later: u64) -> u64? { @checked_add(later) }
  fn is_at_most(self, other: u64) -> Bool { self <= other }
}

// Floats round, so their addition isn't quite associative, and a route is only the cheapest to
// within that rounding.
F64 is Cost {
  fn zero() -> F64 { 0.0 }

  fn plus(self, later: F64) -> F64? {
    if (self + later).is_finite() { self + later } else { none }
  }

  fn is_at_most(self, other: F64) -> Bool { self <= other }
}

F32 is Cost {
  fn zero() -> F32 { 0.0 }

  fn plus(self, later: F32) -> F32? {
    if (self + later).is_finite() { self + later } else { none }
  }

  fn is_at_most(self, other: F32) -> Bool { self <= other }
}

Duration is Cost {
  fn zero() -> Duration { 0s }

  // Durations stop at the end of their range, and such a sum would make two routes look alike.
  fn plus(self, later: Duration) -> Duration? {
    sum = self + later
    if sum - self == later { sum } else { none }
  }

  fn is_at_most(self, other: Duration) -> Bool { self <= other }
}
