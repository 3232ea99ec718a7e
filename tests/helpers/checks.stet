// What the scripts have in place of `expect`, which is only for tests.

import wayfinder { Outcome, Route }

pub data Mismatch { check: Text }

pub fn confirm(check: Str, holds: Bool) {
  if not holds { fail Mismatch { check } }
}

pub fn found<N: Copy, Search>(take outcome: Outcome<N, Int, Search>) -> Route<N, Int> {
  :found(route) = take outcome else fail Mismatch { check: "a route is found" }
  route
}
