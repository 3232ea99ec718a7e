// Costs that meet the spec's conditions, but lack something that numbers have.

import wayfinder { Cost }

// The worst step decides, so a cheaper part needn't make a cheaper whole.
pub data Peak { height: Int }

pub Peak is Cost {
  fn zero() -> Peak { Peak { height: 0 } }
  fn plus(self, later: Peak) -> Peak? { Peak { height: max(@height, later.height) } }
  fn is_at_most(self, other: Peak) -> Bool { @height <= other.height }
}

// Adding joins two words, so it isn't commutative. Words rank by length, and then alphabetically.
pub data Word { letters: Text }

pub Word is Cost {
  fn zero() -> Word { Word { letters: "" } }
  fn plus(self, later: Word) -> Word? { Word { letters: @letters + later.letters } }
  fn is_at_most(self, other: Word) -> Bool {
    (@letters.size, @letters[..]) <= (other.letters.size, other.letters[..])
  }
}

// The points are counted but not compared, so costs can tie without being equal.
pub data Ticket { price: Int, points: Int }

pub Ticket is Cost {
  fn zero() -> Ticket { Ticket { price: 0, points: 0 } }

  fn plus(self, later: Ticket) -> Ticket? {
    Ticket { price: @price + later.price, points: @points + later.points }
  }

  fn is_at_most(self, other: Ticket) -> Bool { @price <= other.price }
}

// Each of these turns a roll from 0 to 9 into a step's cost. Zeros and ties are common.
pub fn number(roll: Int) -> Int { max(roll - 2, 0) }
pub fn peak(roll: Int) -> Peak { Peak { height: roll / 2 } }
pub fn word(roll: Int) -> Word { Word { letters: ["", "a", "b", "ab", "ba"][roll / 2] } }
pub fn ticket(roll: Int) -> Ticket { Ticket { price: roll / 3, points: roll } }

// Many routes of these overflow.
pub fn huge(roll: Int) -> Int { Int.max_value() / 9 * roll }

// These round as they're added, and the largest swallows the others.
pub fn rough(roll: Int) -> F64 {
  [0.0, 1e-17, 0.1, 0.1, 0.2, 0.3, 0.7, 1.0 / 3.0, 1.0, 1e16][roll]
}
