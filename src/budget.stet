// How many more nodes a call may expand. None means that there's no limit.
pub data Budget { left: Size? }

// Pays for one expansion, or returns false if nothing is left.
pub fn Budget.spend(edit self) -> Bool {
  left = @left else return true
  if left == 0 { return false }
  @left = left - 1
  true
}

// Takes out a part of the budget, of at most `limit` if there is one.
pub fn Budget.lend(edit self, limit: Size?) -> Budget {
  left = @left else return Budget { left: limit }
  part = min(left, limit else left)
  @left = Size(left - part)
  Budget { left: part }
}

// Puts back what's left of such a part.
pub fn Budget.take_back(edit self, part: Budget) {
  if @left is some(left) and part.left is some(rest) { @left = Size(left + rest) }
}

// Whether this is what's left of an earlier budget, after so many expansions.
pub spec fn Budget.has_spent(self, earlier: Budget, expansions: Int) -> Bool {
  if earlier.left is some(limit) {
    @left is some(left) and left + expansions == limit
  } else {
    @left is none
  }
}
