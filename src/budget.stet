// How many more nodes a call may expand. None means that there's no limit.
pub data Budget { left: Size? }

// Pays for one expansion, or returns false if nothing is left.
pub fn Budget.spend(edit self) -> Bool {
  left = @left else return true
  if left == 0 { return false }
  @left = left - 1
  true
}
