import system { FakeLog, FakeStdout }

test "itineraries are ranked by time, and then by fare" {
  var stdout = FakeStdout.new()
  code = with Console = edit stdout, Log = FakeLog.new() { main() }
  expect code == 0
  expect stdout.out.utf8_lossy().lines() == [
    "32 min, $12: harbor > central > east_airport",
    "32 min, $13: harbor > market > central > east_airport",
    "35 min, $8: harbor > market > university > west_airport",
  ]
}

test "adding efforts keeps their order, even at the limits" {
  most = u32.max_value()
  pairs: List<(u32, u32)> = [(0, 0), (0, most), (1, 0), (1, most), (most, 1)]
  efforts = pairs.map(((minutes, fare)) => Effort { minutes, fare })
  (low, high, step) = (each(efforts), each(efforts), each(efforts))
  if low.is_at_most(high) and high.plus(step) is some(sum) {
    expect low.plus(step) is some(lower) and lower.is_at_most(sum)
  }
}
