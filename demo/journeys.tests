import system { FakeLog, FakeStdout }

test "itineraries are ranked by time, and then by fare" {
  var stdout = FakeStdout.new()
  code = with Console = edit stdout, Log = FakeLog.new() { main() }
  expect code == 0
  expect stdout.out.utf8_lossy().lines() == [
    "32 min, $12: harbor > central > east_airport",
    "32 min, $13: harbor > market > central > east_airport",
    "35 min, $8: harbor > market > university > west_airport",
  ]
}
