import system { FakeLog, FakeStdout }

test "the hero thinks for a few frames, and then walks around the water" {
  var stdout = FakeStdout.new()
  code = with Console = edit stdout, Log = FakeLog.new() { main() }
  expect code == 0
  expect stdout.out.utf8_lossy()
    .contains("Frame 3: still thinking\nFrame 4: a door is 33 turns away\n")
}
