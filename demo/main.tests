import system { FakeLog, FakeStdout }

const expected: [u8] = embed "output.txt"

test "the demo prints output.txt" {
  var stdout = FakeStdout.new()
  with Console = edit stdout, Log = FakeLog.new() { main() }
  expect stdout.out.utf8_lossy() == expected.utf8_lossy()
}
