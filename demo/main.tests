import system { FakeLog, FakeStdout }

// These are the conflicts and the single fault that Reiter (1987) gives for this circuit.
test "the demo blames the first gate" {
  var stdout = FakeStdout.new()
  code = with Console = edit stdout, Log = FakeLog.new() { main() }
  expect code == 0

  text = stdout.out.utf8_lossy()
  expect text.contains("are:\n  [xor1 works, xor2 works]\n  [and2 works, or1 works, xor1 works]\nH")
  expect text.ends_with("can't both be true\nA fault in xor1 alone would explain it.\n")
}
