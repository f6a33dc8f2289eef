import system { FakeLog, FakeStdout }

// These are the conflicts and the diagnoses that Reiter (1987) gives for this circuit.
test "the demo blames the first gate, or either of two pairs" {
  var stdout = FakeStdout.new()
  code = with Console = edit stdout, Log = FakeLog.new() { main() }
  expect code == 0

  text = stdout.out.utf8_lossy()
  expect text.contains("are:\n  [xor1 works, xor2 works]\n  [and2 works, or1 works, xor1 works]\nH")
  expect text.ends_with("""
    can't both be true
    The diagnoses, best first, are:
      give up [xor1 works], at cost 1
      give up [and2 works, xor2 works], at cost 2
      give up [or1 works, xor2 works], at cost 2

    """)
}
