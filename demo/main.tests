import system { FakeLog, FakeStdout }

// The counts and the middle rows were worked out from OpenSSL's SipHash.
test "the demo draws both beams" {
  var stdout = FakeStdout.new()
  code = with Console = edit stdout, Log = FakeLog.new() { main() }
  expect code == 0

  text = stdout.out.utf8_lossy()
  lines = text.lines()
  expect lines[0] == "The taper keeps 173.3 of 441 elements on average."
  expect lines[2] == "Beam 0 keeps 179:"
  expect lines[13] == ". 4 . . . . 3 7 1 4 0 5 2 . 4 . 4 2 . . ."
  expect lines[25] == "Beam 1 keeps 169:"
  expect lines[36] == ". 1 . . 2 1 0 6 6 0 2 5 3 0 5 . 0 3 . 7 ."
}
