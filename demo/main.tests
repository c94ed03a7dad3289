import system { FakeLog, FakeStdout }

test "the demo prints the revised parts list" {
  var stdout = FakeStdout.new()
  code = with Console = edit stdout, Log = FakeLog.new() { main() }
  expect code == 0
  expect stdout.out.utf8_lossy().lines() == [
    "take  1 shifter-11 for 1 shifter-10 [shifter up]",
    "take  1 cassette-11 for 1 cassette-10 [cassette up]",
    "take  1 wheel",
    "take  1 rim for 1 wheel [build]",
    "take  1 hub for 1 wheel [build]",
    "take  20 spoke for 1 wheel [build]",
    "take  12 long-spoke for 12 spoke [cut down] for 1 wheel [build]",
    "take  2 ceramic-pad for 2 metal-pad [ceramic]",
    "short 2 metal-pad",
  ]
}
