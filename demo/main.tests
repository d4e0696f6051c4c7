import system { FakeLog, FakeStdout }

test "the last version outlives the original" {
  var stdout = FakeStdout.new()
  code = with Console = edit stdout, Log = FakeLog.new() { main() }
  printed = stdout.out.utf8_lossy()
  expect code == 0 and printed.contains("37 blocks are in use, where whole files would take 128.")
  expect printed.ends_with("FINAL.txt is unchanged.\n")
}
