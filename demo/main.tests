import system { FakeLog, FakeStdout }

test "the hasty sweeps miss some dots, and the hints lead to all of them" {
  var stdout = FakeStdout.new()
  code = with Console = edit stdout, Log = FakeLog.new() { main() }
  expect code == 0
  output = stdout.out.utf8_lossy()
  (hasty, finished) = output.cut_text("Following the hints")
  expect hasty.contains("░") and hasty.contains("too_fast") and hasty.contains("uncertain")
  expect finished is some(rest) and not rest.contains("░")
  expect output.ends_with("The label is complete.\n")
}
