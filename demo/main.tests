import system { FakeLog, FakeStdout }

test "the demo finds the draft's faults, and then draws a map with no missing tiles" {
  var stdout = FakeStdout.new()
  _ = with Console = edit stdout, Log = FakeLog.new() { main() }
  printed = stdout.out.utf8_lossy()
  expect printed.count("gap: ") == 4
  expect printed.contains("unreachable: \"outer corner\" is hidden by \"shore\"")
  expect printed.contains("The mended rules:\nno gaps\n\n")
  expect printed.contains("A bay and a pond change 105 of 840 tiles:")
  expect not printed.contains("?")
}
