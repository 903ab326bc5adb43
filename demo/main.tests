import system { FakeLog, FakeStdout }

test "the pier's day prints its boards and its savings" {
  var stdout = FakeStdout.new()
  code = with Console = edit stdout, Log = FakeLog.new() { main() }
  printed = stdout.out.utf8_lossy()
  expect code == 0
  expect printed.starts_with("EMİNÖNÜ  08:15\n  08:23   8 min  Adalar\n")
  expect printed.contains("Next boat: 08:23, please wait\n")
  expect printed.contains("Next boat: 18:34, now boarding\n")
  expect printed.contains("the same 4,798 frames") and printed.contains("wind was 30 knots")
  expect printed.contains("wait was 40 minutes")

  // Each abandoned countdown hung on the clock alone, so the report accounts for the whole saving.
  expect printed.contains("recalculations avoided:    at least 46,751\n")
  expect printed.contains("Without collection: 57,183 recalculations")
  expect printed.contains("With collection: 10,432 recalculations")
}
