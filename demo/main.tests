import system { FakeLog, FakeStdout }

test "the demo gets its sequence back, and ends with a slide" {
  var stdout = FakeStdout.new()
  code = with Console = edit stdout, Log = FakeLog.new() { main() }
  printed = stdout.out.utf8_lossy()
  expect code == 0
  expect printed.contains("The earliest of 2 is [1, 3, 3, 6], at [1, 3, 6, 7].\n")
  expect printed.contains("The best two falling are [[5, 3, 2, 1], [7, 6]].\n")
  expect printed.contains("The two tableaux give back [4, 1, 5, 3, 7, 2, 3, 6, 1].\n")
  expect printed.contains("The corners are at row 0, column 3; row 1, column 2; row 3, column 0.\n")
  expect printed.contains("Reversing from there returns 2.\n")
  expect printed.ends_with("vacates row 0, column 3:\n1 3 6\n2 5 7\n3\n4\n")
}
