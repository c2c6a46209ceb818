import system { FakeStdout }

test "the demo shows a split, a refusal and an argument file" {
  var stdout = FakeStdout.new()
  _ = with Console = edit stdout { main() }
  printed = stdout.out.utf8_lossy()
  expect printed.contains("  operands 2..3: gcc -c -O2 -x c parser.inc\n")
  expect printed.contains("  refused: the job is indivisible, but operand 1 would pass the limit\n")
  expect printed.contains("  operands 0..2: gcc @link.1.args\n")
}
