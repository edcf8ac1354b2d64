import system { FakeStdout }

with Stdout, Console = FakeStdout.new(), Unprinted = queue.Queue<Text>.new(2), Counts = Tally {}

test "output that falls too far behind is given up and reported, and has no gap in it" {
  for line in ["a", "b"] { announce(line) }
  expect not Counts.totals().has_problems()

  announce("c")
  print_saves()
  announce("d")
  print_saves()
  expect Stdout.out == "a\nb\n".bytes and Counts.totals().has_problems()
  expect Log.line.calls.size == 1
}
