import system { FakeStdout }

with Stdout = FakeStdout.new()

test "a line that's longer than one piece is printed whole" {
  lines = "first\n{"x".repeat(each(4089, 4090, 4095, 4096, 10_000))}\nlast\n"
  print_lines(lines)
  expect Stdout.out.utf8() == lines
}
