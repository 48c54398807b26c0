import system { FakeEnv, FakeLog, FakeStdout }

test "the demo prints each survivor's text and its place in the tree" {
  var stdout = FakeStdout.new()
  code = with Console = edit stdout, Log = FakeLog.new(), Env = FakeEnv.new() { main() }
  expect code == 0

  printed = stdout.out.utf8_lossy()
  for book in survivors {
    expect printed.contains("\n{book.name}: the ")
    expect printed.contains("─ {book.name}, {book.population} {book.date}")
  }
}
