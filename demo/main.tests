import system { FakeEnv, FakeLog, FakeStdout }

test "the demo prints each survivor's text and its place in the tree" {
  var stdout = FakeStdout.new()
  code = with Console = edit stdout, Log = FakeLog.new(), Env = FakeEnv.new() { main() }
  expect code == 0

  printed = stdout.out.utf8_lossy()
  for book in survivors {
    expect printed.contains("\n{book.name}: the ")
    expect printed.contains("─ {book.name}, {book.population} {book.date}")
  }
}

test "a seed gives its recorded tradition" {
  var stdout = FakeStdout.new()
  code = with Console = edit stdout, Log = FakeLog.new(), Env = FakeEnv { arguments: ["3"] } {
    main()
  }

  expect code == 0

  printed = stdout.out.utf8_lossy()
  expect printed.contains("\nF: the grey knight rode over the cold lea to fend his lost bridle\n")
  expect printed.contains("\n\nlost copy, Iona 677\n")
  expect printed.ends_with("\n   └─ B, Iona 1420  [cold > old]\n")
}

test "a seed that isn't a whole number is refused"
    with Console = FakeStdout.new(), Log = FakeLog.new(), Env = FakeEnv { arguments: ["x"] } {
  expect main() == 2
  expect Log.lines == ["the seed has to be a whole number"]
}
