import system { FakeLog, FakeStdin, FakeStdout }

test "the demo prints each name, its parts and its other readings" {
  var stdout = FakeStdout.new()
  var stdin = FakeStdin { input: copy "Dr. Ana de la Vega and Okoro, Ben, Jr.\n".bytes }
  code = with Console = edit stdout, Stdin = edit stdin, Log = FakeLog.new() { main() }
  expect code == 0
  expect stdout.out.utf8_lossy().lines() == [
    "Dr. Ana de la Vega",
    "  [title: Dr.] [given: Ana] [particle: de la] [family: Vega]",
    "  sorts as Vega, Ana de la",
    "Okoro, Ben, Jr.",
    "  [given: Ben] [family: Okoro] [suffix: Jr.]",
    "  sorts as Okoro, Ben, Jr.",
    "  or (grouping) [family: Okoro] + [family: Ben] [suffix: Jr.]",
  ]
}
