import system { FakeLog, FakeStdout }

test "the cars go through the portal one by one, and come back the way they went" {
  var stdout = FakeStdout.new()
  code = with Console = edit stdout, Log = FakeLog.new() { main() }
  expect code == 0
  expect stdout.out.utf8_lossy().ends_with("""
    Halfway through a portal
      ..........3.............
      ...................1.E..
      ..........2.............
      ........................
    Back out of the portal
      ......3.2.1.............
      ........................
      ..........E.............
      ........................
    Refused: can't back up by 1, as the trail only has room for 0

    """)
}
