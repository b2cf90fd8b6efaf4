import system { FakeLog, FakeStdout }

test "the demo finds what's unbounded, and limits that fit" {
  var stdout = FakeStdout.new()
  code = with Console = edit stdout, Log = FakeLog.new() { main() }
  expect code == 0
  expect stdout.out.utf8_lossy().starts_with("""
    As designed
    size in bytes: unbounded
    depth: 6
      Order.note has no maximum length
      Line.message has no maximum length (at Order.lines[].message)

    To fit 262,144 bytes
      Line.message: no limit -> 141 (its saving is unbounded)
      Order.lines: 500 -> 46 (saves 2,511,074)
      Order.note: no limit -> 1,275 (its saving is unbounded)

    With those limits
    size in bytes: 262,141
    depth: 6
      Line.message: 236,808 (x276)
    """)
}
