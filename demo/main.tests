import system { FakeLog, FakeStdout }
import textcheck

test "the demo passes the good output, and points at what's wrong with the bad" {
  var stdout = FakeStdout.new()
  code = with Console = edit stdout, Log = FakeLog.new() { main() }
  expect code == 0

  textcheck.assert(
    `
      check: all checks passed
      check: script line 8: this wasn't found
      check: closest line:
      next: sub r1, r2
      `,
    stdout.out.utf8_lossy(),
  )
}
