import system { FakeLog, FakeStdout }

test "two days of watching mend both bugs, and a short budget mends one" {
  var stdout = FakeStdout.new()
  code = with Console = edit stdout, Log = FakeLog.new() { main() }
  expect code == 0
  expect stdout.out.utf8_lossy().trim() == """
    Monday: 32 mistakes, and damage in 35 places.
    One layout gives 0 remedies.

    Tuesday: 25 mistakes, and damage in 28 places.
    Two layouts give this table:
    site 0x4a10 pad 22 space 660
    site 0x51c8 delay 34 space 840

    Wednesday: 0 mistakes. Remedies took at most 1500 of the budget's 4096 bytes.
    site 0x4a10 pad 22 space 660: still in use, struck 10 times in 30 blocks
    site 0x51c8 delay 34 space 840: still in use, struck 60 times in 30 blocks

    Thursday: 30 mistakes. Remedies took at most 660 of the budget's 1024 bytes.
    site 0x4a10 pad 22 space 660: still in use, struck 10 times in 30 blocks
    site 0x51c8 delay 34 space 840: left out, so 30 blocks went without it
    """
}
