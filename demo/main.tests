import system { FakeLog, FakeStdout }

test "the processes keep their pages while the SSD is pulled out" {
  var stdout = FakeStdout.new()
  code = with Console = edit stdout, Log = FakeLog.new() { main() }
  expect code == 0
  expect stdout.out.utf8_lossy().trim_end() == """
    The SSD is device 0, and the disk is 1      ................
    The parent is evicted, to the SSD first     0000000000001111
    It forks, so each slot has 2 sharers        0000000000001111  0000000000001111
    The child reads i, and gets its neighbors   0000000000001111  00000000....1111
    The SSD retires, and borrows 6 frames       0000000000001111  00000000....1111
    A step leaves 8 pages on it                 0000000000001111  00000000....1111
    The parent reads a, which has moved         ....000000001111  00000000....1111
    Two more steps, and the SSD is removed      ....000000001111  00000000....1111
    The child exits, and the parent is relinked ....11......1111
    The parent reads abcdefghijklmnop           ................
    """
}
