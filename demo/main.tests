import system { FakeLog, FakeStdout }

test "the demo shows each method, and keeps its exposures in order" {
  var stdout = FakeStdout.new()
  code = with Console = edit stdout, Log = FakeLog.new() { main() }
  expect code == 0
  expect stdout.out.utf8_lossy().lines()
    == """
      Append an exposure: extend, at a cost of 11712
        bytes: 0 copied
        pages: 732 mapped, 0 remapped
      Put two older ones in front: remap, at a cost of 130960
        bytes: 0 copied
        pages: 1465 mapped, 6592 remapped
      Join tonight's nine: remap, at a cost of 108352
        bytes: 832 copied
        pages: 0 mapped, 6592 remapped
      Join a visitor's one: copy, at a cost of 3011728
        bytes: 3000000 copied
        pages: 733 mapped, 0 remapped
      Make room for two more: there aren't enough free pages
      The archive has the exposures [1, 2, 3, 4, 5, 6, 7, 8, 9, 10, 11, 12, 13, 14, 15, 16, 17, 18, 19, 20, 21]
      """.lines()
}
