import system { FakeLog, FakeStdout }

test "the long array fits although no run is long enough" {
  var stdout = FakeStdout.new()
  code = with Console = edit stdout, Log = FakeLog.new() { main() }
  expect code == 0
  expect stdout.out.utf8_lossy() == """
    A day's readings need 270 pieces and 270 spine entries.
    After 100,000 cars they still fit, scattered among the records.
    The mean was 1179 °C.
    With everything released, 560 pieces and 560 spine entries are free.

    """
}
