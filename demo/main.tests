import system { FakeLog, FakeStdout }

test "the demo finds the tariff" {
  var stdout = FakeStdout.new()
  code = with Console = edit stdout, Log = FakeLog.new() { main() }
  expect code == 0
  expect stdout.out.utf8_lossy().trim_end() == """
    Fitted to 791837 trips, and skipped 8163.

    fare         coefficient  standard error
    (intercept)     3.000366         0.00317
    miles           1.749283        0.000612
    minutes        0.4002062         0.00026
    night           2.504056         0.00245
    left out: kilometers repeats miles
    left out: passengers explains too little
    left out: wheels is constant

    On 198042 held-back trips, the RMSE is 0.994.
    """
}
