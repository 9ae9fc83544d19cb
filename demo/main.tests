import system { FakeLog, FakeStdout }

test "the demo prints what README.md shows" {
  var stdout = FakeStdout.new()
  code = with Console = edit stdout, Log = FakeLog.new() { main() }
  expect code == 0
  expect stdout.out.utf8_lossy() == """
    Shop            Returns  Sales  Observed  Estimate
    South/Brighton      395   3300     12.0%     11.9%
    South/Rye             0      9      0.0%     11.0%
    South/Dover          70    800      8.8%      9.7%
    North/York          141   1900      7.4%      7.1%
    North/Leeds         228   4100      5.6%      5.6%
    North/Hull           52   1150      4.5%      5.0%

    Too little data  Returns  Sales  Observed  Estimate
    North/Whitby           1      2     50.0%      6.1%
    South/Hove             0      0         -     11.2%

    Whitby's estimate of 6.1% comes from:
        0.4%  North/Whitby
       97.4%  North
        2.2%  the whole country

    """
}
