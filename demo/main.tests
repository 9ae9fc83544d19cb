import system { FakeLog, FakeStdout }

test "the demo prints what README.md shows" {
  var stdout = FakeStdout.new()
  code = with Console = edit stdout, Log = FakeLog.new() { main() }
  expect code == 0
  expect stdout.out.utf8_lossy() == """
    Shop            Returns  Sales  Observed  Estimate    95% interval  Against the country's 7.9%
    South/Brighton      395   3300     12.0%     11.9%  10.9% to 12.9%  above
    South/Rye             0      9      0.0%     11.0%   8.4% to 14.2%  above
    South/Dover          70    800      8.8%      9.7%   8.2% to 11.5%  above
    North/York          141   1900      7.4%      7.1%   6.1% to  8.2%  unclear
    North/Leeds         228   4100      5.6%      5.6%   5.0% to  6.3%  below
    North/Hull           52   1150      4.5%      5.0%   4.0% to  6.1%  below

    Too little data  Returns  Sales  Observed  Estimate   95% interval  Against the country's 7.9%
    North/Whitby           1      2     50.0%      6.1%  4.3% to  8.7%  too little data
    South/Hove             0      0         -     11.2%  8.6% to 14.4%  too little data

    Whitby's estimate of 6.1% comes from:
        0.4%  North/Whitby
       97.4%  North
        2.2%  the whole country

    """
}
