import system { FakeLog, FakeStdout }

test "the demo prints each plan" {
  var stdout = FakeStdout.new()
  code = with Console = edit stdout, Log = FakeLog.new() { main() }
  expect code == 0
  expect stdout.out.utf8_lossy() == """
    To move the fewest books:
      put 004 KNU just before 510 EUC
      put 912 ATL just before 940 TUC
    To lift the least weight:
      put 004 KNU just before 510 EUC
      put 576 DAR just before 912 ATL
      put 598 AUD just before 912 ATL
      put 823 AUS just before 912 ATL
    If 004 KNU is chained to the shelf:
      put 510 EUC just before 823 AUS
      put 576 DAR just before 823 AUS
      put 598 AUD just before 823 AUS
      put 912 ATL just before 940 TUC
    If 912 ATL is too:
      912 ATL and 004 KNU can't both stay
    Step by step, if 598 AUD belongs elsewhere and two books have come back:
      take off 598 AUD at 3
      move 004 KNU from 3 to 0
      move 912 ATL from 2 to 4
      put in 150 JAM at 1
      put in 822 SHA at 4
    To load them, left to right, on the fewest carts that are each in order:
      510 EUC, 912 ATL, 940 TUC
      576 DAR, 598 AUD, 823 AUS
      004 KNU

    """
}
