import system { FakeLog, FakeStdout }

test "the workout's rests fill its 20 minutes" {
  var stdout = FakeStdout.new()
  code = with Console = edit stdout, Log = FakeLog.new() { main() }
  expect code == 0
  expect stdout.out.utf8_lossy().trim_end() == """
    It lasts 1200 s, and each rest lasts 690/7 s.
    From 300 s to 315 s:
      song #2, from 185 to 400
      bell #2, from 2160/7 to 2160/7
      squat #2 #1, from 2160/7 to 4355/14
      squat #2 #2, from 4355/14 to 2195/7
      squat #2 #3, from 2195/7 to 4425/14
    At 60 s:
      song #1, at 90 of 215
      jog, at 0 of 120
    At 445 s:
      Round 3
      song #3, at 45 of 215
      squat #3 #4, at 5/14 of 5/2
    At 545 s:
      Round 3, rest, 145/7 s left
      song #3, at 145 of 215
    At 1100 s:
      song #6, at 55 of 215
      jog, at 90 of 120
    From 545 s, the next round starts at 3960/7 s.
    """
}
