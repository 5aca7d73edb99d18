import system { FakeLog, FakeStdout }

test "the demo reshuffles, refuses, frees, closes and trades periods, and lets a teacher be away" {
  var stdout = FakeStdout.new()
  code = with Console = edit stdout, Log = FakeLog.new() { main() }
  expect code == 0
  expect stdout.out.utf8_lossy() == """
    Ann meets 7A at 9:00, which is pinned
    Bo meets 7B at 9:00
    Bo meets 7C at 10:00
    Cy meets 7A at 10:00
    Ann meets 7C at 11:00
          9:00  10:00  11:00
    Ann     7A      -     7C
    Bo      7B     7C      -
    Cy       -     7A      -
    Ann meets 7C at 10:00
      Bo and 7C move from 10:00 to 9:00
      Bo and 7B move from 9:00 to 10:00
    Ann can't meet 7B: the left key has no free slot
          9:00  10:00  11:00
    Ann     7A     7C     7C
    Bo      7C     7B      -
    Cy       -     7A      -
    9:00 can't be freed: a pair is pinned in that slot
    11:00 can't be freed: a pair has nowhere else to go: the left key has no free slot
    Ann no longer meets 7C at 10:00
    11:00 is freed
      Ann and 7C move from 11:00 to 10:00
          9:00  10:00  11:00
    Ann     7A     7C      -
    Bo      7C     7B      -
    Cy       -     7A      -
    11:00 is closed
    Bo can't be away at 9:00: a pair has nowhere else to go: the left key has no free slot
    11:00 is reopened
    Bo is away at 9:00
      Bo and 7C move from 9:00 to 11:00
    9:00 and 11:00 can't change places: a pair is pinned in one of those slots
    10:00 and 11:00 change places
      Bo and 7B move from 10:00 to 11:00
      Bo and 7C move from 11:00 to 10:00
      Cy and 7A move from 10:00 to 11:00
      Ann and 7C move from 10:00 to 11:00

    """
}
