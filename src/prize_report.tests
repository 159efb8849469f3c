import ./scorecard { scorecards }
import ./tournament { replay }

fn prizes_in(log: Str) -> Text? {
  tournament = replay(log)
  prizes_section(tournament, scorecards(tournament))
}

test "a log that doesn't mention prizes has no section on them" {
  expect prizes_in("enter Ann\npair 1\nbye Ann") is none
}

test "there are no accounts if nobody has any amount" {
  expect prizes_in(each("prizes 0 5", "prizes 0 5\nenter Ann")) == """
    Prizes
    ======
    Of 5.00 in prizes, 5.00 is left over.
    The shop owes 0.00, and is owed 0.00.

    """
}

test "a total may be more than the largest amount" {
  expect prizes_in("enter Ann\nenter Bo\nprizes 1000000 1000000 1000000") == """
    Prizes
    ======
    Accounts:
      Place  Player  Awarded  Holds         Due
          1  Ann        0.00   0.00  1000000.00  is owed 1000000.00
          1  Bo         0.00   0.00  1000000.00  is owed 1000000.00

    Of 3000000.00 in prizes, 1000000.00 is left over.
    The shop owes 2000000.00, and is owed 0.00.

    """
}

test "an award before anybody entered compares nobody" {
  expect prizes_in("pair 1\naward\n{each("", "enter Ann")}") == """
    Prizes
    ======
    As awarded at line 2 -> now:
      Place  Player  Points  OMW%  GW%  OGW%

    Of 0.00 in prizes, 0.00 is left over.
    The shop owes 0.00, and is owed 0.00.

    """
}
