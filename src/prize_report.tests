import ./helpers { after_draw_of_three }
import ./scorecard { scorecards }
import ./tournament { replay }

fn prizes_in(log: Str) -> Text? {
  tournament = replay(log)
  prizes_section(tournament, scorecards(tournament))
}

test "a log that doesn't mention prizes has no section on them" {
  expect prizes_in("enter Ann\npair 1\nbye Ann") is none
}

test "there are no accounts if nobody has any amount" {
  expect prizes_in(each("prizes 0 5", "prizes 0 5\nenter Ann")) == """
    Prizes
    ======
    Prize list at line 1: 0.00, 5.00

    Of 5.00 in prizes, 5.00 is left over.
    The shop owes 0.00, and is owed 0.00.

    """
}

test "a total may be more than the largest amount" {
  expect prizes_in("enter Ann\nenter Bo\nprizes 1000000 1000000 1000000") == """
    Prizes
    ======
    Prize list at line 3: 1000000.00, 1000000.00, 1000000.00

    Accounts:
      Place  Player  Awarded  Holds         Due
          1  Ann        0.00   0.00  1000000.00  is owed 1000000.00
          1  Bo         0.00   0.00  1000000.00  is owed 1000000.00

    Of 3000000.00 in prizes, 1000000.00 is left over.
    The shop owes 2000000.00, and is owed 0.00.

    """
}

test "an award before anybody entered compares nobody" {
  expect prizes_in("pair 1\naward\n{each("", "enter Ann")}") == """
    Prizes
    ======
    The award at line 2 came before any prize list, so it handed out nothing.

    As awarded at line 2 -> now:
      Place  Player  Points  OMW%  GW%  OGW%

    Of 0.00 in prizes, 0.00 is left over.
    The shop owes 0.00, and is owed 0.00.

    """
}

test "a list that's repeated has a line each time, and an award on a list of 0 had a list" {
  printed = prizes_in("prizes 0\npair 1\naward\nprizes 0") else panic("the log has prizes")
  expect printed.lines()[2..5]
    == ["Prize list at line 1, replaced at line 4: 0.00", "Prize list at line 4: 0.00", ""]
}

// Returns the rows of what counted differently, if these lines follow an award.
fn recounted_after(lines: Str) -> List<Text> {
  tournament = after_draw_of_three("result 1 Ann 2-0 Bo\naward\n{lines}")
  printed = prizes_section(tournament, scorecards(tournament)) else panic("the log has an award")
  rest = printed.cut_text("Counted differently since:\n").1 else return []
  rest.cut_text("\n\n").0.lines()[1..].map(row => row.words().list().join(" "))
}

test "a match that stands is the same table, and one that's drawn anew is another" {
  expect recounted_after("pair 1\nbye Cy\nmatch Bo vs Ann") == ["1 Cy (bye) -", "1 - Cy (bye)"]
  expect recounted_after("retract 1 Ann vs Bo\namend 1\nmatch Ann vs Bo\nresult 1 Ann 2-0 Bo")
    == ["1 Ann 2-0 Bo -", "1 - Ann 2-0 Bo"]
}

test "a table has a row if its games differ, but not if it counted at neither time" {
  expect recounted_after("correct 1 Bo 1-2 Ann") == ["1 Ann 2-0 Bo Ann 2-1 Bo"]
  expect recounted_after("pair 2\nmatch Ann vs Cy\nbye Bo\nretract 1 Ann vs Bo")
    == ["1 Ann 2-0 Bo -", "2 - Bo (bye)"]
  expect recounted_after("pair 2\nmatch Ann vs Cy\nbye Bo\nresult 2 Ann 2-0 Cy\npair 2").is_empty()
}

test "a player who is disqualified after the award owes what they still hold" {
  played = "enter Ann\nenter Bo\nprizes 40 10\npair 1\nmatch Ann vs Bo\nresult 1 Ann 2-0 Bo"
  expect prizes_in("{played}\naward\ndisqualify Ann\nreclaim 15 Ann") == """
    Prizes
    ======
    Prize list at line 3: 40.00, 10.00

    As awarded at line 7 -> now:
       Place  Player  Points    OMW%     GW%    OGW%
      2 -> 1  Bo           0  100.00   33.33  100.00
      1 -> -  Ann          3   33.33  100.00   33.33

    Accounts:
      Place  Player  Awarded  Holds    Due
          1  Bo        10.00  10.00  40.00  is owed 30.00
          -  Ann       40.00  25.00   0.00  owes 25.00

    Of 50.00 in prizes, 10.00 is left over.
    The shop owes 30.00, and is owed 25.00.

    """
}
