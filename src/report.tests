import ./helpers { after_draw_of_three, report_on }

fn report_after(lines: Str) -> Text { write(after_draw_of_three(lines)) }

test "an empty log has no places" {
  expect report_on("").ends_with("Final places\n============\nNobody entered.\n")
}

test "a missing result makes the places provisional" {
  warning = "These are provisional: there's no result for 1 match.\n"
  expect report_after("").contains("  Ann vs Bo  no result\n")
    and report_after("").ends_with(warning)

  retracted = report_after("result 1 Ann 2-0 Bo\nretract 1 Ann vs Bo")
  expect retracted.contains("no result; retracted at line 8\n") and retracted.ends_with(warning)
  expect not report_after(each("result 1 Ann 2-0 Bo", "pair 1")).contains("provisional")
}

test "scrapped scores and left-out players end the report, in columns lined up on the left" {
  lines = """
    amend 1
    match Cy vs Bo
    result 1 Cy 1-1-1 Bo
    pair 1
    result 1 Bo 2-0 Ann
    {List.filled_by(9, at => "pair {at + 2}").join("\n")}
    match Ann vs Cy
    result 10 Ann 2-1 Cy
    pair 10
    """
  left_out = List
    .filled_by(10, at => "Round {at + 1}".pad_end(8))
    .flat_map(round => ["Ann", "Bo", "Cy"].map(name => "  {round}  {name}"))
  expect report_after(lines).ends_with("""
          1  Cy           0     -    -     -

    These scores don't count, because their matches were scrapped:
      Round 1   Ann 0-2 Bo   at line 7
      Round 1   Cy 1-1-1 Bo  at line 10
      Round 10  Ann 2-1 Cy   at line 23

    These players were left without a match or a bye:
    {left_out.join("\n")}

    """)
}

test "an amendment shows the score that it scrapped, and whom it left out" {
  expect report_after("result 1 Ann 2-0 Bo\namend 1\nbye Ann").starts_with("""
    Round 1
    =======
    Paired at line 4, with everyone on 0 points.

    Amended at line 8, with everyone on 0 points.

    Played:
      Cy (bye)
      Ann (bye)  paired at line 8

    Scrapped:
      Ann 2-0 Bo  at line 8

    Left without a match or a bye:
      Bo

    """)
}

test "a match stands through several draws, and its remarks go by the first" {
  redraws = "amend 1\nmatch Bo vs Ann\npair 1\nmatch Bo vs Ann\nbye Cy"
  expect report_after("result 1 Ann 2-0 Bo\nwithdraw Bo\n{redraws}")
    .contains("Played:\n  Ann 2-0 Bo  paired at line 4\n  Cy (bye)\n\n")
  expect report_after(
    "withdraw Bo\namend 1\nmatch Ann vs Bo\nresult 1 Ann 2-0 Bo\nenter Bo\n{redraws}"
  ).contains("Played:\n  Ann 2-0 Bo  paired at line 8; Bo had withdrawn\n  Cy (bye)\n\n")
}

test "a player who was left out and went home isn't hidden by a later draw" {
  lines = "pair 2\nmatch Ann vs Bo\nwithdraw Cy\n{each("", "amend 2", "pair 2\nmatch Bo vs Ann")}"
  expect report_after(lines).contains("Left without a match or a bye:\n  Cy\n\n")
}

test "a player who withdraws from their table wasn't left out" {
  lines = "withdraw Bo\n{each("amend 1\nbye Ann", "pair 1\nmatch Ann vs Cy")}"
  expect not report_after(lines).contains("Left without")
}

test "points out a player who was paired after withdrawing" {
  expect report_after("withdraw Cy\npair 2\nbye Cy").contains("  Cy (bye)  Cy had withdrawn\n")
  expect not report_after("pair 2\nbye Cy\nwithdraw Cy").contains("had withdrawn")
}

test "points out a player who was paired after being disqualified" {
  expect report_after("{each("", "withdraw Cy")}\ndisqualify Cy\npair 2\nbye Cy")
    .contains("  Cy (bye)  Cy had been disqualified\n")
  expect report_after("withdraw Cy\npair 2\nbye Cy\ndisqualify Cy")
    .contains("  Cy (bye)  Cy had withdrawn\n")
  expect report_after("result 1 Ann 2-0 Bo\ndisqualify Bo\namend 1\nmatch Ann vs Bo")
    .contains("  Ann 2-0 Bo  paired at line 4\n")
}

test "a draw may leave out a player who was disqualified before it" {
  expect not report_after("disqualify Cy\npair 2\nmatch Ann vs Bo").contains("Left without")
  expect report_after("pair 2\nmatch Ann vs Bo\ndisqualify Cy\n{each("", "amend 2")}")
    .contains("Left without a match or a bye:\n  Cy\n\n")
}

test "the standings at a draw leave out its own round, and whatever came later" {
  lines = "pair 2\nbye Ann\namend 2\nenter Di\nwithdraw Cy\nresult 1 Ann 2-0 Bo"
  expect report_after(lines).contains("""
    Amended at line 9, on these standings:
      Place  Player  Points  OMW%     GW%  OGW%
          1  Cy           3     -  100.00     -
          2  Ann          0     -       -     -
          2  Bo           0     -       -     -

    Played:
    """)
}

test "a disqualification doesn't reach the standings at an earlier draw" {
  expect report_after("result 1 Ann 2-0 Bo\npair 2\ndisqualify Ann\namend 2").contains("""
    Paired at line 8, on these standings:
      Place  Player  Points    OMW%     GW%    OGW%
          1  Ann          3   33.33  100.00   33.33
          2  Cy           3       -  100.00       -
          3  Bo           0  100.00   33.33  100.00

    Amended at line 10, on these standings:
      Place  Player  Points    OMW%     GW%    OGW%
          1  Cy           3       -  100.00       -
          2  Bo           0  100.00   33.33  100.00
          -  Ann          3   33.33  100.00   33.33  disqualified

    """)
}
