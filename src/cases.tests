// The owner's own cases. Each is a whole log, with its whole report or its refusal.
import ./helpers { report_on }
import ./tournament { BadLine, replay }

test "a scored match stands when its round is paired again" {
  log = """
    enter Ann
    enter Bo
    enter Cy
    enter Di
    enter Eve
    pair 1
    match Ann vs Bo
    match Cy vs Di
    bye Eve
    result 1 Ann 2-0 Bo
    pair 1
    match Ann vs Bo
    match Cy vs Eve
    bye Di
    result 1 Cy 2-1 Eve
    """
  expect report_on(log) == """
    Round 1
    =======
    Paired at line 6, with everyone on 0 points.

    Paired again at line 11, with everyone on 0 points.

    Played:
      Ann 2-0 Bo  paired at line 6
      Cy 2-1 Eve
      Di (bye)

    Scrapped:
      Cy vs Di   at line 11
      Eve (bye)  at line 11

    Corrected scores
    ================
    None.

    Wrong points groups
    ===================
    None.

    Changed places and tiebreaks
    ============================
    None.

    Final places
    ============
      Place  Player  Points    OMW%     GW%    OGW%
          1  Ann          3   33.33  100.00   33.33
          2  Cy           3   33.33   66.67   33.33
          3  Di           3       -  100.00       -
          4  Bo           0  100.00   33.33  100.00
          5  Eve          0  100.00   33.33   66.67

    """
}

test "a match that stands is judged by the draw that first paired it" {
  log = """
    enter Ann
    enter Bo
    enter Cy
    enter Di
    pair 1
    match Ann vs Bo
    match Cy vs Di
    result 1 Ann 2-0 Bo
    result 1 Cy 2-0 Di
    pair 2
    match Ann vs Cy
    match Bo vs Di
    result 2 Ann 2-1 Cy
    reverse 1 Ann vs Bo
    pair 2
    match Di vs Bo
    match Cy vs Ann
    result 2 Bo 2-0 Di
    correct 2 Cy 0-2 Ann
    """
  expect report_on(log) == """
    Round 1
    =======
    Paired at line 5, with everyone on 0 points.

    Played:
      Ann 0-2 Bo  corrected at line 14
      Cy 2-0 Di

    Round 2
    =======
    Paired at line 10, on these standings:
      Place  Player  Points    OMW%     GW%    OGW%
          1  Ann          3   33.33  100.00   33.33
          1  Cy           3   33.33  100.00   33.33
          3  Bo           0  100.00   33.33  100.00
          3  Di           0  100.00   33.33  100.00

    Paired again at line 15, on these standings:
      Place  Player  Points    OMW%     GW%    OGW%
          1  Bo           3   33.33  100.00   33.33
          1  Cy           3   33.33  100.00   33.33
          3  Ann          0  100.00   33.33  100.00
          3  Di           0  100.00   33.33  100.00

    Played:
      Ann 2-0 Cy  AFFECTED; paired at line 10; corrected at line 19
      Di 0-2 Bo

    Scrapped:
      Bo vs Di  at line 15

    Corrected scores
    ================
    Round 1, Ann vs Bo:
      line 8   Ann 2-0 Bo  in force at 1 draw: line 10
      line 14  Ann 0-2 Bo
    It affected:
      Round 2  Ann vs Cy  Ann had 3 points too many

    Round 2, Ann vs Cy:
      line 13  Ann 2-1 Cy
      line 19  Ann 2-0 Cy
    It affected no match.

    Wrong points groups
    ===================
      Round  Match      Paired on  Really on  Why
          2  Ann vs Cy  3 vs 3     0 vs 3     Ann's round 1 score was wrong

    Changed places and tiebreaks
    ============================
    With each score as it was first entered -> as it was corrected:
       Place  Player  Points            OMW%              GW%            OGW%
      3 -> 1  Bo      3 -> 6  66.67 -> 41.67  50.00 -> 100.00  56.67 -> 41.67
      1 -> 2  Ann     6 -> 3  50.00 -> 75.00   80.00 -> 50.00  55.00 -> 75.00
      2 -> 3  Cy           3  66.67 -> 41.67   60.00 -> 50.00  56.67 -> 41.67
           4  Di           0  50.00 -> 75.00            33.33  55.00 -> 75.00

    Final places
    ============
      Place  Player  Points   OMW%     GW%   OGW%
          1  Bo           6  41.67  100.00  41.67
          2  Ann          3  75.00   50.00  75.00
          3  Cy           3  41.67   50.00  41.67
          4  Di           0  75.00   33.33  75.00

    """
}

test "an amendment keeps a scored match, and replays a retracted one" {
  log = """
    enter Ann
    enter Bo
    enter Cy
    enter Di
    pair 1
    match Ann vs Bo
    match Cy vs Di
    result 1 Ann 2-0 Bo
    result 1 Cy 2-0 Di
    retract 1 Cy vs Di
    amend 1
    match Bo vs Ann
    match Cy vs Di
    result 1 Ann 2-0 Bo
    result 1 Di 2-1 Cy
    """
  expect report_on(log) == """
    Round 1
    =======
    Paired at line 5, with everyone on 0 points.

    Amended at line 11, with everyone on 0 points.

    Played:
      Ann 2-0 Bo  paired at line 5
      Cy 1-2 Di   paired at line 11

    Scrapped:
      Cy vs Di  at line 11

    Corrected scores
    ================
    Round 1, Cy vs Di, scrapped at line 11:
      line 9   Cy 2-0 Di
      line 10  retracted

    Wrong points groups
    ===================
    None.

    Changed places and tiebreaks
    ============================
    None.

    Final places
    ============
      Place  Player  Points    OMW%     GW%    OGW%
          1  Ann          3   33.33  100.00   33.33
          2  Di           3   33.33   66.67   33.33
          3  Bo           0  100.00   33.33  100.00
          4  Cy           0  100.00   33.33   66.67

    """
}

test "the players of a match that stands can't be seated again" {
  log = """
    enter Ann
    enter Bo
    enter Cy
    pair 1
    match Ann vs Bo
    bye Cy
    result 1 Ann 2-0 Bo
    amend 1
    match Ann vs Bo
    match Cy vs Ann
    """
  expect report_on(log) fails BadLine { line: 10, message: "Ann is seated twice in this draw" }
}

test "a match that stands refuses a result with another score" {
  log = """
    enter Ann
    enter Bo
    pair 1
    match Ann vs Bo
    result 1 Ann 2-0 Bo
    pair 1
    match Ann vs Bo
    result 1 Bo 2-1 Ann
    """
  expect report_on(log) fails BadLine {
    line: 8,
    message: "this match has a different score already, so use correct to change it",
  }
}

test "a score that a stray draw scrapped is listed under the final places" {
  log = """
    enter Ann
    enter Bo
    enter Cy
    pair 1
    match Ann vs Bo
    bye Cy
    result 1 Ann 2-0 Bo
    pair 1
    pair 1
    match Ann vs Bo
    bye Cy
    """
  expect report_on(log) == """
    Round 1
    =======
    Paired at line 4, with everyone on 0 points.

    Paired again at line 8, with everyone on 0 points.

    Paired again at line 9, with everyone on 0 points.

    Played:
      Ann vs Bo  no result
      Cy (bye)

    Scrapped:
      Ann 2-0 Bo  at line 8
      Cy (bye)    at line 8

    Corrected scores
    ================
    None.

    Wrong points groups
    ===================
    None.

    Changed places and tiebreaks
    ============================
    None.

    Final places
    ============
      Place  Player  Points  OMW%     GW%  OGW%
          1  Cy           3     -  100.00     -
          2  Ann          0     -       -     -
          2  Bo           0     -       -     -

    These are provisional: there's no result for 1 match.

    These scores don't count, because their matches were scrapped:
      Round 1  Ann 2-0 Bo  at line 8

    """
}

test "two Sams with different numbers are two players" {
  log = """
    #Two Sams came
    enter Sam #1
    enter Bo # the regular
    pair 1
    match Bo vs Sam #1
    result 1 Bo 0-2 Sam #1
    withdraw Sam #1
    enter Sam #2
    pair 2
    match Bo vs Sam #2
    result 2 Bo 1-2 Sam #2 # slip #7
    """
  expect report_on(log) == """
    Round 1
    =======
    Paired at line 4, with everyone on 0 points.

    Played:
      Bo 0-2 Sam #1

    Round 2
    =======
    Paired at line 9, on these standings:
      Place  Player  Points    OMW%     GW%    OGW%
          1  Sam #1       3   33.33  100.00   33.33  withdrawn
          2  Bo           0  100.00   33.33  100.00
          3  Sam #2       0       -       -       -

    Played:
      Bo 1-2 Sam #2

    Corrected scores
    ================
    None.

    Wrong points groups
    ===================
    None.

    Changed places and tiebreaks
    ============================
    None.

    Final places
    ============
      Place  Player  Points    OMW%     GW%   OGW%
          1  Sam #1       3   33.33  100.00  33.33  withdrawn
          2  Sam #2       3   33.33   66.67  33.33
          3  Bo           0  100.00   33.33  83.33

    """
}

test "shared places pool the last list's prizes, and the odd cents are left over" {
  log = """
    prizes 100
    enter Ann
    enter Bo
    enter Cy
    enter Di
    enter Eve
    enter Flo
    pair 1
    match Ann vs Bo
    match Cy vs Di
    match Eve vs Flo
    result 1 Ann 2-0 Bo
    result 1 Cy 2-0 Di
    result 1 Flo 2-0 Eve
    withdraw Cy
    prizes 50 30 20 2.5 0 0.01 7
    """
  expect report_on(log) == """
    Round 1
    =======
    Paired at line 8, with everyone on 0 points.

    Played:
      Ann 2-0 Bo
      Cy 2-0 Di
      Eve 0-2 Flo

    Corrected scores
    ================
    None.

    Wrong points groups
    ===================
    None.

    Changed places and tiebreaks
    ============================
    None.

    Final places
    ============
      Place  Player  Points    OMW%     GW%    OGW%
          1  Ann          3   33.33  100.00   33.33
          1  Cy           3   33.33  100.00   33.33  withdrawn
          1  Flo          3   33.33  100.00   33.33
          4  Bo           0  100.00   33.33  100.00
          4  Di           0  100.00   33.33  100.00
          4  Eve          0  100.00   33.33  100.00

    Prizes
    ======
    Prize list at line 1, replaced at line 16: 100.00
    Prize list at line 16: 50.00, 30.00, 20.00, 2.50, 0.00, 0.01, 7.00

    Accounts:
      Place  Player  Awarded  Holds    Due
          1  Ann        0.00   0.00  33.33  is owed 33.33
          1  Cy         0.00   0.00  33.33  is owed 33.33
          1  Flo        0.00   0.00  33.33  is owed 33.33
          4  Bo         0.00   0.00   0.83  is owed 0.83
          4  Di         0.00   0.00   0.83  is owed 0.83
          4  Eve        0.00   0.00   0.83  is owed 0.83

    Of 109.51 in prizes, 7.03 is left over.
    The shop owes 102.48, and is owed 0.00.

    """
}

test "an amount with three decimals is refused" {
  log = """
    enter Ann
    prizes 1000000 0
    prizes 10 2.505
    """
  expect replay(log) fails BadLine { line: 3, .. }
}

test "a second award is refused" {
  log = """
    enter Ann
    enter Bo
    enter Cy
    enter Di
    prizes 60 30 10
    pair 1
    match Ann vs Bo
    match Cy vs Di
    result 1 Ann 2-0 Bo
    result 1 Cy 2-1 Di
    pair 2
    match Ann vs Cy
    match Bo vs Di
    result 2 Ann 2-1 Cy
    result 2 Bo 2-0 Di
    award
    reverse 2 Ann vs Cy
    award
    """
  expect replay(log) fails BadLine { line: 18, .. }
}

test "an award with no prize list gives nothing, and a restored score has no row" {
  log = """
    enter Ann
    enter Bo
    pair 1
    match Ann vs Bo
    result 1 Ann 2-0 Bo
    reverse 1 Ann vs Bo
    award
    retract 1 Ann vs Bo
    result 1 Bo 2-0 Ann
    """
  expect report_on(log) == """
    Round 1
    =======
    Paired at line 3, with everyone on 0 points.

    Played:
      Ann 0-2 Bo  corrected at line 9

    Corrected scores
    ================
    Round 1, Ann vs Bo:
      line 5  Ann 2-0 Bo
      line 6  Ann 0-2 Bo
      line 8  retracted
      line 9  Ann 0-2 Bo
    It affected no match.

    Wrong points groups
    ===================
    None.

    Changed places and tiebreaks
    ============================
    With each score as it was first entered -> as it was corrected:
       Place  Player  Points             OMW%              GW%             OGW%
      2 -> 1  Bo      0 -> 3  100.00 -> 33.33  33.33 -> 100.00  100.00 -> 33.33
      1 -> 2  Ann     3 -> 0  33.33 -> 100.00  100.00 -> 33.33  33.33 -> 100.00

    Final places
    ============
      Place  Player  Points    OMW%     GW%    OGW%
          1  Bo           3   33.33  100.00   33.33
          2  Ann          0  100.00   33.33  100.00

    Prizes
    ======
    The award at line 7 came before any prize list, so it handed out nothing.

    As awarded at line 7 -> now:
      Place  Player  Points    OMW%     GW%    OGW%
          1  Bo           3   33.33  100.00   33.33
          2  Ann          0  100.00   33.33  100.00

    Of 0.00 in prizes, 0.00 is left over.
    The shop owes 0.00, and is owed 0.00.

    """
}

test "a score that's reversed after the award moves a third player's prize" {
  log = """
    enter Ann
    enter Bo
    enter Cy
    enter Di
    prizes 60 30 10
    pair 1
    match Ann vs Bo
    match Cy vs Di
    result 1 Ann 2-0 Bo
    result 1 Cy 2-1 Di
    pair 2
    match Ann vs Cy
    match Bo vs Di
    result 2 Ann 2-1 Cy
    result 2 Bo 2-0 Di
    award
    reverse 2 Ann vs Cy
    """
  expect report_on(log) == """
    Round 1
    =======
    Paired at line 6, with everyone on 0 points.

    Played:
      Ann 2-0 Bo
      Cy 2-1 Di

    Round 2
    =======
    Paired at line 11, on these standings:
      Place  Player  Points    OMW%     GW%    OGW%
          1  Ann          3   33.33  100.00   33.33
          2  Cy           3   33.33   66.67   33.33
          3  Bo           0  100.00   33.33  100.00
          4  Di           0  100.00   33.33   66.67

    Played:
      Ann 1-2 Cy  corrected at line 17
      Bo 2-0 Di

    Corrected scores
    ================
    Round 2, Ann vs Cy:
      line 14  Ann 2-1 Cy
      line 17  Ann 1-2 Cy
    It affected no match.

    Wrong points groups
    ===================
    None.

    Changed places and tiebreaks
    ============================
    With each score as it was first entered -> as it was corrected:
       Place  Player  Points            OMW%             GW%            OGW%
      2 -> 1  Cy      3 -> 6  66.67 -> 41.67  50.00 -> 66.67  56.67 -> 46.67
      1 -> 2  Ann     6 -> 3  50.00 -> 75.00  80.00 -> 60.00  50.00 -> 58.33
      2 -> 3  Bo           3  66.67 -> 41.67           50.00  56.67 -> 46.67
           4  Di           0  50.00 -> 75.00           33.33  50.00 -> 58.33

    Final places
    ============
      Place  Player  Points   OMW%    GW%   OGW%
          1  Cy           6  41.67  66.67  46.67
          2  Ann          3  75.00  60.00  58.33
          3  Bo           3  41.67  50.00  46.67
          4  Di           0  75.00  33.33  58.33

    Prizes
    ======
    Prize list at line 5: 60.00, 30.00, 10.00

    As awarded at line 16 -> now:
       Place  Player  Points            OMW%             GW%            OGW%
      2 -> 1  Cy      3 -> 6  66.67 -> 41.67  50.00 -> 66.67  56.67 -> 46.67
      1 -> 2  Ann     6 -> 3  50.00 -> 75.00  80.00 -> 60.00  50.00 -> 58.33
      2 -> 3  Bo           3  66.67 -> 41.67           50.00  56.67 -> 46.67
           4  Di           0  50.00 -> 75.00           33.33  50.00 -> 58.33

    Counted differently since:
      Round  Then        Now
          2  Ann 2-1 Cy  Ann 1-2 Cy

    Accounts:
      Place  Player  Awarded  Holds    Due
          1  Cy        20.00  20.00  60.00  is owed 40.00
          2  Ann       60.00  60.00  30.00  owes 30.00
          3  Bo        20.00  20.00  10.00  owes 10.00

    Of 100.00 in prizes, 0.00 is left over.
    The shop owes 40.00, and is owed 40.00.

    """
}

test "a late result, a new player and a new list all follow the award" {
  log = """
    enter Ann
    enter Bo
    enter Cy
    enter Di
    enter Eve
    prizes 30 20 10
    pair 1
    match Ann vs Bo
    match Cy vs Di
    bye Eve
    result 1 Ann 2-1 Bo
    award
    result 1 Di 2-0 Cy
    enter Flo
    amend 1
    match Flo vs Eve
    result 1 Flo 2-1 Eve
    prizes 40 20 10
    """
  expect report_on(log) == """
    Round 1
    =======
    Paired at line 7, with everyone on 0 points.

    Amended at line 15, with everyone on 0 points.

    Played:
      Ann 2-1 Bo
      Cy 0-2 Di
      Flo 2-1 Eve  paired at line 15

    Scrapped:
      Eve (bye)  at line 15

    Corrected scores
    ================
    None.

    Wrong points groups
    ===================
    None.

    Changed places and tiebreaks
    ============================
    None.

    Final places
    ============
      Place  Player  Points    OMW%     GW%    OGW%
          1  Di           3   33.33  100.00   33.33
          2  Ann          3   33.33   66.67   33.33
          2  Flo          3   33.33   66.67   33.33
          4  Cy           0  100.00   33.33  100.00
          5  Bo           0  100.00   33.33   66.67
          5  Eve          0  100.00   33.33   66.67

    Prizes
    ======
    Prize list at line 6, replaced at line 18: 30.00, 20.00, 10.00
    Prize list at line 18: 40.00, 20.00, 10.00

    As awarded at line 12 -> now:
       Place  Player  Points         OMW%              GW%         OGW%
      4 -> 1  Di      0 -> 3   - -> 33.33      - -> 100.00   - -> 33.33
      1 -> 2  Ann          3        33.33            66.67        33.33
           4  Cy           0  - -> 100.00       - -> 33.33  - -> 100.00
      3 -> 5  Bo           0       100.00            33.33        66.67
      2 -> 5  Eve     3 -> 0  - -> 100.00  100.00 -> 33.33   - -> 66.67

    Counted differently since:
      Round  Then       Now
          1  -          Cy 0-2 Di
          1  Eve (bye)  -
          1  -          Flo 2-1 Eve

    Accounts:
      Place  Player  Awarded  Holds    Due
          1  Di         0.00   0.00  40.00  is owed 40.00
          2  Ann       30.00  30.00  15.00  owes 15.00
          2  Flo        0.00   0.00  15.00  is owed 15.00
          5  Bo        10.00  10.00   0.00  owes 10.00
          5  Eve       20.00  20.00   0.00  owes 20.00

    Of 70.00 in prizes, 0.00 is left over.
    The shop owes 55.00, and is owed 45.00.

    """
}

test "payments and reclaims change what players hold" {
  log = """
    enter Ann Lee
    enter Table 2
    enter Cy
    prizes 25 10
    pair 1
    match Ann Lee vs Table 2
    bye Cy
    result 1 Ann Lee 2-1 Table 2
    award
    correct 1 Table 2 2-0 Ann Lee
    reclaim 25.00 ann lee
    pay 20 Table 2
    PAY 7.5 Cy # by mistake
    """
  expect report_on(log) == """
    Round 1
    =======
    Paired at line 5, with everyone on 0 points.

    Played:
      Ann Lee 0-2 Table 2  corrected at line 10
      Cy (bye)

    Corrected scores
    ================
    Round 1, Ann Lee vs Table 2:
      line 8   Ann Lee 2-1 Table 2
      line 10  Ann Lee 0-2 Table 2
    It affected no match.

    Wrong points groups
    ===================
    None.

    Changed places and tiebreaks
    ============================
    With each score as it was first entered -> as it was corrected:
       Place  Player   Points             OMW%              GW%             OGW%
      3 -> 1  Table 2  0 -> 3  100.00 -> 33.33  33.33 -> 100.00   66.67 -> 33.33
      1 -> 3  Ann Lee  3 -> 0  33.33 -> 100.00   66.67 -> 33.33  33.33 -> 100.00

    Final places
    ============
      Place  Player   Points    OMW%     GW%    OGW%
          1  Table 2       3   33.33  100.00   33.33
          2  Cy            3       -  100.00       -
          3  Ann Lee       0  100.00   33.33  100.00

    Prizes
    ======
    Prize list at line 4: 25.00, 10.00

    As awarded at line 9 -> now:
       Place  Player   Points             OMW%              GW%             OGW%
      3 -> 1  Table 2  0 -> 3  100.00 -> 33.33  33.33 -> 100.00   66.67 -> 33.33
           2  Cy            3                -           100.00                -
      1 -> 3  Ann Lee  3 -> 0  33.33 -> 100.00   66.67 -> 33.33  33.33 -> 100.00

    Counted differently since:
      Round  Then                 Now
          1  Ann Lee 2-1 Table 2  Ann Lee 0-2 Table 2

    Accounts:
      Place  Player   Awarded  Holds    Due
          1  Table 2     0.00  20.00  25.00  is owed 5.00
          2  Cy         10.00  17.50  10.00  owes 7.50
          3  Ann Lee    25.00   0.00   0.00

    Of 35.00 in prizes, 0.00 is left over.
    The shop owes 5.00, and is owed 7.50.

    """
}

test "reclaiming more than a player holds is refused" {
  log = """
    enter Ann
    enter Bo
    enter Cy
    enter Di
    prizes 60 30 10
    pair 1
    match Ann vs Bo
    match Cy vs Di
    result 1 Ann 2-0 Bo
    result 1 Cy 2-1 Di
    pair 2
    match Ann vs Cy
    match Bo vs Di
    result 2 Ann 2-1 Cy
    result 2 Bo 2-0 Di
    award
    pay 5 Bo
    reclaim 25 Bo
    reclaim 0.01 Bo
    """
  expect replay(log) fails BadLine { line: 19, .. }
}

test "a disqualified winner's prize goes to those below" {
  log = """
    enter Ann
    enter Bo
    enter Cy
    enter Di
    prizes 40 20 10 5
    pair 1
    match Ann vs Bo
    match Cy vs Di
    result 1 Ann 2-0 Bo
    result 1 Cy 2-1 Di
    disqualify ann
    """
  expect report_on(log) == """
    Round 1
    =======
    Paired at line 6, with everyone on 0 points.

    Played:
      Ann 2-0 Bo
      Cy 2-1 Di

    Corrected scores
    ================
    None.

    Wrong points groups
    ===================
    None.

    Changed places and tiebreaks
    ============================
    None.

    Final places
    ============
      Place  Player  Points    OMW%     GW%    OGW%
          1  Cy           3   33.33   66.67   33.33
          2  Bo           0  100.00   33.33  100.00
          3  Di           0  100.00   33.33   66.67
          -  Ann          3   33.33  100.00   33.33  disqualified

    Prizes
    ======
    Prize list at line 5: 40.00, 20.00, 10.00, 5.00

    Accounts:
      Place  Player  Awarded  Holds    Due
          1  Cy         0.00   0.00  40.00  is owed 40.00
          2  Bo         0.00   0.00  20.00  is owed 20.00
          3  Di         0.00   0.00  10.00  is owed 10.00

    Of 75.00 in prizes, 5.00 is left over.
    The shop owes 70.00, and is owed 0.00.

    """
}

test "a draw may leave out a disqualified player, whose match still counts" {
  log = """
    enter Ann
    enter Bo
    enter Cy
    enter Di
    enter Eve
    pair 1
    match Ann vs Bo
    match Cy vs Di
    bye Eve
    result 1 Ann 2-0 Bo
    result 1 Cy 2-1 Di
    disqualify Cy
    pair 2
    match Ann vs Eve
    match Di vs Bo
    result 2 Ann 2-1 Eve
    result 2 Di 2-0 Bo
    """
  expect report_on(log) == """
    Round 1
    =======
    Paired at line 6, with everyone on 0 points.

    Played:
      Ann 2-0 Bo
      Cy 2-1 Di
      Eve (bye)

    Round 2
    =======
    Paired at line 13, on these standings:
      Place  Player  Points    OMW%     GW%    OGW%
          1  Ann          3   33.33  100.00   33.33
          2  Eve          3       -  100.00       -
          3  Bo           0  100.00   33.33  100.00
          4  Di           0  100.00   33.33   66.67
          -  Cy           3   33.33   66.67   33.33  disqualified

    Played:
      Ann 2-1 Eve
      Di 2-0 Bo

    Corrected scores
    ================
    None.

    Wrong points groups
    ===================
    None.

    Changed places and tiebreaks
    ============================
    None.

    Final places
    ============
      Place  Player  Points    OMW%    GW%   OGW%
          1  Ann          6   41.67  80.00  46.67
          2  Eve          3  100.00  60.00  80.00
          3  Di           3   66.67  60.00  50.00
          4  Bo           0   75.00  33.33  70.00
          -  Cy           3   50.00  66.67  60.00  disqualified

    """
}

test "a withdrawn player can be disqualified, and a draw can still seat them" {
  log = """
    enter Ann
    enter Bo
    enter Cy
    enter Di
    pair 1
    match Ann vs Bo
    match Cy vs Di
    result 1 Ann 0-2 Bo
    result 1 Cy 2-1 Di
    withdraw Di
    disqualify Di
    disqualify Bo
    pair 2
    match Ann vs Di
    bye Cy
    """
  expect report_on(log) == """
    Round 1
    =======
    Paired at line 5, with everyone on 0 points.

    Played:
      Ann 0-2 Bo
      Cy 2-1 Di

    Round 2
    =======
    Paired at line 13, on these standings:
      Place  Player  Points    OMW%     GW%    OGW%
          1  Cy           3   33.33   66.67   33.33
          2  Ann          0  100.00   33.33  100.00
          -  Bo           3   33.33  100.00   33.33  disqualified
          -  Di           0  100.00   33.33   66.67  disqualified

    Played:
      Ann vs Di  no result; Di had been disqualified
      Cy (bye)

    Corrected scores
    ================
    None.

    Wrong points groups
    ===================
    None.

    Changed places and tiebreaks
    ============================
    None.

    Final places
    ============
      Place  Player  Points    OMW%     GW%    OGW%
          1  Cy           6   33.33   80.00   33.33
          2  Ann          0  100.00   33.33  100.00
          -  Bo           3   33.33  100.00   33.33  disqualified
          -  Di           0  100.00   33.33   80.00  disqualified

    These are provisional: there's no result for 1 match.

    """
}

test "a disqualified player's score can still be reversed" {
  log = """
    enter Ann
    enter Bo
    enter Cy
    enter Di
    pair 1
    match Ann vs Bo
    match Cy vs Di
    result 1 Ann 2-0 Bo
    disqualify Ann
    result 1 Cy 2-1 Di
    reverse 1 Ann vs Bo
    """
  expect report_on(log) == """
    Round 1
    =======
    Paired at line 5, with everyone on 0 points.

    Played:
      Ann 0-2 Bo  corrected at line 11
      Cy 2-1 Di

    Corrected scores
    ================
    Round 1, Ann vs Bo:
      line 8   Ann 2-0 Bo
      line 11  Ann 0-2 Bo
    It affected no match.

    Wrong points groups
    ===================
    None.

    Changed places and tiebreaks
    ============================
    With each score as it was first entered -> as it was corrected:
       Place  Player  Points             OMW%              GW%             OGW%
      2 -> 1  Bo      0 -> 3  100.00 -> 33.33  33.33 -> 100.00  100.00 -> 33.33
      1 -> 2  Cy           3            33.33            66.67            33.33
           -  Ann     3 -> 0  33.33 -> 100.00  100.00 -> 33.33  33.33 -> 100.00

    Final places
    ============
      Place  Player  Points    OMW%     GW%    OGW%
          1  Bo           3   33.33  100.00   33.33
          2  Cy           3   33.33   66.67   33.33
          3  Di           0  100.00   33.33   66.67
          -  Ann          0  100.00   33.33  100.00  disqualified

    """
}

test "a disqualified player takes no part in a pool, but can be paid" {
  log = """
    enter Ann
    enter Bo
    enter Cy
    enter Di
    enter Eve
    enter Flo
    prizes 50 25.01 10
    pair 1
    match Ann vs Bo
    match Cy vs Di
    match Eve vs Flo
    result 1 Ann 2-0 Bo
    result 1 Cy 2-0 Di
    result 1 Eve 2-0 Flo
    disqualify Cy
    award
    pay 5 Cy
    """
  expect report_on(log) == """
    Round 1
    =======
    Paired at line 8, with everyone on 0 points.

    Played:
      Ann 2-0 Bo
      Cy 2-0 Di
      Eve 2-0 Flo

    Corrected scores
    ================
    None.

    Wrong points groups
    ===================
    None.

    Changed places and tiebreaks
    ============================
    None.

    Final places
    ============
      Place  Player  Points    OMW%     GW%    OGW%
          1  Ann          3   33.33  100.00   33.33
          1  Eve          3   33.33  100.00   33.33
          3  Bo           0  100.00   33.33  100.00
          3  Di           0  100.00   33.33  100.00
          3  Flo          0  100.00   33.33  100.00
          -  Cy           3   33.33  100.00   33.33  disqualified

    Prizes
    ======
    Prize list at line 7: 50.00, 25.01, 10.00

    As awarded at line 16 -> now:
      Place  Player  Points    OMW%     GW%    OGW%
          1  Ann          3   33.33  100.00   33.33
          1  Eve          3   33.33  100.00   33.33
          3  Bo           0  100.00   33.33  100.00
          3  Di           0  100.00   33.33  100.00
          3  Flo          0  100.00   33.33  100.00
          -  Cy           3   33.33  100.00   33.33

    Accounts:
      Place  Player  Awarded  Holds    Due
          1  Ann       37.50  37.50  37.50
          1  Eve       37.50  37.50  37.50
          3  Bo         3.33   3.33   3.33
          3  Di         3.33   3.33   3.33
          3  Flo        3.33   3.33   3.33
          -  Cy         0.00   5.00   0.00  owes 5.00

    Of 85.01 in prizes, 0.02 is left over.
    The shop owes 0.00, and is owed 5.00.

    """
}

test "a disqualified player can't enter again" {
  log = """
    enter Ann
    enter Bo
    enter Cy
    enter Di
    pair 1
    match Ann vs Bo
    match Cy vs Di
    disqualify Bo
    enter Bo
    """
  expect replay(log) fails BadLine { line: 9, .. }
}

test "a player can't be disqualified twice" {
  log = """
    enter Ann
    enter Bo
    enter Cy
    enter Di
    pair 1
    match Ann vs Bo
    match Cy vs Di
    disqualify Bo
    disqualify BO
    """
  expect replay(log) fails BadLine { line: 9, .. }
}

test "a table can't follow a disqualification" {
  log = """
    enter Ann
    enter Bo
    enter Cy
    enter Di
    pair 1
    match Ann vs Bo
    disqualify Di
    bye Cy
    """
  expect replay(log) fails BadLine { line: 8, .. }
}

test "a wrong score is blamed for a match that was played and then scrapped" {
  log = """
    enter Ann
    enter Bo
    enter Cy
    enter Di
    pair 1
    match Ann vs Bo
    match Cy vs Di
    result 1 Cy 2-1 Di
    result 1 Ann 2-0 Bo
    pair 2
    match Ann vs Cy
    match Bo vs Di
    result 2 Ann 2-0 Cy
    reverse 1 Ann vs Bo
    pair 2
    match Bo vs Cy
    match Ann vs Di
    result 2 Bo 2-1 Cy
    result 2 Ann 2-0 Di
    """
  expect report_on(log) == """
    Round 1
    =======
    Paired at line 5, with everyone on 0 points.

    Played:
      Ann 0-2 Bo  corrected at line 14
      Cy 2-1 Di

    Round 2
    =======
    Paired at line 10, on these standings:
      Place  Player  Points    OMW%     GW%    OGW%
          1  Ann          3   33.33  100.00   33.33
          2  Cy           3   33.33   66.67   33.33
          3  Bo           0  100.00   33.33  100.00
          4  Di           0  100.00   33.33   66.67

    Paired again at line 15, on these standings:
      Place  Player  Points    OMW%     GW%    OGW%
          1  Bo           3   33.33  100.00   33.33
          2  Cy           3   33.33   66.67   33.33
          3  Ann          0  100.00   33.33  100.00
          4  Di           0  100.00   33.33   66.67

    Played:
      Bo 2-1 Cy
      Ann 2-0 Di

    Scrapped:
      Ann 2-0 Cy  at line 15
      Bo vs Di    at line 15

    Corrected scores
    ================
    Round 1, Ann vs Bo:
      line 9   Ann 2-0 Bo  in force at 1 draw: line 10
      line 14  Ann 0-2 Bo
    It affected:
      Round 2  Ann vs Cy  Ann had 3 points too many  scrapped at line 15

    Wrong points groups
    ===================
    None.

    Changed places and tiebreaks
    ============================
    With each score as it was first entered -> as it was corrected:
       Place  Player  Points            OMW%              GW%            OGW%
      2 -> 1  Bo      3 -> 6  75.00 -> 50.00   40.00 -> 80.00  75.00 -> 50.00
      1 -> 2  Ann     6 -> 3  41.67 -> 66.67  100.00 -> 50.00  36.67 -> 56.67
      3 -> 2  Cy           3  41.67 -> 66.67            50.00  36.67 -> 56.67
           4  Di           0  75.00 -> 50.00            33.33  75.00 -> 50.00

    Final places
    ============
      Place  Player  Points   OMW%    GW%   OGW%
          1  Bo           6  50.00  80.00  50.00
          2  Ann          3  66.67  50.00  56.67
          2  Cy           3  66.67  50.00  56.67
          4  Di           0  50.00  33.33  50.00

    These scores don't count, because their matches were scrapped:
      Round 2  Ann 2-0 Cy  at line 15

    """
}

test "scrapped and surviving matches are blamed in the order that they were paired" {
  log = """
    enter Ann
    enter Bo
    enter Cy
    enter Di
    pair 1
    match Ann vs Bo
    match Cy vs Di
    result 1 Cy 2-1 Di
    result 1 Ann 2-0 Bo
    pair 2
    match Ann vs Cy
    match Bo vs Di
    result 2 Bo 2-1 Di
    result 2 Ann 2-0 Cy
    retract 2 Bo vs Di
    pair 2
    match Ann vs Di
    match Bo vs Cy
    result 2 Ann 2-1 Di
    result 2 Cy 2-0 Bo
    reverse 1 Ann vs Bo
    """
  expect report_on(log) == """
    Round 1
    =======
    Paired at line 5, with everyone on 0 points.

    Played:
      Ann 0-2 Bo  corrected at line 21
      Cy 2-1 Di

    Round 2
    =======
    Paired at line 10, on these standings:
      Place  Player  Points    OMW%     GW%    OGW%
          1  Ann          3   33.33  100.00   33.33
          2  Cy           3   33.33   66.67   33.33
          3  Bo           0  100.00   33.33  100.00
          4  Di           0  100.00   33.33   66.67

    Paired again at line 16, on these standings:
      Place  Player  Points    OMW%     GW%    OGW%
          1  Ann          3   33.33  100.00   33.33
          2  Cy           3   33.33   66.67   33.33
          3  Bo           0  100.00   33.33  100.00
          4  Di           0  100.00   33.33   66.67

    Played:
      Ann 2-1 Di  AFFECTED
      Bo 0-2 Cy   AFFECTED

    Scrapped:
      Ann 2-0 Cy  at line 16
      Bo vs Di    at line 16

    Corrected scores
    ================
    Round 1, Ann vs Bo:
      line 9   Ann 2-0 Bo  in force at 2 draws: line 10, line 16
      line 21  Ann 0-2 Bo
    It affected:
      Round 2  Ann vs Cy  Ann had 3 points too many  scrapped at line 16
      Round 2  Ann vs Di  Ann had 3 points too many
      Round 2  Bo vs Di   Bo had 3 points too few    scrapped at line 16
      Round 2  Bo vs Cy   Bo had 3 points too few

    Round 2, Bo vs Di, scrapped at line 16:
      line 13  Bo 2-1 Di
      line 15  retracted

    Wrong points groups
    ===================
      Round  Match      Paired on  Really on  Why
          2  Ann vs Di  3 vs 0     0 vs 0     Ann's round 1 score was wrong
          2  Bo vs Cy   0 vs 3     3 vs 3     Bo's round 1 score was wrong

    Changed places and tiebreaks
    ============================
    With each score as it was first entered -> as it was corrected:
       Place  Player  Points             OMW%             GW%            OGW%
           1  Cy           6   33.33 -> 41.67           80.00  33.33 -> 41.67
      3 -> 2  Bo      0 -> 3  100.00 -> 75.00  33.33 -> 50.00  80.00 -> 60.00
      1 -> 3  Ann     6 -> 3   33.33 -> 41.67  80.00 -> 40.00  33.33 -> 41.67
      3 -> 4  Di           0  100.00 -> 75.00           33.33  80.00 -> 60.00

    Final places
    ============
      Place  Player  Points   OMW%    GW%   OGW%
          1  Cy           6  41.67  80.00  41.67
          2  Bo           3  75.00  50.00  60.00
          3  Ann          3  41.67  40.00  41.67
          4  Di           0  75.00  33.33  60.00

    These scores don't count, because their matches were scrapped:
      Round 2  Ann 2-0 Cy  at line 16

    """
}

test "a replayed match keeps its first score on show" {
  log = """
    enter Ann
    enter Bo
    enter Cy
    enter Di
    pair 1
    match Ann vs Bo
    match Cy vs Di
    result 1 Cy 2-1 Di
    result 1 Ann 2-0 Bo
    retract 1 Ann vs Bo
    amend 1
    match Ann vs Bo
    result 1 Bo 2-0 Ann
    """
  expect report_on(log) == """
    Round 1
    =======
    Paired at line 5, with everyone on 0 points.

    Amended at line 11, with everyone on 0 points.

    Played:
      Cy 2-1 Di
      Ann 0-2 Bo  paired at line 11

    Scrapped:
      Ann vs Bo  at line 11

    Corrected scores
    ================
    Round 1, Ann vs Bo, scrapped at line 11:
      line 9   Ann 2-0 Bo
      line 10  retracted

    Wrong points groups
    ===================
    None.

    Changed places and tiebreaks
    ============================
    None.

    Final places
    ============
      Place  Player  Points    OMW%     GW%    OGW%
          1  Bo           3   33.33  100.00   33.33
          2  Cy           3   33.33   66.67   33.33
          3  Ann          0  100.00   33.33  100.00
          4  Di           0  100.00   33.33   66.67

    """
}

test "a scrapped match's history says nothing of draws or of what it affected" {
  log = """
    enter Ann
    enter Bo
    enter Cy
    enter Di
    pair 1
    match Ann vs Bo
    match Cy vs Di
    result 1 Cy 2-1 Di
    result 1 Ann 2-0 Bo
    pair 1
    match Ann vs Cy
    match Bo vs Di
    result 1 Ann 2-0 Cy
    result 1 Bo 2-1 Di
    pair 2
    match Ann vs Bo
    match Cy vs Di
    result 2 Ann 2-1 Bo
    result 2 Cy 2-0 Di
    reverse 1 Ann vs Bo
    correct 1 Ann 2-1 Cy
    """
  expect report_on(log) == """
    Round 1
    =======
    Paired at line 5, with everyone on 0 points.

    Paired again at line 10, with everyone on 0 points.

    Played:
      Ann 2-1 Cy  corrected at line 21
      Bo 2-1 Di

    Scrapped:
      Ann 0-2 Bo  at line 10
      Cy 2-1 Di   at line 10

    Round 2
    =======
    Paired at line 15, on these standings:
      Place  Player  Points    OMW%     GW%    OGW%
          1  Ann          3   33.33  100.00   33.33
          2  Bo           3   33.33   66.67   33.33
          3  Cy           0  100.00   33.33  100.00
          4  Di           0  100.00   33.33   66.67

    Played:
      Ann 2-1 Bo
      Cy 2-0 Di

    Corrected scores
    ================
    Round 1, Ann vs Bo, scrapped at line 10:
      line 9   Ann 2-0 Bo
      line 20  Ann 0-2 Bo

    Round 1, Ann vs Cy:
      line 13  Ann 2-0 Cy  in force at 1 draw: line 15
      line 21  Ann 2-1 Cy
    It affected no match.

    Wrong points groups
    ===================
    None.

    Changed places and tiebreaks
    ============================
    With each score as it was first entered -> as it was corrected:
       Place  Player  Points   OMW%             GW%            OGW%
           1  Ann          6  50.00  80.00 -> 66.67  50.00 -> 55.00
           2  Cy           3  66.67  50.00 -> 60.00  56.67 -> 50.00
      2 -> 3  Bo           3  66.67           50.00  56.67 -> 50.00
           4  Di           0  50.00           33.33  50.00 -> 55.00

    Final places
    ============
      Place  Player  Points   OMW%    GW%   OGW%
          1  Ann          6  50.00  66.67  55.00
          2  Cy           3  66.67  60.00  50.00
          3  Bo           3  66.67  50.00  50.00
          4  Di           0  50.00  33.33  55.00

    These scores don't count, because their matches were scrapped:
      Round 1  Ann 0-2 Bo  at line 10
      Round 1  Cy 2-1 Di   at line 10

    """
}

test "an award before any prize list says that it handed out nothing" {
  log = """
    enter Ann
    enter Bo
    enter Cy
    enter Di
    pair 1
    match Ann vs Bo
    match Cy vs Di
    result 1 Cy 2-1 Di
    result 1 Ann 2-0 Bo
    award
    prizes 60 30
    """
  expect report_on(log) == """
    Round 1
    =======
    Paired at line 5, with everyone on 0 points.

    Played:
      Ann 2-0 Bo
      Cy 2-1 Di

    Corrected scores
    ================
    None.

    Wrong points groups
    ===================
    None.

    Changed places and tiebreaks
    ============================
    None.

    Final places
    ============
      Place  Player  Points    OMW%     GW%    OGW%
          1  Ann          3   33.33  100.00   33.33
          2  Cy           3   33.33   66.67   33.33
          3  Bo           0  100.00   33.33  100.00
          4  Di           0  100.00   33.33   66.67

    Prizes
    ======
    The award at line 10 came before any prize list, so it handed out nothing.
    Prize list at line 11: 60.00, 30.00

    As awarded at line 10 -> now:
      Place  Player  Points    OMW%     GW%    OGW%
          1  Ann          3   33.33  100.00   33.33
          2  Cy           3   33.33   66.67   33.33
          3  Bo           0  100.00   33.33  100.00
          4  Di           0  100.00   33.33   66.67

    Accounts:
      Place  Player  Awarded  Holds    Due
          1  Ann        0.00   0.00  60.00  is owed 60.00
          2  Cy         0.00   0.00  30.00  is owed 30.00

    Of 90.00 in prizes, 0.00 is left over.
    The shop owes 90.00, and is owed 0.00.

    """
}

test "each prize list is shown as it was read, with the line that replaced it" {
  log = """
    enter Ann
    enter Bo
    enter Cy
    enter Di
    pair 1
    match Ann vs Bo
    match Cy vs Di
    result 1 Cy 2-1 Di
    result 1 Ann 2-0 Bo
    prizes 60
    prizes 30
    prizes 1 000 500
    """
  expect report_on(log) == """
    Round 1
    =======
    Paired at line 5, with everyone on 0 points.

    Played:
      Ann 2-0 Bo
      Cy 2-1 Di

    Corrected scores
    ================
    None.

    Wrong points groups
    ===================
    None.

    Changed places and tiebreaks
    ============================
    None.

    Final places
    ============
      Place  Player  Points    OMW%     GW%    OGW%
          1  Ann          3   33.33  100.00   33.33
          2  Cy           3   33.33   66.67   33.33
          3  Bo           0  100.00   33.33  100.00
          4  Di           0  100.00   33.33   66.67

    Prizes
    ======
    Prize list at line 10, replaced at line 11: 60.00
    Prize list at line 11, replaced at line 12: 30.00
    Prize list at line 12: 1.00, 0.00, 500.00

    Accounts:
      Place  Player  Awarded  Holds     Due
          1  Ann        0.00   0.00    1.00  is owed 1.00
          3  Bo         0.00   0.00  500.00  is owed 500.00

    Of 501.00 in prizes, 0.00 is left over.
    The shop owes 501.00, and is owed 0.00.

    """
}

test "players who were left out are listed under the final places" {
  log = """
    enter Ann
    enter Bo
    enter Cy
    pair 1
    match Ann vs Bo
    bye Cy
    result 1 Ann 2-0 Bo
    pair 1
    match Ann vs Bo
    pair 2
    match Ann vs Cy
    result 2 Ann 2-1 Cy
    pair 2
    match Cy vs Bo
    """
  expect report_on(log) == """
    Round 1
    =======
    Paired at line 4, with everyone on 0 points.

    Paired again at line 8, with everyone on 0 points.

    Played:
      Ann 2-0 Bo  paired at line 4

    Scrapped:
      Cy (bye)  at line 8

    Left without a match or a bye:
      Cy

    Round 2
    =======
    Paired at line 10, on these standings:
      Place  Player  Points    OMW%     GW%    OGW%
          1  Ann          3   33.33  100.00   33.33
          2  Bo           0  100.00   33.33  100.00
          3  Cy           0       -       -       -

    Paired again at line 13, on these standings:
      Place  Player  Points    OMW%     GW%    OGW%
          1  Ann          3   33.33  100.00   33.33
          2  Bo           0  100.00   33.33  100.00
          3  Cy           0       -       -       -

    Played:
      Cy vs Bo  no result

    Scrapped:
      Ann 2-1 Cy  at line 13

    Left without a match or a bye:
      Ann

    Corrected scores
    ================
    None.

    Wrong points groups
    ===================
    None.

    Changed places and tiebreaks
    ============================
    None.

    Final places
    ============
      Place  Player  Points    OMW%     GW%    OGW%
          1  Ann          3   33.33  100.00   33.33
          2  Bo           0  100.00   33.33  100.00
          3  Cy           0       -       -       -

    These are provisional: there's no result for 1 match.

    These scores don't count, because their matches were scrapped:
      Round 2  Ann 2-1 Cy  at line 13

    These players were left without a match or a bye:
      Round 1  Cy
      Round 2  Ann

    """
}

test "names that were pasted with direction marks are read without them" {
  log = """
    enter Ann\u{200e}
    enter \u{202a}Bo Lee\u{202c}
    pair 1
    match \u{2068}Ann\u{2069} vs Bo \u{200f} Lee
    result 1 Ann 2-0 Bo Lee\u{200f}
    withdraw Bo Lee
    """
  expect report_on(log) == """
    Round 1
    =======
    Paired at line 3, with everyone on 0 points.

    Played:
      Ann 2-0 Bo Lee

    Corrected scores
    ================
    None.

    Wrong points groups
    ===================
    None.

    Changed places and tiebreaks
    ============================
    None.

    Final places
    ============
      Place  Player  Points    OMW%     GW%    OGW%
          1  Ann          3   33.33  100.00   33.33
          2  Bo Lee       0  100.00   33.33  100.00  withdrawn

    """
}

test "a log from Windows, with a late slip and a withdrawn player who is paired" {
  log = """
    \u{feff}# Saved on Windows\r
    ENTER Ann\r
    enter Bo\r
    enter Cy\r
    enter Di\r
    Pair 1\r
    match Ann VS Bo\r
    match Cy vs Di\r
    result 1 Cy 2-0 Di\r
    withdraw Di\r
    pair 2  # one slip is missing\r
    match Ann vs Di\r
    match Bo vs Cy\r
    result 1 bo 1-2 ann\r
    result 2 Ann 2-0 Di\r
    result 2 Cy 2-1 Bo\r

    """
  expect report_on(log) == """
    Round 1
    =======
    Paired at line 6, with everyone on 0 points.

    Played:
      Ann 2-1 Bo  entered late at line 14
      Cy 2-0 Di

    Round 2
    =======
    Paired at line 11, on these standings:
      Place  Player  Points    OMW%     GW%    OGW%
          1  Cy           3   33.33  100.00   33.33
          2  Di           0  100.00   33.33  100.00  withdrawn
          3  Ann          0       -       -       -
          3  Bo           0       -       -       -

    Played:
      Ann 2-0 Di  Di had withdrawn
      Bo 1-2 Cy

    Corrected scores
    ================
    None.

    Wrong points groups
    ===================
      Round  Match      Paired on  Really on  Why
          2  Ann vs Di  0 vs 0     3 vs 0     Ann's round 1 result was late

    Changed places and tiebreaks
    ============================
    None.

    Final places
    ============
      Place  Player  Points    OMW%    GW%   OGW%
          1  Ann          6   33.33  80.00  33.33
          1  Cy           6   33.33  80.00  33.33
          3  Bo           0  100.00  33.33  80.00
          3  Di           0  100.00  33.33  80.00  withdrawn

    """
}

test "a score that was retracted at the draw puts players in the wrong group, but affects nothing" {
  log = """
    enter Ann
    enter Bo
    enter Cy
    pair 1
    match Ann vs Bo
    bye Cy
    result 1 Ann 2-0 Bo
    retract 1 Ann vs Bo
    pair 2
    match Ann vs Cy
    bye Bo
    result 1 Ann 1-1-1 Bo
    result 2 Cy 2-0 Ann
    """
  expect report_on(log) == """
    Round 1
    =======
    Paired at line 4, with everyone on 0 points.

    Played:
      Ann 1-1-1 Bo  corrected at line 12
      Cy (bye)

    Round 2
    =======
    Paired at line 9, on these standings:
      Place  Player  Points  OMW%     GW%  OGW%
          1  Cy           3     -  100.00     -
          2  Ann          0     -       -     -
          2  Bo           0     -       -     -

    Played:
      Ann 0-2 Cy
      Bo (bye)

    Corrected scores
    ================
    Round 1, Ann vs Bo:
      line 7   Ann 2-0 Bo
      line 8   retracted
      line 12  Ann 1-1-1 Bo
    It affected no match.

    Wrong points groups
    ===================
      Round  Match      Paired on  Really on  Why
          2  Ann vs Cy  0 vs 3     1 vs 3     Ann's round 1 score was retracted
          2  Bo (bye)   0          1          Bo's round 1 score was retracted

    Changed places and tiebreaks
    ============================
    With each score as it was first entered -> as it was corrected:
       Place  Player  Points            OMW%             GW%            OGW%
           1  Cy           6  50.00 -> 33.33          100.00  50.00 -> 33.33
      3 -> 2  Bo      3 -> 4  50.00 -> 33.33  50.00 -> 66.67  50.00 -> 33.33
      2 -> 3  Ann     3 -> 1  75.00 -> 83.33  50.00 -> 33.33  75.00 -> 83.33

    Final places
    ============
      Place  Player  Points   OMW%     GW%   OGW%
          1  Cy           6  33.33  100.00  33.33
          2  Bo           4  33.33   66.67  33.33
          3  Ann          1  83.33   33.33  83.33

    """
}

test "two reversed scores each list the matches that they affected" {
  log = """
    enter Ann
    enter Bo
    enter Cy
    pair 1
    match Ann vs Bo
    bye Cy
    result 1 Ann 2-0 Bo
    pair 2
    match Ann vs Cy
    bye Bo
    result 2 Cy 2-0 Ann
    pair 3
    match Bo vs Cy
    bye Ann
    result 3 Bo 2-1 Cy
    reverse 1 Ann vs Bo
    reverse 2 Ann vs Cy
    """
  expect report_on(log) == """
    Round 1
    =======
    Paired at line 4, with everyone on 0 points.

    Played:
      Ann 0-2 Bo  corrected at line 16
      Cy (bye)

    Round 2
    =======
    Paired at line 8, on these standings:
      Place  Player  Points    OMW%     GW%    OGW%
          1  Ann          3   33.33  100.00   33.33
          2  Cy           3       -  100.00       -
          3  Bo           0  100.00   33.33  100.00

    Played:
      Ann 2-0 Cy  AFFECTED; corrected at line 17
      Bo (bye)    AFFECTED

    Round 3
    =======
    Paired at line 12, on these standings:
      Place  Player  Points   OMW%     GW%   OGW%
          1  Cy           6  50.00  100.00  50.00
          2  Ann          3  75.00   50.00  75.00
          3  Bo           3  50.00   50.00  50.00

    Played:
      Bo 2-1 Cy  AFFECTED
      Ann (bye)

    Corrected scores
    ================
    Round 1, Ann vs Bo:
      line 7   Ann 2-0 Bo  in force at 2 draws: line 8, line 12
      line 16  Ann 0-2 Bo
    It affected:
      Round 2  Ann vs Cy  Ann had 3 points too many
      Round 2  Bo (bye)   Bo had 3 points too few
      Round 3  Bo vs Cy   Bo had 3 points too few

    Round 2, Ann vs Cy:
      line 11  Ann 0-2 Cy  in force at 1 draw: line 12
      line 17  Ann 2-0 Cy
    It affected:
      Round 3  Bo vs Cy  Cy had 3 points too many

    Wrong points groups
    ===================
      Round  Match      Paired on  Really on  Why
          2  Ann vs Cy  3 vs 3     0 vs 3     Ann's round 1 score was wrong
          2  Bo (bye)   0          3          Bo's round 1 score was wrong
          3  Bo vs Cy   3 vs 6     6 vs 3     Bo's round 1 score was wrong; Cy's round 2 score was wrong

    Changed places and tiebreaks
    ============================
    With each score as it was first entered -> as it was corrected:
       Place  Player  Points            OMW%             GW%            OGW%
      3 -> 1  Bo      6 -> 9  66.67 -> 50.00  57.14 -> 85.71  69.05 -> 54.76
      1 -> 3  Cy      6 -> 3  66.67 -> 83.33  71.43 -> 42.86  61.90 -> 76.19

    Final places
    ============
      Place  Player  Points   OMW%    GW%   OGW%
          1  Bo           9  50.00  85.71  54.76
          2  Ann          6  66.67  66.67  64.29
          3  Cy           3  83.33  42.86  76.19

    """
}

test "pasted names are read in a disqualification, a reclaim and a payment" {
  log = """
    enter Ann
    enter Bo
    enter Cy
    prizes 40 10
    pair 1
    match Ann vs Bo
    bye Cy
    result 1 Ann 2-0 Bo
    pair 2
    match Ann vs Cy
    bye Bo
    result 2 Ann 2-1 Cy
    award
    disqualify \u{200e}Ann\u{200e}
    reclaim 15 \u{200e} Ann
    pay 5 Cy \u{200e}
    """
  expect report_on(log) == """
    Round 1
    =======
    Paired at line 5, with everyone on 0 points.

    Played:
      Ann 2-0 Bo
      Cy (bye)

    Round 2
    =======
    Paired at line 9, on these standings:
      Place  Player  Points    OMW%     GW%    OGW%
          1  Ann          3   33.33  100.00   33.33
          2  Cy           3       -  100.00       -
          3  Bo           0  100.00   33.33  100.00

    Played:
      Ann 2-1 Cy
      Bo (bye)

    Corrected scores
    ================
    None.

    Wrong points groups
    ===================
    None.

    Changed places and tiebreaks
    ============================
    None.

    Final places
    ============
      Place  Player  Points    OMW%    GW%   OGW%
          1  Cy           3  100.00  60.00  80.00
          2  Bo           3  100.00  50.00  80.00
          -  Ann          6   50.00  80.00  55.00  disqualified

    Prizes
    ======
    Prize list at line 4: 40.00, 10.00

    As awarded at line 13 -> now:
       Place  Player  Points    OMW%    GW%   OGW%
      2 -> 1  Cy           3  100.00  60.00  80.00
      3 -> 2  Bo           3  100.00  50.00  80.00
      1 -> -  Ann          6   50.00  80.00  55.00

    Accounts:
      Place  Player  Awarded  Holds    Due
          1  Cy        10.00  15.00  40.00  is owed 25.00
          2  Bo         0.00   0.00  10.00  is owed 10.00
          -  Ann       40.00  25.00   0.00  owes 25.00

    Of 50.00 in prizes, 0.00 is left over.
    The shop owes 35.00, and is owed 25.00.

    """
}

test "a log with only a comment has no places" {
  log = """
    # Nobody came.
    """
  expect report_on(log) == """
    Corrected scores
    ================
    None.

    Wrong points groups
    ===================
    None.

    Changed places and tiebreaks
    ============================
    None.

    Final places
    ============
    Nobody entered.

    """
}

test "a direction mark on the vs is refused" {
  log = """
    enter Ann
    enter Bo
    pair 1
    match Ann \u{200e}vs Bo
    """
  expect report_on(log) fails BadLine { line: 4, message: "the line has a control character" }
}

test "a match with no vs is refused for that, and not for the mark in its name" {
  log = """
    enter Ann
    enter Bo
    pair 1
    match Ann\u{200e} Bo
    """
  expect report_on(log) fails BadLine { line: 4, message: "expected two players, as in: Ann vs Bo" }
}
