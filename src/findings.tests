import ./helpers { after_draw_of_three }
import ./scorecard { scorecards }

test "a clean log has nothing to report" {
  tournament = after_draw_of_three("result 1 Ann 2-0 Bo\npair 2\nmatch Ann vs Cy\nbye Bo")
  cards = scorecards(tournament)
  expect corrected_scores(tournament, cards).ends_with("=\nNone.\n")
  expect wrong_groups(tournament, cards).ends_with("=\nNone.\n")
  expect changed_standings(tournament, cards).ends_with("=\nNone.\n")
}

test "a score's history says which draws each wrong entry reached" {
  tournament = after_draw_of_three("""
    result 1 Ann 1-1 Bo
    amend 1
    pair 2
    match Ann vs Cy
    bye Bo
    retract 1 Ann vs Bo
    pair 3
    result 1 Bo 0-2 Ann
    """)
  expect corrected_scores(tournament, scorecards(tournament)).ends_with("""
    Round 1, Ann vs Bo:
      line 7   Ann 1-1 Bo  in force at 1 draw: line 9
      line 12  retracted
      line 14  Ann 2-0 Bo
    It affected:
      Round 2  Ann vs Cy  Ann had 2 points too few
      Round 2  Bo (bye)   Bo had 1 point too many

    """)
}

test "a correction changes the tiebreaks of a player who wasn't in the match" {
  tournament = after_draw_of_three("""
    result 1 Ann 2-0 Bo
    pair 2
    match Ann vs Cy
    result 2 Cy 2-0 Ann
    reverse 1 Ann vs Bo
    enter Di
    """)
  expect changed_standings(tournament, scorecards(tournament)).lines()[3..] == [
    "   Place  Player  Points             OMW%              GW%             OGW%",
    "       1  Cy           6   50.00 -> 33.33           100.00   50.00 -> 33.33",
    "  3 -> 2  Bo      0 -> 3   50.00 -> 33.33  33.33 -> 100.00   50.00 -> 33.33",
    "  2 -> 3  Ann     3 -> 0  66.67 -> 100.00   50.00 -> 33.33  66.67 -> 100.00",
  ]
}

test "a score that turned out to be right isn't listed as in force" {
  tournament = after_draw_of_three("""
    result 1 Ann 2-0 Bo
    pair 2
    reverse 1 Ann vs Bo
    pair 3
    reverse 1 Ann vs Bo
    """)
  expect corrected_scores(tournament, scorecards(tournament)).lines()[3..] == [
    "  line 7   Ann 2-0 Bo",
    "  line 9   Ann 0-2 Bo  in force at 1 draw: line 10",
    "  line 11  Ann 2-0 Bo",
    "It affected no match.",
  ]
}

test "rounding doesn't hide a changed tiebreak" {
  tournament = after_draw_of_three("result 1 Ann 2-1 Bo\ncorrect 1 Ann 200001-100000 Bo")
  expect changed_standings(tournament, scorecards(tournament)).contains("66.67 -> 66.67")
}

test "a result that came in on time and was retracted isn't called late" {
  tournament = after_draw_of_three("""
    result 1 Ann 2-0 Bo
    retract 1 Ann vs Bo
    pair 2
    match Ann vs Cy
    result 1 Ann 2-0 Bo
    """)
  expect wrong_groups(tournament, scorecards(tournament)).lines()[3..]
    == ["      2  Ann vs Cy  0 vs 3     3 vs 3     Ann's round 1 score was retracted"]
}

test "a disqualification changes no place there, and hides a place that a score would have moved" {
  tournament = after_draw_of_three("result 1 Ann 2-0 Bo\ndisqualify Ann")
  expect changed_standings(tournament, scorecards(tournament)).ends_with("=\nNone.\n")

  // Cy would have gone from 2nd to 1st, with the same points and tiebreaks.
  tied = after_draw_of_three("result 1 Ann 2-0 Bo\ncorrect 1 Ann 1-1 Bo\ndisqualify Cy")
  expect not changed_standings(tied, scorecards(tied)).contains("Cy")
}
