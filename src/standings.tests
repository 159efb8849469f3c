import ./layout { place_text }
import ./scorecard { scorecards }
import ./tournament { replay }

// Returns each player's place, name, points and tiebreaks.
fn final_places(rounds: Str) -> List<Text> {
  tournament = replay("enter A\nenter B\nenter C\nenter D\n{rounds}")
  rank(tournament.players, scorecards(tournament), :final).map(standing => {
    tiebreaks = Tiebreak.all.map(each => standing.tiebreak(each)?.percent() else "-").join(" ")
    "{place_text(standing.place)} {tournament.players[standing.player].name} {standing.points} {tiebreaks}"
  })
}

const first_draw = "pair 1\nmatch A vs B\nmatch C vs D"

test "players who are level on everything share a place" {
  expect final_places("{first_draw}\nresult 1 B 2-0 A\nresult 1 C 2-0 D") == [
    "1 B 3 33.33 100.00 33.33",
    "1 C 3 33.33 100.00 33.33",
    "3 A 0 100.00 33.33 100.00",
    "3 D 0 100.00 33.33 100.00",
  ]
}

test "games break a tie, and then the opponents' games do" {
  expect final_places("{first_draw}\nresult 1 A 2-1 B\nresult 1 C 2-0 D") == [
    "1 C 3 33.33 100.00 33.33",
    "2 A 3 33.33 66.67 33.33",
    "3 D 0 100.00 33.33 100.00",
    "4 B 0 100.00 33.33 66.67",
  ]
}

test "stronger opponents count for more than games won" {
  rounds = """
    {first_draw}
    result 1 A 2-1 B
    result 1 C 2-0-1 D
    pair 2
    bye B
    """
  expect final_places(rounds) == [
    "1 B 3 100.00 60.00 66.67",
    "2 A 3 50.00 66.67 60.00",
    "3 C 3 33.33 77.78 33.33",
    "4 D 0 100.00 33.33 77.78",
  ]
}

test "a scrapped match and one that has no score count for nothing" {
  expect final_places("{first_draw}\nresult 1 A 2-0 B\npair 1\npair 1\nmatch A vs B\nbye D")
    == ["1 D 3 - 100.00 -", "2 A 0 - - -", "2 B 0 - - -", "2 C 0 - - -"]
}

test "a match can be tied without a game being played" {
  expect final_places("{first_draw}\nresult 1 C 0-0 D")
    == ["1 C 1 33.33 - -", "1 D 1 33.33 - -", "3 A 0 - - -", "3 B 0 - - -"]
}

test "the disqualified come last in the order that they entered, and the others close up" {
  scores = "{first_draw}\nresult 1 B 2-0 A\nresult 1 C 2-0 D"
  expect final_places("{scores}\ndisqualify B\ndisqualify A") == [
    "1 C 3 33.33 100.00 33.33",
    "2 D 0 100.00 33.33 100.00",
    "- A 0 100.00 33.33 100.00",
    "- B 3 33.33 100.00 33.33",
  ]
}

test "nobody has a place if everyone is disqualified" {
  expect final_places("disqualify D\ndisqualify B\ndisqualify A\ndisqualify C")
    == ["- A 0 - - -", "- B 0 - - -", "- C 0 - - -", "- D 0 - - -"]
}
