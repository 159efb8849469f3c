// The score of a match, and what it's worth.

pub const points_for_win = 3
pub const points_for_tie = 1

pub type Points = Int where 0 <= it <= points_for_win

// The games of a match, from one player's side.
pub data Score { won: u32, lost: u32, tied: u32 = 0 }

pub const bye_score = Score { won: 2, lost: 0 }

// Reads a score such as 2-1, or 1-1-1 if a game was tied.
pub fn Score.parse(word: Str) -> Score? {
  match word.split('-').map(parse_games) {
    [some(won), some(lost)] => Score { won, lost }
    [some(won), some(lost), some(tied)] => Score { won, lost, tied }
    else => none
  }
}

fn parse_games(digits: Str) -> u32? { u32.of(try digits.parse_digits(10)) }

pub Score is Shown {
  fn text(self) -> Text {
    if @tied == 0 { "{@won}-{@lost}" } else { "{@won}-{@lost}-{@tied}" }
  }
}

// The same games from the other player's side.
pub fn Score.flipped(self) -> Score { Score { won: @lost, lost: @won, tied: @tied } }

pub fn Score.points(self) -> Points {
  if @won > @lost { points_for_win } else if @won == @lost { points_for_tie } else { 0 }
}

// A match gives 3 points to whoever won more games and none to the other player, or else 1 to each.
claim every score: Score {
  (score.points(), score.flipped().points())
    == if score.won > score.lost {
      (3, 0)
    } else if score.won < score.lost {
      (0, 3)
    } else {
      (1, 1)
    }
}

test "a score reads back as it's printed" (score: Score) { expect Score.parse("{score}") == score }

test "a score is two or three counts of games" {
  expect Score.parse(each("", "2", "2-", "-1-2", "+2-1", "2-1-0-0", "a-b", "4294967296-0")) is none
}
