const win = Score { won: 2, lost: 0 }
const loss = Score { won: 0, lost: 2 }

// A match between players 0 and 1. Each score comes with the first draw after it was entered.
fn with_scores(scores: [(DrawId, Score?)]) -> Pairing {
  entries = scores.map(((next_draw, score)) => Entry { line: 0, next_draw, score })
  Pairing { draw: 0, player: 0, opponent: 1, entries }
}

test "a draw sees the last entry that was made before it" {
  pairing = with_scores([(2, loss), (2, win), (4, none), (5, loss)])
  expect [1, 2, 3, 4, 5].map(draw => pairing.score_at(draw)) == [none, win, win, none, loss]
  expect pairing.final_score() == loss
}

test "a bye has a score from the start, and a match doesn't" {
  bye = Pairing { draw: 0, player: 0, opponent: none }
  expect bye.score_at(1) == win and bye.final_score() == win
  expect with_scores([]).final_score() is none
}

test "a retracted score still counts as a result, and as a correction" {
  histories = [with_scores([]), with_scores([(1, win)]), with_scores([(1, win), (1, none)])]
  expect histories.map(pairing => pairing.had_result()) == [false, true, true]
  expect histories.map(pairing => pairing.was_corrected()) == [false, false, true]
}
