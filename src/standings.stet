// Ranks players by points, and then by tiebreaks.
import ./fraction { Fraction, mean }
import ./pairing { DrawId, Outcome, PlayerId, View }
import ./score { Score, points_for_tie, points_for_win }
import ./scorecard { Scorecard }
import ./tournament { Tournament }

// These are in the order in which they apply.
pub table Tiebreak     | heading: Str {
  opponents_match_wins | "OMW%"
  game_wins            | "GW%"
  opponents_game_wins  | "OGW%"
}

// A rate is none if there's no score to base it on.
data WinRates { matches: Fraction?, games: Fraction? }

pub type Standing {
  pub readonly player: PlayerId,
  pub readonly place: Int = 1,
  pub readonly points: Int,
  own: WinRates,
  opponents: WinRates,
}

pub fn Standing.tiebreak(self, tiebreak: Tiebreak) -> Fraction? {
  match tiebreak {
    :opponents_match_wins => @opponents.matches
    :game_wins => @own.games
    :opponents_game_wins => @opponents.games
  }
}

// Ranks the players who had entered by a draw, on the earlier rounds' scores as they stood then.
pub fn rank_at_draw(tournament: Tournament, cards: [Scorecard], id: DrawId) -> List<Standing> {
  draw = tournament.draws[id]
  rank(cards[..draw.roster.size].map(card => card.before_round(draw.round)), :at_draw(id))
}

// Takes cards in the order of their ids, and returns the best player first. Players who are level
// on everything share a place, and stay in the order in which they entered.
pub fn rank(cards: [Scorecard], view: View) -> List<Standing> {
  rank_outcomes(cards.map(card => card.outcomes(view)))
}

// This sees no history, so a score that isn't in the view can't reach a place or a tiebreak.
fn rank_outcomes(outcomes: [List<Outcome>]) -> List<Standing> {
  rates = outcomes.map(each => win_rates(each))
  var standings = List.filled_by(outcomes.size, player => Standing {
    player,
    points: total_points(outcomes[player]),
    own: rates[player],
    opponents: opponents_win_rates(outcomes[player], rates),
  })

  standings.sort_with(is_ahead)
  for at in 1..standings.size {
    is_level = not is_ahead(standings[at - 1], standings[at])
    standings[at].place = if is_level { standings[at - 1].place } else { at + 1 }
  }

  standings
}

fn is_ahead(a: Standing, b: Standing) -> Bool {
  if a.points != b.points { return a.points > b.points }
  for tiebreak in Tiebreak.all {
    match (a.tiebreak(tiebreak), b.tiebreak(tiebreak)) {
      (some(ours), some(theirs)) if ours != theirs => return ours.compare(theirs) > 0
      (some(_), none) => return true
      (none, some(_)) => return false
      else => {}
    }
  }

  false
}

fn total_points(outcomes: [Outcome]) -> Int { outcomes.sum(outcome => Int(outcome.score.points())) }

fn win_rates(outcomes: [Outcome]) -> WinRates {
  scores = outcomes.map(outcome => outcome.score)
  game_points =
    scores.sum(score => Int(score.won) * points_for_win + Int(score.tied) * points_for_tie)
  games = scores.sum(score => Int(score.won) + score.lost + score.tied)
  WinRates {
    matches: win_rate(total_points(outcomes), scores.size),
    games: win_rate(game_points, games),
  }
}

// By the usual tournament rule, no rate counts for less than a third, which limits the harm of
// meeting a player who lost everything.
fn win_rate(points: Int, played: Int) -> Fraction? {
  if played == 0 { return none }
  possible = played * points_for_win
  if points * 3 < possible { Fraction(1, 3) } else { Fraction(points, possible) }
}

fn opponents_win_rates(outcomes: [Outcome], rates: [WinRates]) -> WinRates {
  opponents = outcomes.filter_map(outcome => outcome.opponent)
  WinRates {
    matches: mean(opponents.filter_map(opponent => rates[opponent].matches)),
    games: mean(opponents.filter_map(opponent => rates[opponent].games)),
  }
}
