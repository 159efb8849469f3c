// The handing out of the prizes, with a copy of all that it went by.
import ./money { Money }
import ./pairing { Pairing, PlayerId }
import ./round { Round }
import ./score { Score }
import ./scorecard { scorecards }
import ./sharing { share_out }
import ./standings { Standing, final_standings }
import ./tournament { Tournament }

pub type Award {
  pub readonly line: Int,
  pub readonly standings: List<Standing>,
  rounds: List<Round>,
  amounts: Map<PlayerId, Money>,
}

// Goes by the final places that the log would give if it ended here.
pub fn Award.new(tournament: Tournament, line: Int) -> Award {
  standings = final_standings(tournament, scorecards(tournament))
  shares = share_out(tournament.prizes, standings.map(standing => standing.place))
  var amounts = Map<PlayerId, Money>()
  for at, standing in standings { amounts[standing.player] = shares.amounts[at] }
  Award { line, standings, rounds: tournament.rounds, amounts }
}

// A player who entered afterward was given nothing.
pub fn Award.given_to(self, player: PlayerId) -> Money { @amounts.get(player) else 0 }

// A match or a bye, with the score that it counted for at the award, and the one it counts for now.
pub data Recount { round: Int, pairing: Pairing, then: Score?, now: Score? }

// Returns the tables that count differently in these rounds, in the order that they were drawn. A
// table never moves within its round, so its position says which one it was.
pub fn Award.recounts(self, rounds: [Round]) -> List<Recount> {
  var recounts = List<Recount>()
  for at, round in rounds {
    for position, pairing in round.pairings {
      then = @rounds.get(at)?.pairings.get(position)?.counted_score()
      now = pairing.counted_score()
      if then != now { recounts.push(Recount { round: at + 1, pairing, then, now }) }
    }
  }

  recounts
}
