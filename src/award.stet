// The handing out of the prizes, with a copy of all that it went by.
import ./money { Money }
import ./pairing { PlayerId }
import ./scorecard { scorecards }
import ./sharing { share_out }
import ./standings { Standing, final_standings }
import ./tournament { Tournament }

pub type Award {
  pub readonly line: Int,
  pub readonly standings: List<Standing>,
  amounts: Map<PlayerId, Money>,
}

// Goes by the final places that the log would give if it ended here.
pub fn Award.new(tournament: Tournament, line: Int) -> Award {
  standings = final_standings(tournament, scorecards(tournament))
  shares = share_out(tournament.prizes, standings.map(standing => standing.place))
  var amounts = Map<PlayerId, Money>()
  for at, standing in standings { amounts[standing.player] = shares.amounts[at] }
  Award { line, standings, amounts }
}

// A player who entered afterward was given nothing.
pub fn Award.given_to(self, player: PlayerId) -> Money { @amounts.get(player) else 0 }
