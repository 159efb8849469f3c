// The handing out of the prizes, with a copy of all that it went by.
import ./money { Amount, Money }
import ./pairing { Pairing, PlayerId }
import ./round { Round }
import ./score { Score }
import ./scorecard { scorecards }
import ./sharing { share_for, share_out }
import ./standings { Standing, final_standings }
import ./tournament { Tournament }

pub type Award {
  pub readonly line: Int,
  pub readonly standings: List<Standing>,
  rounds: List<Round>,
  amounts: Map<PlayerId, Money>,
}
  claim every _, amount in @amounts { amount >= 0 }

// The award copied these rounds, and gave each player in its standings their share of these prizes.
pub spec fn Award.goes_by(self, rounds: [Round], prizes: [Amount]) -> Bool {
  places = @standings.map(standing => standing.place)
  @rounds == rounds
    and (every standing in @standings {
      @given_to(standing.player).units == share_for(prizes, places, standing.place)
    })
    and every player: PlayerId { player < @standings.size or @given_to(player) == 0 }
}

// Goes by the final places that the log would give if it ended here.
pub fn Award.new(tournament: Tournament, line: Int) -> Award {
  claim identical(result.standings, final_standings(tournament, scorecards(tournament)))
  claim result.line == line and result.goes_by(tournament.rounds, tournament.prizes())

  standings = final_standings(tournament, scorecards(tournament))
  shares = share_out(tournament.prizes(), standings.map(standing => standing.place))
  var amounts = Map<PlayerId, Money>()
  for at, standing in standings { amounts[standing.player] = shares.amounts[at] }

  // This is the hard part of `goes_by`, and is much quicker to prove by itself.
  spec places = standings.map(standing => standing.place)
  prove every standing in standings {
    amounts.get(standing.player) is some(amount)
      and amount.units == share_for(tournament.prizes(), places, standing.place)
  }

  Award { line, standings, rounds: tournament.rounds, amounts }
}

// A player who entered afterward was given nothing.
pub fn Award.given_to(self, player: PlayerId) -> Money { @amounts.get(player) else 0 }

// A match or a bye, with the score that it counted for at the award, and the one it counts for now.
pub data Recount { round: Int, pairing: Pairing, then: Score?, now: Score? }

// Returns the tables that count differently in these rounds, in the order that they were drawn. A
// table never moves within its round, so its position says which one it was.
pub fn Award.recounts(self, rounds: [Round]) -> List<Recount> {
  // Every table that counts differently is listed, and no other.
  claim every at, round in rounds {
    every position, pairing in round.pairings {
      then = @counted_for(at, position)
      now = counts_for(pairing)
      then == now or result.has(Recount { round: at + 1, pairing, then, now })
    }
  }

  claim every each in result {
    each.then != each.now
      and each.now == counts_for(each.pairing)
      and rounds.get(each.round - 1) is some(round)
      and any position, pairing in round.pairings {
        pairing == each.pairing and each.then == @counted_for(each.round - 1, position)
      }
  }

  var recounts = List<Recount>()
  for at, round in rounds {
    for position, pairing in round.pairings {
      then = @rounds.get(at)?.pairings.get(position)?.counted_score()
      now = pairing.counted_score()
      if then != now { recounts.push(Recount { round: at + 1, pairing, then, now }) }
    }
  }

  recounts
}

spec fn counts_for(pairing: Pairing) -> Score? {
  if pairing.scrapped_by is none { pairing.final_score() } else { none }
}

spec fn Award.counted_for(self, round: Int, position: Int) -> Score? {
  counts_for(try (try @rounds.get(round)).pairings.get(position))
}
