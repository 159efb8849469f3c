// What one player really played, round by round.
import ./pairing { Outcome, Pairing, PlayerId, View }
import ./tournament { Tournament }

pub data Played { round: Int, pairing: Pairing }
pub data Scorecard { player: PlayerId, played: List<Played> }

// Returns every surviving match and bye, in the order that they were drawn.
pub fn all_played(tournament: Tournament) -> List<Played> {
  var played = List<Played>()
  for at, round in tournament.rounds {
    for pairing in round.pairings {
      if pairing.survives() { played.push(Played { round: at + 1, pairing }) }
    }
  }

  played
}

// Returns every player's scorecard, in the order of their ids.
pub fn scorecards(tournament: Tournament) -> List<Scorecard> {
  claim result.size == tournament.players.size
  claim every player, card in result {
    card.player == player and card == Scorecard(tournament, player)
  }

  List.filled_by(tournament.players.size, player => Scorecard(tournament, player))
}

fn Scorecard.new(tournament: Tournament, player: PlayerId) -> Scorecard {
  // The card has each of the player's surviving matches and byes, once, and nothing else.
  claim every at, round in tournament.rounds {
    if round.pairing_of(player) is some(pairing) {
      result.played.has(Played { round: at + 1, pairing })
    }
  }

  claim every each in result.played {
    tournament.rounds.get(each.round - 1) is some(round)
      and round.pairing_of(player) == each.pairing
  }

  claim every at in 1..result.played.size { result.played[at - 1].round < result.played[at].round }

  var played = List<Played>()
  for at, round in tournament.rounds {
    if round.pairing_of(player) is some(pairing) { played.push(Played { round: at + 1, pairing }) }
  }

  Scorecard { player, played }
}

// Returns the part of the card that a draw for this round goes by.
pub fn Scorecard.before_round(self, round: Int) -> Scorecard {
  Scorecard { player: @player, played: @played.filter(each => each.round < round) }
}

pub fn Scorecard.points(self, view: View) -> Int {
  @played.sum(each => Int(each.pairing.points_for(@player, view)))
}

pub fn Scorecard.outcomes(self, view: View) -> List<Outcome> {
  @played.filter_map(each => each.pairing.outcome_for(@player, view))
}
