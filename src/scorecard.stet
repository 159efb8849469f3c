// What one player really played, round by round.
part proofs/scorecard

import ./pairing { Outcome, Pairing, PlayerId, View }
import ./round { Round }
import ./table_lists { Table }
import ./tournament { Tournament }

pub type Scorecard { pub readonly player: PlayerId, pub readonly played: List<Table> }
  claim every each in @played { each.pairing.survives() and each.pairing.seats(@player) }

// The player's surviving matches and byes in these rounds.
pub spec fn pairings_of(rounds: [Round], player: PlayerId) -> [Pairing] {
  rounds.filter_map(round => round.pairing_of(player))
}

// What the player earned in these rounds, going through every table that was ever drawn.
pub spec fn points_in(rounds: [Round], player: PlayerId, view: View) -> Int {
  claim result == pairings_of(rounds, player).sum(pairing => pairing.points_for(player, view)) by {
    rounds_add_up(rounds, player, view)
  }

  rounds.sum(round => round.points_of(player, view))
}

// The card agrees with the rounds, as a whole and up to each of them.
spec fn Scorecard.follows(self, rounds: [Round]) -> Bool {
  @played.map(each => each.pairing) == pairings_of(rounds, @player)
    and every round in 1..=rounds.size { @follows_before(rounds, round) }
}

pub spec fn Scorecard.follows_before(self, rounds: [Round], round: Int) -> Bool {
  require 1 <= round <= rounds.size

  @played.filter(each => each.round < round).map(each => each.pairing)
    == pairings_of(rounds[..round - 1], @player)
}

pub spec fn are_cards_of(cards: [Scorecard], tournament: Tournament) -> Bool {
  cards.size == tournament.players.size
    and every player, card in cards { card.player == player and card.follows(tournament.rounds) }
}

// Returns every player's scorecard, in the order of their ids.
pub fn scorecards(tournament: Tournament) -> List<Scorecard> {
  claim are_cards_of(result, tournament)

  // This passes on all that `Scorecard.new` claims.
  claim every player, card in result { card == Scorecard(tournament, player) }

  List.filled_by(tournament.players.size, player => Scorecard(tournament, player))
}

fn Scorecard.new(tournament: Tournament, player: PlayerId) -> Scorecard {
  // The card has each of the player's surviving matches and byes, once, and nothing else.
  claim every at, round in tournament.rounds {
    if round.pairing_of(player) is some(pairing) {
      result.played.has(Table { round: at + 1, pairing })
    }
  }

  claim every each in result.played {
    tournament.rounds.get(each.round - 1) is some(round)
      and round.pairing_of(player) == each.pairing
  }

  claim every at in 1..result.played.size { result.played[at - 1].round < result.played[at].round }
  claim result.player == player and result.follows(tournament.rounds)

  var played = List<Table>()
  for at, round in tournament.rounds {
    invariant every each in played { each.round <= at }
    invariant Scorecard { player, played }.follows(tournament.rounds[..at])

    if round.pairing_of(player) is some(pairing) { played.push(Table { round: at + 1, pairing }) }
  }

  Scorecard { player, played }
}

// Returns the part of the card that a draw for this round goes by.
pub fn Scorecard.before_round(self, round: Int) -> Scorecard {
  Scorecard { player: @player, played: @played.filter(each => each.round < round) }
}

pub fn Scorecard.points(self, view: View) -> Int {
  @played.sum(each => Int(each.pairing.points_for(@player, view)))
}

pub fn Scorecard.outcomes(self, view: View) -> List<Outcome> {
  claim result.sum(outcome => Int(outcome.score.points())) == @points(view)
  claim result == outcomes_of(@played.map(each => each.pairing), @player, view)

  @played.filter_map(each => each.pairing.outcome_for(@player, view))
}

pub spec fn outcomes_of(pairings: [Pairing], player: PlayerId, view: View) -> [Outcome] {
  claim result.sum(outcome => Int(outcome.score.points()))
      == pairings.sum(pairing => pairing.points_for(player, view)) by {
    outcomes_add_up(pairings, player, view)
  }

  pairings.filter_map(pairing => pairing.outcome_for(player, view))
}
