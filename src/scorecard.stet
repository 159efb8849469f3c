// What one player really played, round by round.
part proofs/scorecard

import ./pairing { DrawId, Outcome, Pairing, PlayerId, View }
import ./round { Round }
import ./tournament { Tournament }

pub data Played { round: Int, pairing: Pairing }

pub type Scorecard { pub readonly player: PlayerId, pub readonly played: List<Played> }
  claim every each in @played { each.pairing.survives() and each.pairing.seats(@player) }

// Returns every surviving match and bye, in the order that they were drawn.
pub fn all_played(tournament: Tournament) -> List<Played> {
  claim every each in result {
    each.pairing.survives()
      and tournament.rounds.get(each.round - 1) is some(round)
      and round.pairings.has(each.pairing)
  }

  claim every at, round in tournament.rounds {
    every pairing in round.pairings {
      if pairing.survives() { result.has(Played { round: at + 1, pairing }) }
    }
  }

  var played = List<Played>()
  for at, round in tournament.rounds {
    for pairing in round.pairings {
      if pairing.survives() { played.push(Played { round: at + 1, pairing }) }
    }
  }

  played
}

// Returns every match whose score was ever changed or retracted, even if it was scrapped, in the
// order that they were drawn.
pub fn all_corrected(tournament: Tournament) -> List<Played> {
  // Every score that was ever entered is either its match's last, or on a match in this list.
  claim every at, round in tournament.rounds {
    every pairing in round.pairings {
      if pairing.entries.size > 1 { result.has(Played { round: at + 1, pairing }) }
    }
  }

  claim every each in result {
    each.pairing.entries.size > 1
      and tournament.rounds.get(each.round - 1) is some(round)
      and round.pairings.has(each.pairing)
  }

  var corrected = List<Played>()
  for at, round in tournament.rounds {
    for pairing in round.pairings {
      if pairing.entries.size > 1 { corrected.push(Played { round: at + 1, pairing }) }
    }
  }

  corrected
}

// Returns the tables that a wrong score can be blamed for, player by player. Those are the ones
// that survive, and the scrapped matches that ever had a result, in the order that they were drawn.
pub fn blamable_tables(tournament: Tournament) -> List<List<Played>> {
  claim result.size == tournament.players.size
  claim every player, tables in result {
    every each in tables {
      is_blamable(each.pairing, player)
        and tournament.rounds.get(each.round - 1) is some(round)
        and round.pairings.has(each.pairing)
    }
  }

  claim every at, round in tournament.rounds { has_blamable(result, at + 1, round.pairings) }

  var tables = List.filled(tournament.players.size, List<Played>())
  for at, round in tournament.rounds {
    for pairing in round.pairings {
      if not pairing.survives() and pairing.entries.is_empty() { continue }
      add_table(edit tables, Played { round: at + 1, pairing })
    }
  }

  tables
}

fn add_table(edit tables: List<List<Played>>, played: Played) {
  claim tables.size == old tables.size
  claim every player, own in tables {
    every each: Played {
      own.has(each)
        == ((old tables)[player].has(each) or each == played and played.pairing.seats(player))
    }
  }

  tables[played.pairing.player].push(played)
  if played.pairing.opponent is some(opponent) { tables[opponent].push(played) }
}

// Each player's list has all of their blamable tables from among these.
spec fn has_blamable(tables: [List<Played>], round: Int, pairings: [Pairing]) -> Bool {
  every player, own in tables {
    every pairing in pairings {
      if is_blamable(pairing, player) { own.has(Played { round, pairing }) }
    }
  }
}

pub spec fn is_blamable(pairing: Pairing, player: PlayerId) -> Bool {
  pairing.seats(player) and (pairing.scrapped_by is none or pairing.entries.size > 0)
}

// A match whose score doesn't count, and the draw that scrapped it.
pub data Uncounted { round: Int, pairing: Pairing, scrapped_by: DrawId }

// Returns every scrapped match that has a score, in the order that they were drawn.
pub fn all_uncounted(tournament: Tournament) -> List<Uncounted> {
  // Every match's last score is either on a surviving table or in this list.
  claim every at, round in tournament.rounds {
    every pairing in round.pairings {
      if pairing.entries.last()?.score is not none and pairing.opponent is not none {
        pairing.survives() or result.any(each => each.round == at + 1 and each.pairing == pairing)
      }
    }
  }

  // The list has no score that counts, no bye, and no match without a score.
  claim every each in result {
    each.pairing.scrapped_by == each.scrapped_by
      and each.pairing.opponent is not none
      and each.pairing.entries.last()?.score is not none
      and tournament.rounds.get(each.round - 1) is some(round)
      and round.pairings.has(each.pairing)
  }

  var uncounted = List<Uncounted>()
  for at, round in tournament.rounds {
    for pairing in round.pairings {
      scrapped_by = pairing.scrapped_by else continue
      if pairing.opponent is not none and pairing.final_score() is not none {
        uncounted.push(Uncounted { round: at + 1, pairing, scrapped_by })
      }
    }
  }

  uncounted
}

// The player's surviving matches and byes in these rounds.
pub spec fn pairings_of(rounds: [Round], player: PlayerId) -> [Pairing] {
  rounds.filter_map(round => round.pairing_of(player))
}

// What the player earned in these rounds, going through every table that was ever drawn.
pub spec fn points_in(rounds: [Round], player: PlayerId, view: View) -> Int {
  claim result == pairings_of(rounds, player).sum(pairing => pairing.points_for(player, view)) by {
    rounds_add_up(rounds, player, view)
  }

  rounds.sum(round => round.points_of(player, view))
}

// The card agrees with the rounds, as a whole and up to each of them.
spec fn Scorecard.follows(self, rounds: [Round]) -> Bool {
  @played.map(each => each.pairing) == pairings_of(rounds, @player)
    and every round in 1..=rounds.size { @follows_before(rounds, round) }
}

pub spec fn Scorecard.follows_before(self, rounds: [Round], round: Int) -> Bool {
  require 1 <= round <= rounds.size

  @played.filter(each => each.round < round).map(each => each.pairing)
    == pairings_of(rounds[..round - 1], @player)
}

pub spec fn are_cards_of(cards: [Scorecard], tournament: Tournament) -> Bool {
  cards.size == tournament.players.size
    and every player, card in cards { card.player == player and card.follows(tournament.rounds) }
}

// Returns every player's scorecard, in the order of their ids.
pub fn scorecards(tournament: Tournament) -> List<Scorecard> {
  claim result.size == tournament.players.size
  claim are_cards_of(result, tournament)
  claim every player, card in result {
    card.player == player and card == Scorecard(tournament, player)
  }

  List.filled_by(tournament.players.size, player => Scorecard(tournament, player))
}

fn Scorecard.new(tournament: Tournament, player: PlayerId) -> Scorecard {
  // The card has each of the player's surviving matches and byes, once, and nothing else.
  claim every at, round in tournament.rounds {
    if round.pairing_of(player) is some(pairing) {
      result.played.has(Played { round: at + 1, pairing })
    }
  }

  claim every each in result.played {
    tournament.rounds.get(each.round - 1) is some(round)
      and round.pairing_of(player) == each.pairing
  }

  claim every at in 1..result.played.size { result.played[at - 1].round < result.played[at].round }
  claim result.player == player and result.follows(tournament.rounds)

  var played = List<Played>()
  for at, round in tournament.rounds {
    invariant every each in played { each.round <= at }
    invariant Scorecard { player, played }.follows(tournament.rounds[..at])

    if round.pairing_of(player) is some(pairing) { played.push(Played { round: at + 1, pairing }) }
  }

  Scorecard { player, played }
}

// Returns the part of the card that a draw for this round goes by.
pub fn Scorecard.before_round(self, round: Int) -> Scorecard {
  Scorecard { player: @player, played: @played.filter(each => each.round < round) }
}

pub fn Scorecard.points(self, view: View) -> Int {
  @played.sum(each => Int(each.pairing.points_for(@player, view)))
}

pub fn Scorecard.outcomes(self, view: View) -> List<Outcome> {
  claim result.sum(outcome => Int(outcome.score.points())) == @points(view)
  claim result == outcomes_of(@played.map(each => each.pairing), @player, view)

  @played.filter_map(each => each.pairing.outcome_for(@player, view))
}

pub spec fn outcomes_of(pairings: [Pairing], player: PlayerId, view: View) -> [Outcome] {
  claim result.sum(outcome => Int(outcome.score.points()))
      == pairings.sum(pairing => pairing.points_for(player, view)) by {
    outcomes_add_up(pairings, player, view)
  }

  pairings.filter_map(pairing => pairing.outcome_for(player, view))
}
