part of scorecard

proof fn rounds_add_up(rounds: [Round], player: PlayerId, view: View) {
  claim rounds.sum(round => round.points_of(player, view))
    == pairings_of(rounds, player).sum(pairing => pairing.points_for(player, view))

  if rounds.size > 0 { rounds_add_up(rounds[..rounds.size - 1], player, view) }
}

proof fn outcomes_add_up(pairings: [Pairing], player: PlayerId, view: View) {
  claim pairings
      .filter_map(pairing => pairing.outcome_for(player, view))
      .sum(outcome => outcome.score.points())
    == pairings.sum(pairing => pairing.points_for(player, view))

  if pairings.size > 0 { outcomes_add_up(pairings[..pairings.size - 1], player, view) }
}
