part of standings

proof fn can_be_sorted(standings: [Standing]) {
  claim is_strict_weak_order(standings, outranks)
  claim is_strict_weak_order(standings, belongs_before)

  // Each tiebreak is an order, so taking them in turn is one too.
  prove every a in standings {
    every b in standings {
      every c in standings {
        if outranks(a, c) { outranks(a, b) or outranks(b, c) }
      }
    }
  } by {
    is_better_is_an_order(a.opponents.matches, b.opponents.matches, c.opponents.matches)  // OMW%
    is_better_is_an_order(a.own.games, b.own.games, c.own.games)                          // GW%
    is_better_is_an_order(a.opponents.games, b.opponents.games, c.opponents.games)        // OGW%
  }
}

// A player who is level with the one before shares their place, and any other starts a new one.
proof fn place_follows_previous(standings: [Standing], at: Int) {
  require standings.sorted(belongs_before), 0 <= at < standings.size
  require standings[at].place is not none
  claim every before in 0..at { standings[before].place is not none }
  claim if at == 0 or outranks(standings[at - 1], standings[at]) {
    is_place_of(standings, at, at + 1)
  } else {
    every place: Int {
      if is_place_of(standings, at - 1, place) { is_place_of(standings, at, place) }
    }
  }

  can_be_sorted(standings)
}

proof fn is_better_is_an_order(a: Fraction?, b: Fraction?, c: Fraction?) {
  claim if is_better(a, c) { is_better(a, b) or is_better(b, c) }
  claim if is_better(b, a) { is_better(b, c) or is_better(c, a) }
  claim if is_better(c, b) { is_better(c, a) or is_better(a, b) }

  // A missing rate is below all the others, which leaves the case of three fractions.
  if (a, b, c) is (some(x), some(y), some(z)) {
    exceeds_is_an_order(x, y, z)
    exceeds_is_an_order(y, z, x)
    exceeds_is_an_order(z, x, y)
  }
}

proof fn outcomes_are_kept(was: [Round], now: [Round], player: PlayerId, draw: DrawId) {
  require was.size == now.size
  require every at, round in was {
    has_same_matches(now[at], round) and keeps_past_scores(round, now[at], draw + 1)
  }

  claim identical(
    outcomes_in(now, player, :at_draw(draw)),
    outcomes_in(was, player, :at_draw(draw)),
  )

  if was.size > 0 {
    last = was.size - 1
    outcomes_are_kept(was[..last], now[..last], player, draw)
    outcome_is_kept(was[last], now[last], player, draw)
  }
}

proof fn outcome_is_kept(was: Round, now: Round, player: PlayerId, draw: DrawId) {
  require has_same_matches(now, was), keeps_past_scores(was, now, draw + 1)
  claim now.pairing_of(player)?.outcome_for(player, :at_draw(draw))
    == was.pairing_of(player)?.outcome_for(player, :at_draw(draw))
}
