// Works out which matches a wrong score affected, and who was drawn from the wrong points group.
import ./pairing { DrawId, Pairing, PlayerId, View }
import ./scorecard { Scorecard }
import ./table_lists { Table, is_blamable }

// The spec's condition, in terms of the log's entries: one gave a score, it was the last one before
// the draw, and a later one changed it.
spec fn had_score_later_corrected(pairing: Pairing, draw: DrawId) -> Bool {
  entries = pairing.entries
  any at, entry in entries {
    entry.score is not none
      and entry.next_draw <= draw
      and (every later in at + 1..entries.size { entries[later].next_draw > draw })
      and entries[entries.size - 1].score != entry.score
  }
}

// The points too many that such a score gave the player at the draw.
spec fn wrong_points(pairing: Pairing, player: PlayerId, draw: DrawId) -> Int {
  if not had_score_later_corrected(pairing, draw) { return 0 }
  pairing.points_for(player, :at_draw(draw)) - pairing.points_for(player, :final)
}

// The wrong scores of earlier rounds didn't cancel out when this match was paired.
spec fn had_wrong_total(card: Scorecard, table: Table) -> Bool {
  earlier_than(card, table).sum(each => wrong_points(each.pairing, card.player, table.pairing.draw))
    != 0
}

spec fn earlier_than(card: Scorecard, table: Table) -> [Table] {
  card.played.filter(each => each.round < table.round)
}

// Returns how many points too many a wrong score was giving the player at a draw. That's negative
// if it gave too few. A result that was only missing isn't a wrong score.
fn excess_points(pairing: Pairing, player: PlayerId, draw: DrawId) -> Int {
  claim if result != 0 { had_score_later_corrected(pairing, draw) }
  claim result == wrong_points(pairing, player, draw)

  if pairing.score_at(draw) is none { return 0 }
  pairing.points_for(player, :at_draw(draw)) - pairing.points_for(player, :final)
}

// Returns true if wrong scores, taken together, changed the points that this player was paired on.
fn was_misplaced(card: Scorecard, table: Table) -> Bool {
  claim result == had_wrong_total(card, table)

  earlier = card.before_round(table.round).played
  earlier.sum(each => excess_points(each.pairing, card.player, table.pairing.draw)) != 0
}

pub fn is_affected(cards: [Scorecard], table: Table) -> Bool {
  // A match is marked only if a score that was later corrected was in force when it was paired, and
  // that score was from an earlier match of one of its own players.
  claim if result {
    any player in table.pairing.players() {
      player < cards.size and any earlier in cards[player].played {
        earlier.round < table.round
          and had_score_later_corrected(earlier.pairing, table.pairing.draw)
      }
    }
  }

  // Results that were merely late never cast doubt on a match.
  claim if cards.all(card => card.played.all(each => each.pairing.entries.size <= 1)) { not result }

  // No match is missed, and none is marked for wrong scores that cancel out.
  claim result
    == any player, card in cards { table.pairing.seats(player) and had_wrong_total(card, table) }

  table.pairing.players().any(player => was_misplaced(cards[player], table))
}

// A wrong score gave `player` this many points too many when `table` was paired.
pub data Effect { table: Table, player: PlayerId, excess: Int }

// One of the source's own players took wrong points from it into a match of a later round.
spec fn is_effect_of(
  cards: [Scorecard],
  blamable: [List<Table>],
  source: Table,
  effect: Effect,
) -> Bool {
  source.pairing.seats(effect.player)
    and cards.get(effect.player) is some(card)
    and blamable.get(effect.player) is some(own)
    and own.has(effect.table)
    and effect.table.round > source.round
    and effect.excess == wrong_points(source.pairing, effect.player, effect.table.pairing.draw)
    and effect.excess != 0
    and had_wrong_total(card, effect.table)
}

// Returns what the wrong scores of one match did to later ones, in the order of the rounds.
//
// It takes two lists for each player, because a scrapped match gives no points but can still have
// been paired on the wrong ones. `cards` has the surviving tables, which the points are added up
// from. `blamable` has the tables that a score can be blamed for, including those scrapped matches.
pub fn effects_of(cards: [Scorecard], blamable: [List<Table>], source: Table) -> List<Effect> {
  // A score is only blamed for matches that were paired while it was in force.
  claim every effect in result {
    had_score_later_corrected(source.pairing, effect.table.pairing.draw)
  }

  claim every effect in result { is_effect_of(cards, blamable, source, effect) }
  claim every effect: Effect {
    if is_effect_of(cards, blamable, source, effect) { result.has(effect) }
  }

  // It's never blamed for a match between other players, or for a scrapped one that had no result.
  claim if every player, own in blamable {
    every each in own { is_blamable(each.pairing, player) }
  } {
    every effect in result { is_blamable(effect.table.pairing, effect.player) }
  }

  var effects = List<Effect>()
  players = source.pairing.players()
  for side, player in players {
    for at, table in blamable[player] {
      invariant every effect: Effect {
        is_done = players[..side].has(effect.player)
          or effect.player == player and blamable[player][..at].has(effect.table)
        if is_effect_of(cards, blamable, source, effect) and is_done { effects.has(effect) }
      }

      excess = excess_points(source.pairing, player, table.pairing.draw)
      if table.round > source.round and excess != 0 and was_misplaced(cards[player], table) {
        effects.push(Effect { table, player, excess })
      }
    }
  }

  effects.sorted_by(effect => effect.table.round)
}

pub table Cause   | words: Str {
  wrong_score     | "score was wrong"
  late_result     | "result was late"
  retracted_score | "score was retracted"
}

// The points that a player was paired on, the points that the earlier rounds had really earned
// them, and each round that was miscounted.
pub data PointsGroup { player: PlayerId, paired_on: Int, earned: Int, causes: List<(Int, Cause)> }

pub fn PointsGroup.is_wrong(self) -> Bool { @paired_on != @earned }

pub fn points_group(card: Scorecard, table: Table) -> PointsGroup {
  // A wrong points group never goes without a reason.
  claim if result.is_wrong() { not result.causes.is_empty() }

  spec past = earlier_than(card, table)
  spec then = View.at_draw(table.pairing.draw)
  claim result.player == card.player and result.is_wrong() == (result.paired_on != result.earned)
  claim result.paired_on == past.sum(each => each.pairing.points_for(card.player, then))
  claim result.earned == past.sum(each => each.pairing.points_for(card.player, :final))

  // The reasons are just the earlier matches that were miscounted.
  claim every reason in result.causes {
    any each in past {
      each.round == reason.0 and miscount(each.pairing, card.player, table.pairing.draw) == reason.1
    }
  }

  claim every each in past {
    if miscount(each.pairing, card.player, table.pairing.draw) is some(cause) {
      result.causes.has((each.round, cause))
    }
  }

  draw = table.pairing.draw
  earlier = card.before_round(table.round)
  PointsGroup {
    player: card.player,
    paired_on: earlier.points(:at_draw(draw)),
    earned: earlier.points(:final),
    causes: earlier.played.filter_map(
      each => (each.round, try miscount(each.pairing, card.player, draw))
    ),
  }
}

// Unless a result was late, a player is in the wrong group just when they make the match affected.
pub proof fn wrong_group_agrees_with_mark(card: Scorecard, table: Table) {
  require every each in earlier_than(card, table) {
    each.pairing.score_at(table.pairing.draw) is not none
  }

  claim points_group(card, table).is_wrong() == was_misplaced(card, table)

  draw = table.pairing.draw

  sum_same(
    earlier_than(card, table),
    each => wrong_points(each.pairing, card.player, draw),
    each => each.pairing.points_for(card.player, :at_draw(draw))
      - each.pairing.points_for(card.player, :final),
  )
}

// Says why a match gave the player the wrong points at a draw, if it did.
fn miscount(pairing: Pairing, player: PlayerId, draw: DrawId) -> Cause? {
  claim (result == Cause.wrong_score) == (wrong_points(pairing, player, draw) != 0)
  claim (result is none)
    == (pairing.points_for(player, :at_draw(draw)) == pairing.points_for(player, :final))

  // Nobody is blamed for a late slip if anything had been entered for their match by the draw.
  claim if result is some(cause) {
    (cause is :late_result) == every entry in pairing.entries { entry.next_draw > draw }
  }

  if pairing.points_for(player, :at_draw(draw)) == pairing.points_for(player, :final) {
    return none
  }

  if pairing.score_at(draw) is not none { return :wrong_score }
  if pairing.entries.any(entry => entry.next_draw <= draw) {
    :retracted_score
  } else {
    :late_result
  }
}
