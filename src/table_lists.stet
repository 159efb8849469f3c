// Lists of tables from across the whole tournament. Their claims count a match's entries for
// themselves, so that they also check `had_result` and `was_corrected`.
import ./pairing { Pairing, PlayerId }
import ./tournament { Tournament }

// A match or a bye, which may have been scrapped, and its round, counting from 1.
pub data Table { round: Int, pairing: Pairing }

// Returns every surviving match and bye, in the order that they were drawn.
pub fn all_surviving(tournament: Tournament) -> List<Table> {
  claim every each in result {
    each.pairing.survives()
      and tournament.rounds.get(each.round - 1) is some(round)
      and round.pairings.has(each.pairing)
  }

  claim every at, round in tournament.rounds {
    every pairing in round.pairings {
      if pairing.survives() { result.has(Table { round: at + 1, pairing }) }
    }
  }

  var surviving = List<Table>()
  for at, round in tournament.rounds {
    for pairing in round.pairings {
      if pairing.survives() { surviving.push(Table { round: at + 1, pairing }) }
    }
  }

  surviving
}

// Returns every match whose score was ever changed or retracted, even if it was scrapped, in the
// order that they were drawn.
pub fn all_corrected(tournament: Tournament) -> List<Table> {
  // Every score that was ever entered is either its match's last, or on a match in this list.
  claim every at, round in tournament.rounds {
    every pairing in round.pairings {
      if pairing.entries.size > 1 { result.has(Table { round: at + 1, pairing }) }
    }
  }

  claim every each in result {
    each.pairing.entries.size > 1
      and tournament.rounds.get(each.round - 1) is some(round)
      and round.pairings.has(each.pairing)
  }

  var corrected = List<Table>()
  for at, round in tournament.rounds {
    for pairing in round.pairings {
      if pairing.was_corrected() { corrected.push(Table { round: at + 1, pairing }) }
    }
  }

  corrected
}

// Returns the tables that a wrong score can be blamed for, player by player. Those are the ones
// that survive, and the scrapped matches that ever had a result, in the order that they were drawn.
pub fn blamable_tables(tournament: Tournament) -> List<List<Table>> {
  claim result.size == tournament.players.size
  claim every player, tables in result {
    every each in tables {
      is_blamable(each.pairing, player)
        and tournament.rounds.get(each.round - 1) is some(round)
        and round.pairings.has(each.pairing)
    }
  }

  claim every at, round in tournament.rounds { has_blamable(result, at + 1, round.pairings) }

  var tables = List.filled(tournament.players.size, List<Table>())
  for at, round in tournament.rounds {
    for pairing in round.pairings {
      if pairing.survives() or pairing.had_result() {
        add_table(edit tables, Table { round: at + 1, pairing })
      }
    }
  }

  tables
}

fn add_table(edit tables: List<List<Table>>, table: Table) {
  claim tables.size == old tables.size
  claim every player, own in tables {
    every each: Table {
      own.has(each)
        == ((old tables)[player].has(each) or each == table and table.pairing.seats(player))
    }
  }

  tables[table.pairing.player].push(table)
  if table.pairing.opponent is some(opponent) { tables[opponent].push(table) }
}

// Each player's list has all of their blamable tables from among these.
spec fn has_blamable(tables: [List<Table>], round: Int, pairings: [Pairing]) -> Bool {
  every player, own in tables {
    every pairing in pairings {
      if is_blamable(pairing, player) { own.has(Table { round, pairing }) }
    }
  }
}

pub spec fn is_blamable(pairing: Pairing, player: PlayerId) -> Bool {
  pairing.seats(player) and (pairing.scrapped_by is none or pairing.entries.size > 0)
}

// Returns every scrapped match that has a score, in the order that they were drawn.
pub fn all_uncounted(tournament: Tournament) -> List<Table> {
  // Every match's last score is either on a surviving table or in this list.
  claim every at, round in tournament.rounds {
    every pairing in round.pairings {
      if pairing.entries.last()?.score is not none and pairing.opponent is not none {
        pairing.survives() or result.has(Table { round: at + 1, pairing })
      }
    }
  }

  // The list has no score that counts, no bye, and no match without a score.
  claim every each in result {
    each.pairing.scrapped_by is not none
      and each.pairing.opponent is not none
      and each.pairing.entries.last()?.score is not none
      and tournament.rounds.get(each.round - 1) is some(round)
      and round.pairings.has(each.pairing)
  }

  var uncounted = List<Table>()
  for at, round in tournament.rounds {
    for pairing in round.pairings {
      if not pairing.survives()
          and pairing.opponent is not none
          and pairing.final_score() is not none {
        uncounted.push(Table { round: at + 1, pairing })
      }
    }
  }

  uncounted
}
