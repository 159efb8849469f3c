// What each kind of event has to do to the tournament. Only claims use these.
part of tournament

spec fn Tournament.player_named(self, name: Str) -> PlayerId? { @ids.get(unicode.name_key(name)) }

// A draw notes the players as they are. Pairing a round again scraps all of that round's tables. An
// amendment scraps none yet, and a new round starts empty.
spec fn is_drawn(was: Tournament, now: Tournament, line: Int, kind: DrawKind, round: Int) -> Bool {
  now.draws.size == was.draws.size + 1
    and now.draws.last() is some(draw)
    and (draw.line, draw.kind, draw.round) == (line, kind, round)
    and draw.roster == was.players
    and now.rounds.size == round
    and every at, after in now.rounds {
      if at >= was.rounds.size {
        after.pairings.is_empty()
      } else if at == round - 1 and kind is :full {
        is_all_scrapped(was.rounds[at], after, was.draws.size)
      } else {
        after == was.rounds[at]
      }
    }
}

// A match or a bye seats the players that it names, in the latest round and from the latest draw.
spec fn is_seated(was: Tournament, now: Tournament, name: Str, opponent_name: Name?) -> Bool {
  player = was.player_named(name) else return false
  var opponent: PlayerId? = none
  if opponent_name is some(other) { opponent = was.player_named(other) else return false }
  latest = was.rounds.size - 1
  was.draws.size > 0
    and changes_only_round(was, now, latest)
    and is_table_added(was.rounds[latest], now.rounds[latest], Pairing {
      draw: was.draws.size - 1,
      player,
      opponent,
    })
}

spec fn changes_only_round(was: Tournament, now: Tournament, changed: Int) -> Bool {
  now.rounds.size == was.rounds.size
    and 0 <= changed < was.rounds.size
    and every at, round in was.rounds { at == changed or now.rounds[at] == round }
}
