// What each kind of event has to do to the tournament. Only claims use these.
part of tournament

spec fn Tournament.player_named(self, name: Str) -> PlayerId? { @ids.get(name_key(name)) }

// Every draw of `was` still has its roster and its scores, and only the latest round's tables can
// have changed.
pub spec fn keeps_past(was: Tournament, now: Tournament) -> Bool {
  was.draws.is_prefix_of(now.draws)
    and was.rounds.size <= now.rounds.size
    and (every at, round in was.rounds { keeps_past_scores(round, now.rounds[at], was.draws.size) })
    and every at in 0..was.rounds.size - 1 { has_same_matches(now.rounds[at], was.rounds[at]) }
}

// What each line keeps is kept by any number of lines.
pub proof fn more_lines_keep_past(first: Tournament, second: Tournament, third: Tournament) {
  require keeps_past(first, second), keeps_past(second, third)
  claim keeps_past(first, third)
}

// The tournament is as the latest event left it, or empty if there hasn't been one.
spec fn is_as_last_left(tournament: Tournament) -> Bool {
  Tournament.apply never called and tournament == Tournament {}
    or last Tournament.apply(left) returned _ and tournament == left
}

spec fn Tournament.allows(self, event: Event) -> Bool {
  match event {
    :enter(name) => @status_of(name) is none | some(:withdrawn)
    :withdraw(name) => @status_of(name) is some(:active)
    :disqualify(name) => @status_of(name) is some(:active | :withdrawn)
    :draw(kind, round) => round == @rounds.size or kind is :full and round == @rounds.size + 1
    :seat(name, none) => @can_seat(name)
    :seat(name, some(other)) =>
      @can_seat(name) and @can_seat(other) and @player_named(name) != @player_named(other)
    :score(entered) => @can_score(entered)
    :prizes(_) => true
    :award => @rounds.size > 0 and @award is none
    :pay(_, name) => @award is not none and @player_named(name) is not none
    :reclaim(amount, name) =>
      @award is not none and @player_named(name) is some(id) and amount.units <= @cents_held_by(id)
  }
}

// This is none for someone who never entered.
spec fn Tournament.status_of(self, name: Str) -> Status? {
  @players[try @player_named(name)].status
}

// A draw's tables are being listed, and it hasn't seated this player yet.
spec fn Tournament.can_seat(self, name: Str) -> Bool {
  draw = @open_draw else return false
  player = @player_named(name) else return false
  every pairing in @rounds[@rounds.size - 1].pairings {
    if pairing.survives() and pairing.seats(player) { pairing.last_draw() < draw }
  }
}

// The two were paired. A result can't contradict a score, and any other change needs one.
spec fn Tournament.can_score(self, entered: ScoreLine) -> Bool {
  player = @player_named(entered.player) else return false
  opponent = @player_named(entered.opponent) else return false
  round = @rounds.get(entered.round - 1) else return false
  pairing = round.pairings.last_where(each => is_between(each, player, opponent)) else return false
  current = pairing.final_score() else return entered.change is :result(_)
  if entered.change is :result(written) {
    is_as_written(pairing, current, player, written)
  } else {
    true
  }
}

spec fn is_applied(was: Tournament, now: Tournament, line: Int, event: Event) -> Bool {
  match event {
    :enter(name) => changes_only_player(was, now, name, :active)
    :withdraw(name) => changes_only_player(was, now, name, :withdrawn)
    :disqualify(name) => changes_only_player(was, now, name, :disqualified)
    :draw(kind, round) => is_drawn(was, now, line, kind, round)
    :seat(player, opponent) => is_seated(was, now, player, opponent)
    :score(entered) => is_scored(was, now, line, entered)
    :prizes(amounts) => adds_prize_list(was, now, line, amounts)
    :award => is_awarded(was, now, line)
    :pay(amount, name) => changes_only_holding(was, now, name, amount.units)
    :reclaim(amount, name) => changes_only_holding(was, now, name, -amount.units)
  }
}

// A player who comes back keeps their number, and so their results. A new one gets the next.
spec fn changes_only_player(was: Tournament, now: Tournament, name: Str, status: Status) -> Bool {
  id = now.player_named(name) else return false
  id == (was.player_named(name) else was.players.size)
    and now.players.size == max(was.players.size, id + 1)
    and now.players[id].status == status
    and every other, player in was.players { other == id or now.players[other] == player }
}

// A draw notes the players as they are. Pairing a round again scraps all of that round's tables,
// until it lists one that stands. An amendment scraps none yet, and a new round starts empty.
spec fn is_drawn(was: Tournament, now: Tournament, line: Int, kind: DrawKind, round: Int) -> Bool {
  now.draws.size == was.draws.size + 1
    and now.draws.last() is some(draw)
    and (draw.line, draw.kind, draw.round) == (line, kind, round)
    and draw.roster == was.players
    and now.rounds.size == round
    and every at, after in now.rounds {
      if at >= was.rounds.size {
        after.pairings.is_empty()
      } else if at == round - 1 and kind is :full {
        is_all_scrapped(was.rounds[at], after, was.draws.size)
      } else {
        after == was.rounds[at]
      }
    }
}

// A match or a bye seats the players that it names, in the latest round and from the latest draw.
spec fn is_seated(was: Tournament, now: Tournament, name: Str, opponent_name: Name?) -> Bool {
  player = was.player_named(name) else return false
  var opponent: PlayerId? = none
  if opponent_name is some(other) { opponent = was.player_named(other) else return false }
  latest = was.rounds.size - 1
  was.draws.size > 0
    and changes_only_round(was, now, latest)
    and is_table_listed(was.rounds[latest], now.rounds[latest], Pairing {
      draw: was.draws.size - 1,
      player,
      opponent,
    })
}

// If the two had a scored match that was surviving at the latest draw's line, it still counts, with
// all of its history and the draw that it's judged by.
spec fn keeps_scored_match(was: Tournament, now: Tournament, name: Str, other: Str) -> Bool {
  player = was.player_named(name) else return false
  opponent = was.player_named(other) else return false
  before = was.rounds.last() else return false
  after = now.rounds.last() else return false
  every at, pairing in before.pairings {
    was_surviving = pairing.scrapped_by is none or pairing.scrapped_by == was.draws.size - 1
    if is_between(pairing, player, opponent)
        and was_surviving
        and pairing.final_score() is not none {
      after.pairings.get(at) is some(kept)
        and kept.survives()
        and (kept.player, kept.opponent) == (pairing.player, pairing.opponent)
        and (kept.draw, kept.entries) == (pairing.draw, pairing.entries)
    }
  }
}

// The tables that the latest draw has paired or kept are unchanged.
spec fn keeps_listed_tables(was: Tournament, now: Tournament) -> Bool {
  draw = was.draws.size - 1
  before = was.rounds.last() else return false
  after = now.rounds.last() else return false
  every at, pairing in before.pairings {
    if pairing.survives() and (pairing.draw == draw or pairing.kept_by == draw) {
      after.pairings.get(at) == pairing
    }
  }
}

// A score goes to the latest match between the two players in the round that it names. No other
// match changes.
spec fn is_scored(was: Tournament, now: Tournament, line: Int, entered: ScoreLine) -> Bool {
  player = was.player_named(entered.player) else return false
  opponent = was.player_named(entered.opponent) else return false
  if not changes_only_round(was, now, entered.round - 1) { return false }

  before = was.rounds[entered.round - 1].pairings
  after = now.rounds[entered.round - 1].pairings
  at = before.find_last_where(pairing => is_between(pairing, player, opponent)) else return false
  after.size == before.size
    and (every other, pairing in before { other == at or after[other] == pairing })
    and follows_change(before[at], after[at], player, entered.change)
    and is_logged(before[at], after[at], line, was.draws.size)
}

spec fn follows_change(
  was: Pairing,
  now: Pairing,
  first_named: PlayerId,
  change: ScoreChange,
) -> Bool {
  score = now.final_score() else return change is :retract
  match change {
    :result(written) | :correct(written) => is_as_written(was, score, first_named, written)
    :reverse => was.final_score() is some(earlier) and is_mirror(score, earlier)
    :retract => false
  }
}

// The player who is named first gets the games that are written first.
spec fn is_as_written(
  pairing: Pairing,
  score: Score,
  first_named: PlayerId,
  written: Score,
) -> Bool {
  if first_named == pairing.player { score == written } else { is_mirror(score, written) }
}

spec fn is_mirror(a: Score, b: Score) -> Bool {
  a.won == b.lost and a.lost == b.won and a.tied == b.tied
}

// A new score adds one entry, which only later draws can use. A repeated one adds none.
spec fn is_logged(was: Pairing, now: Pairing, line: Int, draws: Int) -> Bool {
  if now.final_score() == was.final_score() { return now.entries == was.entries }
  now.entries.last() is some(entry)
    and now.entries == was.entries + [entry]
    and entry.line == line
    and entry.next_draw == draws
}

spec fn changes_only_round(was: Tournament, now: Tournament, changed: Int) -> Bool {
  now.rounds.size == was.rounds.size
    and 0 <= changed < was.rounds.size
    and every at, round in was.rounds { at == changed or now.rounds[at] == round }
}

// The new list is the one in force, and the earlier ones are kept.
spec fn adds_prize_list(was: Tournament, now: Tournament, line: Int, amounts: [Amount]) -> Bool {
  now.prizes() == amounts
    and now.prize_lists.last() is some(list)
    and now.prize_lists == was.prize_lists + [list]
    and list.line == line
    and list.amounts == amounts
}

// The award goes by the rounds and the list as they are, and players then hold what it gave them.
spec fn is_awarded(was: Tournament, now: Tournament, line: Int) -> Bool {
  award = now.award else return false
  award.line == line
    and award.goes_by(was.rounds, was.prizes())
    and every player: PlayerId { now.cents_held_by(player) == award.given_to(player).units }
}

spec fn changes_only_holding(was: Tournament, now: Tournament, name: Str, cents: Int) -> Bool {
  paid = was.player_named(name) else return false
  every player: PlayerId {
    now.cents_held_by(player) == was.cents_held_by(player) + if player == paid { cents } else { 0 }
  }
}

spec fn Tournament.cents_held_by(self, player: PlayerId) -> Int {
  (@award?.given_to(player).units else 0) + (@net_paid.get(player)?.units else 0)
}
