// Replays the log's events, and keeps all that happened, including what was later undone.
part event_rules

import ./award { Award }
import ./events { DrawKind, Event, Name, RoundNumber, ScoreChange, ScoreLine, name_key }
import ./money { Amount, Money }
import ./pairing { DrawId, Entry, Pairing, PlayerId }
import ./round {
  Round, has_same_matches, is_all_scrapped, is_between, is_table_listed, keeps_past_scores,
}
import ./score { Score }
import ./scorecard { scorecards }
import ./standings { final_standings, only_play_decides_standings }

pub type Status = active | withdrawn | disqualified

pub data Player { name: Name, status: Status = :active }

pub data Draw {
  line: Int,
  kind: DrawKind,
  round: Int,            // This counts from 1, as the log does.
  roster: List<Player>,  // These are the players as they were at the draw.
}

// The player had entered by this draw, and hadn't withdrawn or been disqualified.
pub fn Draw.has_active(self, player: PlayerId) -> Bool {
  player < @roster.size and @roster[player].status is :active
}

pub data PrizeList { line: Int, amounts: List<Amount> }

pub type Tournament {
  pub readonly players: List<Player> = [],
  pub readonly rounds: List<Round> = [],
  pub readonly draws: List<Draw> = [],
  pub readonly prize_lists: List<PrizeList> = [],  // Each replaces the one before it.
  pub readonly award: Award? = none,
  net_paid: Map<PlayerId, Money> = Map(),  // This is what was paid, less what was reclaimed.
  ids: Map<Text, PlayerId> = Map(),
  open_draw: DrawId? = none,  // This is the draw whose tables are being listed.
}
  // A name finds the player who entered under it, and nobody else.
  claim every key, id in @ids { id < @players.size and name_key(@players[id].name) == key }
  claim every id, player in @players { @ids.get(name_key(player.name)) == id }
  // A draw's round and its players are never removed.
  claim every draw in @draws {
    1 <= draw.round <= @rounds.size and draw.roster.size <= @players.size
  }
  // The next draw will see every score that has been entered.
  claim every round in @rounds { round.is_known_by(@draws.size) }
  // Tables are only listed or scrapped by draws that have been made.
  claim every round in @rounds { round.is_drawn_before(@draws.size) }
  // Tables only ever go to the latest draw.
  claim if @open_draw is some(draw) { draw == @draws.size - 1 and @rounds.size > 0 }
  // Money only changes hands after the award, and nobody holds less than nothing.
  claim every player, paid in @net_paid {
    @award is some(award) and award.given_to(player).units + paid.units >= 0
  }

// Returns the latest list, which is empty if there's none.
pub fn Tournament.prizes(self) -> [Amount] {
  if @prize_lists.last() is some(list) { list.amounts } else { [] }
}

pub fn Tournament.awarded_to(self, player: PlayerId) -> Money { @award?.given_to(player) else 0 }

pub fn Tournament.held_by(self, player: PlayerId) -> Money {
  claim result.units == @cents_held_by(player)

  @awarded_to(player) + (@net_paid.get(player) else 0)
}

type Refusal =
  | not_entered(Name)
  | already_entered(Name)
  | already_withdrawn(Name)
  | disqualified(Name)
  | not_paired(round: Int)
  | round_is_over(round: Int)
  | no_open_draw
  | seated_twice(Name)
  | no_such_match(ScoreLine)
  | has_other_score
  | has_no_score
  | already_awarded(line: Int)
  | not_awarded
  | holds_less(name: Name, held: Money)

fn Refusal.message(self) -> Text {
  match self {
    :not_entered(name) => "{name} hasn't entered"
    :already_entered(name) => "{name} has already entered"
    :already_withdrawn(name) => "{name} has already withdrawn"
    :disqualified(name) => "{name} has been disqualified"
    :not_paired(round) => "round {round} hasn't been paired yet"
    :round_is_over(round) => "round {round} can't be paired again after a later round"
    :no_open_draw => "matches and byes have to come straight after a pair or amend line"
    :seated_twice(name) => "{name} is seated twice in this draw"
    :no_such_match(line) => "{line.player} and {line.opponent} weren't paired in round {line.round}"
    :has_other_score => "this match has a different score already, so use correct to change it"
    :has_no_score => "this match has no score to change, so use result to enter one"
    :already_awarded(line) => "the prizes were already awarded at line {line}"
    :not_awarded => "the prizes haven't been awarded yet"
    :holds_less(name, held) => "{name} holds only {held}"
  }
}

pub data BadLine { line: Int, message: Text }

pub fn replay(log: [u8]) -> Tournament {
  // Every line is read, every event is applied, and no refusal is passed over.
  spec lines = (log.strip_prefix("\u{feff}") else log).parts('\n')
  claim if succeeds { events.parse.calls.size == lines.size }
  claim after events.parse returned some(parsed) { Tournament.apply(event: parsed) called }
  claim fails == (events.parse failed _ or Tournament.apply failed _)
  claim if fails BadLine { line, .. } { line == events.parse.calls.size }

  // Each line is read whole and in its turn, and an event is applied under its own line's number.
  claim before events.parse(text) { text == lines[events.parse.calls.size] }
  claim before Tournament.apply(_, line, event) {
    line == events.parse.calls.size and last events.parse returned some(parsed) and parsed == event
  }

  // Nothing but the events changes the tournament, between them or afterward.
  claim before Tournament.apply(tournament) { is_as_last_left(tournament) }
  claim if succeeds { is_as_last_left(result) }

  var tournament = Tournament {}, line = 0
  for text in (log.strip_prefix("\u{feff}") else log).split('\n') {
    invariant is_as_last_left(tournament)

    spec before = tournament
    line += 1
    event = events.parse(text) catch error { fail BadLine { line, message: error.message } }
    if event is some(happened) {
      tournament.apply(line, happened) catch refusal {
        fail BadLine { line, message: refusal.message() }
      }
    }

    // This holds the whole loop to rule 4, and not just `apply`.
    prove keeps_past(before, tournament)

    // And this holds it to rule 10.
    prove before.award is none or identical(tournament.award, before.award)
  }

  tournament
}

// The claims first say what a line does, and then what it leaves alone. The rest give the rules in
// NOTES.md, in their order and in a user's terms. Some of those follow from the first two groups,
// but they stay, since they'd catch a slip that event_rules.stet shared with the code.
fn Tournament.apply(edit self, line: Int, event: Event) {
  // A line is refused only for a reason, and otherwise does what it says.
  claim succeeds == (old self).allows(event)
  claim if succeeds { is_applied(old self, self, line, event) }

  // A draw's list of tables stays open until a line of another kind.
  claim if succeeds {
    (@open_draw is not none) == (event is :draw(_, _) | :seat(_, _))
  }

  // Draws, tables and scores change no player.
  claim if event is :draw(_, _) | :seat(_, _) | :score(_) { @players == old @players }

  // The draws, the prize lists and the payments are each changed only by their own kind of line.
  claim if event is not :draw(_, _) { @draws == old @draws }
  claim if event is not :prizes(_) { @prize_lists == old @prize_lists }
  claim if event is not :pay(_, _) | :reclaim(_, _) { @net_paid == old @net_paid }

  // Rule 2: No score, and no change to a player, ever changes who played whom.
  claim if event is :score(_) | :enter(_) | :withdraw(_) | :disqualify(_) {
    @rounds.size == old @rounds.size
      and every at in 0..@rounds.size { has_same_matches(@rounds[at], (old @rounds)[at]) }
  }

  // Rule 4: A new draw goes by the scores as they stand.
  claim if succeeds and event is :draw(_, _) {
    every round in @rounds {
      every pairing in round.pairings { pairing.score_at(old @draws.size) == pairing.final_score() }
    }
  }

  // No later line changes which scores were in force at it, who was in it, or the tables of a round
  // that's over.
  claim keeps_past(old self, self)

  // Rule 7: Listing a scored match again never costs its players their score.
  claim if succeeds and event is :seat(name, some(other)) {
    keeps_scored_match(old self, self, name, other)
  }

  // Nor can the rest of that draw take it away, or any other table that the draw has listed.
  claim if succeeds and event is :seat(_, _) { keeps_listed_tables(old self, self) }

  // Rule 10: An award goes by the final places that the log would give if it ended here.
  claim if succeeds and event is :award {
    @award is some(award)
      and identical(award.standings, final_standings(old self, scorecards(old self)))
  }

  // No other line makes an award, and no line at all changes one.
  claim if event is not :award or old @award is not none { identical(@award, old @award) }

  // Rule 11: Prizes and payments leave alone all that points and places are worked out from.
  claim if event is :prizes(_) | :award | :pay(_, _) | :reclaim(_, _) {
    identical(@players, old @players) and identical(@rounds, old @rounds)
  }

  // Rule 12: No line undoes a disqualification.
  claim every id, player in old @players {
    if player.status is :disqualified { @players.get(id) == player }
  }

  // Rule 13: A disqualification leaves alone all that points and tiebreaks are worked out from.
  claim if event is :disqualify(_) {
    identical(@rounds, old @rounds) and @players.size == old @players.size
  }

  if event is not :seat(_, _) { @open_draw = none }

  // Closing the list changes no standings, so an award still goes by those from before its line.
  proof only_play_decides_standings(old self, self)

  match event {
    :enter(name) => @enter(name)
    :withdraw(name) => @withdraw(name)
    :disqualify(name) => @disqualify(name)
    :draw(kind, round) => @start_draw(line, kind, round)
    :seat(player, opponent) => @seat(player, opponent)
    :score(score_line) => @change_score(line, score_line)
    :prizes(amounts) => @prize_lists.push(PrizeList { line, amounts })
    :award => @hand_out_prizes(line)
    :pay(amount, name) => @pay(amount, name)
    :reclaim(amount, name) => @reclaim(amount, name)
  }
}

fn Tournament.id_of(self, name: Str) -> PlayerId {
  @ids.get(name_key(name)) else fail Refusal.not_entered(name)
}

// A player who has withdrawn may come back.
fn Tournament.enter(edit self, name: Str) {
  key = name_key(name)
  if @ids.get(key) is some(id) {
    match @players[id].status {
      :active => fail Refusal.already_entered(name)
      :withdrawn => @players[id].status = :active
      :disqualified => fail Refusal.disqualified(name)
    }
  } else {
    @ids[key] = @players.size
    @players.push(Player { name })
  }
}

fn Tournament.withdraw(edit self, name: Str) {
  id = @id_of(name)
  match @players[id].status {
    :active => @players[id].status = :withdrawn
    :withdrawn => fail Refusal.already_withdrawn(name)
    :disqualified => fail Refusal.disqualified(name)
  }
}

fn Tournament.disqualify(edit self, name: Str) {
  id = @id_of(name)
  if @players[id].status is :disqualified { fail Refusal.disqualified(name) }
  @players[id].status = :disqualified
}

fn Tournament.start_draw(edit self, line: Int, kind: DrawKind, round: RoundNumber) {
  claim if succeeds { is_drawn(old self, self, line, kind, round) }

  draw = @draws.size
  latest = @rounds.size
  if round < latest { fail Refusal.round_is_over(round) }
  if round == latest {
    if kind is :full { @rounds[latest - 1].scrap_all(draw) }
  } else if round == latest + 1 and kind is :full {
    @rounds.push(Round())
  } else {
    fail Refusal.not_paired(latest + 1)
  }

  @draws.push(Draw { line, kind, round, roster: @players })
  @open_draw = draw
}

fn Tournament.seat(edit self, name: Str, opponent_name: Name?) {
  claim if succeeds { is_seated(old self, self, name, opponent_name) }

  draw = @open_draw else fail Refusal.no_open_draw
  player = @id_of(name)
  opponent = opponent_name.map(other => @id_of(other))

  edit round = @rounds[@rounds.size - 1]
  round.unseat(draw, player)
  if opponent is some(other) { round.unseat(draw, other) }
  round.seat(draw, player, opponent) catch seated {
    fail Refusal.seated_twice(@players[seated.player].name)
  }
}

fn Tournament.change_score(edit self, line: Int, entered: ScoreLine) {
  claim if succeeds { is_scored(old self, self, line, entered) }

  player = @id_of(entered.player)
  opponent = @id_of(entered.opponent)
  edit round = @rounds.get(entered.round - 1) else fail Refusal.not_paired(entered.round)
  at = round.find_match(player, opponent) else fail Refusal.no_such_match(entered)
  score = changed_score(round.pairings[at], player, entered.change)

  // A slip that's entered twice isn't a correction.
  if score != round.pairings[at].final_score() {
    round.record(at, Entry { line, next_draw: @draws.size, score })
  }
}

// Returns the match's score after a change that names `player` first.
fn changed_score(pairing: Pairing, player: PlayerId, change: ScoreChange) -> Score? {
  current = pairing.final_score() else {
    :result(score) = change else fail Refusal.has_no_score
    return pairing.from_side_of(player, score)
  }

  match change {
    :result(score) if pairing.from_side_of(player, score) == current => current
    :result(_) => fail Refusal.has_other_score
    :correct(score) => pairing.from_side_of(player, score)
    :reverse => current.flipped()
    :retract => none
  }
}

fn Tournament.hand_out_prizes(edit self, line: Int) {
  claim if succeeds { is_awarded(old self, self, line) }

  if @rounds.is_empty() { fail Refusal.not_paired(1) }
  if @award is some(earlier) { fail Refusal.already_awarded(earlier.line) }
  @award = Award(self, line)
}

fn Tournament.pay(edit self, amount: Amount, name: Str) {
  claim if succeeds { changes_only_holding(old self, self, name, amount.units) }

  if @award is none { fail Refusal.not_awarded }
  player = @id_of(name)
  @net_paid.get_or_insert(player, 0) += amount
}

fn Tournament.reclaim(edit self, amount: Amount, name: Str) {
  claim if succeeds { changes_only_holding(old self, self, name, -amount.units) }

  if @award is none { fail Refusal.not_awarded }
  player = @id_of(name)
  if amount > @held_by(player) { fail Refusal.holds_less(name, @held_by(player)) }
  @net_paid.get_or_insert(player, 0) -= amount
}
