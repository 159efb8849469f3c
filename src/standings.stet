// Ranks players by points, and then by tiebreaks.
part proofs/standings

import ./fraction { Fraction, exceeds_is_an_order, mean }
import ./pairing { DrawId, Outcome, PlayerId, View }
import ./round { Round, has_same_matches, keeps_past_scores }
import ./score { Score, points_for_tie, points_for_win }
import ./scorecard { Scorecard, are_cards_of, outcomes_of, pairings_of, points_in, scorecards }
import ./sharing { are_places }
import ./tournament { Player, Tournament, keeps_past }

// These are in the order in which they apply.
pub table Tiebreak     | heading: Str {
  opponents_match_wins | "OMW%"
  game_wins            | "GW%"
  opponents_game_wins  | "OGW%"
}

// A rate is none if there's no score to base it on.
data WinRates { matches: Fraction?, games: Fraction? }

pub type Standing {
  pub readonly player: PlayerId,
  pub readonly place: Int?,  // A disqualified player has none.
  pub readonly points: Int,
  own: WinRates,
  opponents: WinRates,
}

pub fn Standing.tiebreak(self, tiebreak: Tiebreak) -> Fraction? {
  match tiebreak {
    :opponents_match_wins => @opponents.matches
    :game_wins => @own.games
    :opponents_game_wins => @opponents.games
  }
}

pub fn final_standings(tournament: Tournament, cards: [Scorecard]) -> List<Standing> {
  proved require are_cards_of(cards, tournament)
  claim has_each_player_once(result, tournament.players.size) and is_placed_in_order(result)
  claim is_numbered(result) and places_all_but_disqualified(result, tournament.players)

  // Each surviving match counts once, at its last score.
  claim every standing in result {
    standing.points == points_in(tournament.rounds, standing.player, :final)
  }

  rank(tournament.players, cards, :final)
}

// The final standings go by the tables, the number of players and who is disqualified alone, so
// prizes can't reach them.
pub proof fn only_play_decides_standings(a: Tournament, b: Tournament) {
  require identical(a.rounds, b.rounds),
    disqualifications(a.players) == disqualifications(b.players)
  claim identical(final_standings(a, scorecards(a)), final_standings(b, scorecards(b)))
}

// Whoever is disqualified, the same tables give everyone the same points and tiebreaks.
pub proof fn disqualifying_changes_no_merit(a: Tournament, b: Tournament) {
  require identical(a.rounds, b.rounds), a.players.size == b.players.size
  claim have_same_merits(final_standings(a, scorecards(a)), final_standings(b, scorecards(b)))
}

// Ranks the players who had entered by a draw, on the earlier rounds' scores as they stood then.
pub fn rank_at_draw(tournament: Tournament, cards: [Scorecard], id: DrawId) -> List<Standing> {
  proved require are_cards_of(cards, tournament) and id < tournament.draws.size
  claim has_each_player_once(result, tournament.draws[id].roster.size)
    and is_placed_in_order(result)
  claim places_all_but_disqualified(result, tournament.draws[id].roster)
  claim every standing in result {
    earlier = tournament.rounds[..tournament.draws[id].round - 1]
    standing.points == points_in(earlier, standing.player, :at_draw(id))
  }

  rank_outcomes(
    outcomes_at_draw(tournament, cards, id),
    disqualifications(tournament.draws[id].roster),
  )
}

// Nothing that's logged after a draw changes its standings, down to the last tiebreak.
pub proof fn past_standings_never_change(was: Tournament, now: Tournament, id: DrawId) {
  require keeps_past(was, now), id < was.draws.size
  claim identical(rank_at_draw(now, scorecards(now), id), rank_at_draw(was, scorecards(was), id))

  earlier = was.draws[id].round - 1
  prove every player: PlayerId {
    identical(
      outcomes_in(now.rounds[..earlier], player, :at_draw(id)),
      outcomes_in(was.rounds[..earlier], player, :at_draw(id)),
    )
  } by {
    outcomes_are_kept(was.rounds[..earlier], now.rounds[..earlier], player, id)
  }

  prove identical(
    outcomes_at_draw(now, scorecards(now), id),
    outcomes_at_draw(was, scorecards(was), id),
  )
}

fn outcomes_at_draw(tournament: Tournament, cards: [Scorecard], id: DrawId) -> List<List<Outcome>> {
  proved require are_cards_of(cards, tournament) and id < tournament.draws.size
  claim result.size == tournament.draws[id].roster.size
  claim every player, outcomes in result {
    identical(
      outcomes,
      outcomes_in(tournament.rounds[..tournament.draws[id].round - 1], player, :at_draw(id)),
    )
  }

  draw = tournament.draws[id]
  List.filled_by(draw.roster.size, player => {
    prove cards[player].follows_before(tournament.rounds, draw.round)
    cards[player].before_round(draw.round).outcomes(:at_draw(id))
  })
}

spec fn outcomes_in(rounds: [Round], player: PlayerId, view: View) -> [Outcome] {
  claim result.sum(outcome => Int(outcome.score.points())) == points_in(rounds, player, view)

  outcomes_of(pairings_of(rounds, player), player, view)
}

// Takes cards in the order of their ids, and returns the best player first. Players who are level
// on everything share a place, and stay in the order in which they entered. The disqualified come
// last, in that order too.
pub fn rank(players: [Player], cards: [Scorecard], view: View) -> List<Standing> {
  require players.size == cards.size
  claim has_each_player_once(result, cards.size)
  claim every standing in result { standing.points == cards[standing.player].points(view) }
  claim is_placed_in_order(result) and is_numbered(result)
  claim places_all_but_disqualified(result, players)

  // Nobody is placed below, or level with, a player who has fewer points.
  claim every a in result {
    every b in result {
      if a.points > b.points and (a.place, b.place) is (some(ours), some(theirs)) { ours < theirs }
    }
  }

  rank_outcomes(cards.map(card => card.outcomes(view)), disqualifications(players))
}

fn disqualifications(players: [Player]) -> List<Bool> {
  players.map(player => player.status is :disqualified)
}

// This sees no history, so a score that isn't in the view can't reach a place or a tiebreak.
fn rank_outcomes(outcomes: [List<Outcome>], is_disqualified: [Bool]) -> List<Standing> {
  require is_disqualified.size == outcomes.size
  claim has_each_player_once(result, outcomes.size)
  claim every standing in result { standing.points == total_points(outcomes[standing.player]) }
  claim is_placed_in_order(result) and is_numbered(result)
  claim every standing in result { (standing.place is none) == is_disqualified[standing.player] }

  // The tiebreaks come from the outcomes alone, whoever is disqualified.
  claim every standing in result {
    own = outcomes[standing.player]
    standing.own == win_rates(own)
      and standing.opponents == opponents_win_rates(own, outcomes.map(each => win_rates(each)))
  }

  rates = outcomes.map(each => win_rates(each))
  var standings = List.filled_by(outcomes.size, player => Standing {
    player,
    place: if is_disqualified[player] { none } else { 1 },
    points: total_points(outcomes[player]),
    own: rates[player],
    opponents: opponents_win_rates(outcomes[player], rates),
  })

  sort_best_first(edit standings)
  assign_places(edit standings)
  standings
}

fn sort_best_first(edit standings: [Standing]) {
  claim is_permutation(standings, old standings) and standings.sorted(belongs_before)

  // The sort only promises an order if every comparison has an answer.
  prove every a in standings {
    every b in standings { is_listed_before(a, b) returns _ }
  }

  // The answers also have to agree.
  proof can_be_sorted(standings)
  standings.sort_with(is_listed_before)
}

// Numbers those who have a place, whatever it was. The others are left without one.
fn assign_places(edit standings: [Standing]) {
  proved require standings.sorted(belongs_before)
  claim every at, was in old standings {
    identical(standings[at], Standing { ..was, place: standings[at].place })
      and (standings[at].place is none) == (was.place is none)
  }

  claim is_placed_in_order(standings) and is_numbered(standings)

  for at in 0..standings.size {
    invariant every done in 0..at {
      if standings[done].place is some(place) { is_place_of(old standings, done, place) }
    }

    if standings[at].place is none { continue }

    proof place_follows_previous(old standings, at)
    prove every before in 0..at { standings[before].place is not none }
    is_level = at > 0 and not is_ahead(standings[at - 1], standings[at])
    standings[at].place = if is_level { standings[at - 1].place } else { at + 1 }
  }
}

spec fn has_each_player_once(standings: [Standing], players: Int) -> Bool {
  standings.size == players
    and (every standing in standings { standing.player < players })
    and standings.all_distinct(standing => standing.player)
}

pub spec fn places_all_but_disqualified(standings: [Standing], players: [Player]) -> Bool {
  every standing in standings {
    players.get(standing.player) is some(player)
      and (standing.place is none) == (player.status is :disqualified)
  }
}

spec fn have_same_merits(ours: [Standing], theirs: [Standing]) -> Bool {
  every a in ours {
    every b in theirs {
      if a.player == b.player {
        a.points == b.points and every each: Tiebreak { a.tiebreak(each) == b.tiebreak(each) }
      }
    }
  }
}

// Those who have no place come after all the others, in the order in which they entered.
spec fn is_placed_in_order(standings: [Standing]) -> Bool {
  every at, standing in standings {
    if standing.place is some(place) {
      is_place_of(standings, at, place)
    } else {
      every later in at + 1..standings.size {
        standings[later].place is none and standing.player <= standings[later].player
      }
    }
  }
}

pub spec fn is_numbered(standings: [Standing]) -> Bool {
  are_places(standings.map(standing => standing.place))
}

// Whoever is in place n is outranked by the first n - 1 players of the list, who all have a place,
// and by nobody else who has one.
spec fn is_place_of(standings: [Standing], at: Int, place: Int) -> Bool {
  1 <= place <= at + 1 <= standings.size and every other, rival in standings {
    (rival.place is not none and outranks(rival, standings[at])) == (other < place - 1)
  }
}

fn is_listed_before(a: Standing, b: Standing) -> Bool {
  claim result == belongs_before(a, b)
  claim never panics except ["deep recursion"]
  claim terminates

  match (a.place, b.place) {
    (some(_), some(_)) => is_ahead(a, b)
    (some(_), none) => true
    (none, some(_)) => false
    (none, none) => a.player < b.player
  }
}

spec fn belongs_before(a: Standing, b: Standing) -> Bool {
  if b.place is none { return a.place is not none or a.player < b.player }
  a.place is not none and outranks(a, b)
}

fn is_ahead(a: Standing, b: Standing) -> Bool {
  claim result == outranks(a, b)
  claim never panics except ["deep recursion"]
  claim terminates

  if a.points != b.points { return a.points > b.points }
  for tiebreak in Tiebreak.all {
    match (a.tiebreak(tiebreak), b.tiebreak(tiebreak)) {
      (some(ours), some(theirs)) if ours != theirs => {
        order = ours.compare(theirs)
        if order != 0 { return order > 0 }
      }
      (some(_), none) => return true
      (none, some(_)) => return false
      else => {}
    }
  }

  false
}

// Points decide, and then OMW%, GW% and OGW%.
spec fn outranks(a: Standing, b: Standing) -> Bool {
  opaque
  if a.points != b.points { return a.points > b.points }
  if is_better(a.opponents.matches, b.opponents.matches) { return true }
  if is_better(b.opponents.matches, a.opponents.matches) { return false }
  if is_better(a.own.games, b.own.games) { return true }
  if is_better(b.own.games, a.own.games) { return false }
  is_better(a.opponents.games, b.opponents.games)
}

// A missing rate ranks last.
spec fn is_better(a: Fraction?, b: Fraction?) -> Bool {
  ours = a else return false
  theirs = b else return true
  ours.exceeds(theirs)
}

fn total_points(outcomes: [Outcome]) -> Int { outcomes.sum(outcome => Int(outcome.score.points())) }

fn win_rates(outcomes: [Outcome]) -> WinRates {
  scores = outcomes.map(outcome => outcome.score)
  game_points =
    scores.sum(score => Int(score.won) * points_for_win + Int(score.tied) * points_for_tie)
  games = scores.sum(score => Int(score.won) + score.lost + score.tied)
  WinRates {
    matches: win_rate(total_points(outcomes), scores.size),
    games: win_rate(game_points, games),
  }
}

// By the usual tournament rule, no rate counts for less than a third, which limits the harm of
// meeting a player who lost everything.
fn win_rate(points: Int, played: Int) -> Fraction? {
  if played == 0 { return none }
  possible = played * points_for_win
  if points * 3 < possible { Fraction(1, 3) } else { Fraction(points, possible) }
}

fn opponents_win_rates(outcomes: [Outcome], rates: [WinRates]) -> WinRates {
  opponents = outcomes.filter_map(outcome => outcome.opponent)
  WinRates {
    matches: mean(opponents.filter_map(opponent => rates[opponent].matches)),
    games: mean(opponents.filter_map(opponent => rates[opponent].games)),
  }
}
