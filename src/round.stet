// All the pairings that were ever drawn for one round, and which of them survive.
import ./pairing { DrawId, Entry, Pairing, PlayerId, View }

pub type Round { pub readonly pairings: List<Pairing> }
  // Nobody has more than one surviving match or bye.
  claim every player: PlayerId { @pairings.count(pairing => holds(pairing, player)) <= 1 }
  // Nobody plays against themselves.
  claim every pairing in @pairings { pairing.opponent != pairing.player }
  // A player only gets a new table once their earlier ones are scrapped.
  claim every at, pairing in @pairings {
    every earlier in 0..at {
      if share_player(@pairings[earlier], pairing) {
        @pairings[earlier].was_scrapped_as_of(pairing.draw)
      }
    }
  }
  // No draw scraps a table that it has paired itself.
  claim every pairing in @pairings {
    pairing.draw <= pairing.last_draw() and not pairing.was_scrapped_as_of(pairing.draw)
  }

pub data AlreadySeated { player: PlayerId }

fn holds(pairing: Pairing, player: PlayerId) -> Bool {
  pairing.survives() and pairing.seats(player)
}

spec fn share_player(a: Pairing, b: Pairing) -> Bool {
  a.seats(b.player) or b.opponent is some(other) and a.seats(other)
}

// The same people met, from the same draws, and the same pairings survive. Only scores may differ.
pub spec fn has_same_matches(a: Round, b: Round) -> Bool {
  a.pairings.size == b.pairings.size and every at in 0..a.pairings.size {
    Pairing { ..a.pairings[at], entries: [] } == Pairing { ..b.pairings[at], entries: [] }
  }
}

// Every pairing of `was` is still in `now`, with the same score at each of the first `draws` draws.
pub spec fn keeps_past_scores(was: Round, now: Round, draws: Int) -> Bool {
  was.pairings.size <= now.pairings.size and every at, pairing in was.pairings {
    every draw: DrawId {
      if draw < draws { now.pairings[at].score_at(draw) == pairing.score_at(draw) }
    }
  }
}

// Every score of the round was entered before this draw.
pub spec fn Round.is_known_by(self, draw: Int) -> Bool {
  every pairing in @pairings {
    every entry in pairing.entries { entry.next_draw <= draw }
  }
}

// Only draws before this one have listed or scrapped the round's tables.
pub spec fn Round.is_drawn_before(self, draw: Int) -> Bool {
  every pairing in @pairings {
    pairing.last_draw() < draw and if pairing.scrapped_by is some(scrapper) { scrapper < draw }
  }
}

// The pairing after a draw has scrapped it. One that was scrapped already stays as it was.
spec fn scrapped(pairing: Pairing, draw: DrawId) -> Pairing {
  if pairing.scrapped_by is none { Pairing { ..pairing, scrapped_by: draw } } else { pairing }
}

// The draw has scrapped every table, and changed nothing else.
pub spec fn is_all_scrapped(was: Round, now: Round, draw: DrawId) -> Bool {
  now.pairings.size == was.pairings.size
    and every at, pairing in was.pairings { now.pairings[at] == scrapped(pairing, draw) }
}

// A match that stands is the only table to change. Anything else that a draw lists is a new table.
pub spec fn is_table_listed(was: Round, now: Round, listed: Pairing) -> Bool {
  if not was.pairings.any(pairing => stands(pairing, listed)) {
    return is_table_added(was, now, listed)
  }

  now.pairings.size == was.pairings.size and every at, pairing in was.pairings {
    now.pairings[at] == if stands(pairing, listed) { kept(pairing, listed.draw) } else { pairing }
  }
}

// The draw lists a match again that has a score, and that no earlier draw scrapped.
spec fn stands(pairing: Pairing, listed: Pairing) -> Bool {
  listed.opponent is some(opponent)
    and is_between(pairing, listed.player, opponent)
    and pairing.final_score() is not none
    and (pairing.survives() or pairing.scrapped_by == listed.draw)
}

spec fn kept(pairing: Pairing, draw: DrawId) -> Pairing {
  Pairing { ..pairing, kept_by: draw, scrapped_by: none }
}

// The round has one new table. Those that earlier draws gave its players are scrapped, and no
// other.
spec fn is_table_added(was: Round, now: Round, added: Pairing) -> Bool {
  now.pairings.size == was.pairings.size + 1
    and now.pairings[was.pairings.size] == added
    and every at, pairing in was.pairings {
      is_replaced = share_player(pairing, added) and pairing.last_draw() < added.draw
      now.pairings[at] == if is_replaced { scrapped(pairing, added.draw) } else { pairing }
    }
}

pub spec fn is_between(pairing: Pairing, a: PlayerId, b: PlayerId) -> Bool {
  pairing.player == a and pairing.opponent == b or pairing.player == b and pairing.opponent == a
}

pub fn Round.new() -> Round { Round { pairings: [] } }

fn Round.is_seated(self, player: PlayerId) -> Bool {
  @pairings.any(pairing => holds(pairing, player))
}

// The player had a table once this draw was made, or was given one by a later draw.
pub fn Round.had_seat_after(self, draw: DrawId, player: PlayerId) -> Bool {
  @pairings.any(pairing => pairing.seats(player) and not pairing.was_scrapped_as_of(draw))
}

// Returns the player's surviving match or bye.
pub fn Round.pairing_of(self, player: PlayerId) -> Pairing? {
  claim if result is some(found) { @pairings.has(found) and holds(found, player) }
  claim every pairing in @pairings {
    if holds(pairing, player) { result == pairing }
  }

  @pairings.first_where(pairing => holds(pairing, player))
}

// What all of the surviving tables give the player. At most one of them gives anything.
pub spec fn Round.points_of(self, player: PlayerId, view: View) -> Int {
  claim result == (@pairing_of(player)?.points_for(player, view) else 0)

  @pairings
    .filter(pairing => holds(pairing, player))
    .sum(pairing => pairing.points_for(player, view))
}

// Adds a match, or a bye if there's no opponent. But if this same draw has scrapped a scored match
// between the two, that match stands after all.
pub fn Round.seat(edit self, draw: DrawId, player: PlayerId, opponent: PlayerId?) {
  proved require @is_drawn_before(draw + 1)

  // Players who are free can always be seated, and that disturbs nobody else.
  claim fails
    == ((old self).is_seated(player)
      or opponent is some(other) and (other == player or (old self).is_seated(other)))
  claim if succeeds {
    is_table_listed(old self, self, Pairing { draw, player, opponent })
  }

  claim if fails { self == old self }

  if @is_seated(player) { fail AlreadySeated { player } }
  if opponent is some(other) and (other == player or @is_seated(other)) {
    fail AlreadySeated { player: other }
  }

  if opponent is some(other) and @find_match(player, other) is some(at) {
    edit earlier = @pairings[at]
    if earlier.scrapped_by == draw and earlier.final_score() is not none {
      earlier.scrapped_by = none
      earlier.kept_by = draw
      return
    }
  }

  @pairings.push(Pairing { draw, player, opponent })
}

pub fn Round.scrap_all(edit self, draw: DrawId) {
  proved require @is_drawn_before(draw)
  claim is_all_scrapped(old self, self, draw)

  for edit pairing in @pairings {
    if pairing.survives() { pairing.scrapped_by = draw }
  }
}

// Scraps the player's match or bye, if there is one and this draw hasn't listed it.
pub fn Round.unseat(edit self, draw: DrawId, player: PlayerId) {
  claim @pairings.size == old @pairings.size
  claim every at, was in old @pairings {
    @pairings[at]
      == if was.seats(player) and was.last_draw() < draw { scrapped(was, draw) } else { was }
  }

  edit pairing = @pairings.first_where(each => holds(each, player)) else return
  if pairing.last_draw() < draw { pairing.scrapped_by = draw }
}

// Returns the position of the latest match between two players, even if it was scrapped.
pub fn Round.find_match(self, player: PlayerId, opponent: PlayerId) -> Int? {
  claim result == @pairings.find_last_where(pairing => is_between(pairing, player, opponent))

  // A scrapped match never takes the score of one that survives.
  claim every at, pairing in @pairings {
    if pairing.survives() and is_between(pairing, player, opponent) { result == at }
  }

  if player == opponent { return none }
  @pairings.find_last_where(pairing => pairing.seats(player) and pairing.seats(opponent))
}

pub fn Round.record(edit self, at: Int, entry: Entry) {
  require 0 <= at < @pairings.size
  claim has_same_matches(self, old self)
  claim keeps_past_scores(old self, self, entry.next_draw)
  claim every other, was in old @pairings {
    @pairings[other].entries == if other == at { was.entries + [entry] } else { was.entries }
  }

  @pairings[at].entries.push(entry)
}
