// All the pairings that were ever drawn for one round, and which of them survive.
import ./pairing { DrawId, Entry, Pairing, PlayerId, View }

pub type Round { pub readonly pairings: List<Pairing> }
  // Nobody has more than one surviving match or bye.
  claim every player: PlayerId { @pairings.count(pairing => holds(pairing, player)) <= 1 }
  // Nobody plays against themselves.
  claim every pairing in @pairings { pairing.opponent != pairing.player }
  // A player's surviving table is the last one that they were given.
  claim every at, pairing in @pairings {
    every earlier in 0..at {
      not (@pairings[earlier].survives() and share_player(@pairings[earlier], pairing))
    }
  }

pub data AlreadySeated { player: PlayerId }

fn holds(pairing: Pairing, player: PlayerId) -> Bool {
  pairing.survives() and pairing.seats(player)
}

spec fn share_player(a: Pairing, b: Pairing) -> Bool {
  a.seats(b.player) or b.opponent is some(other) and a.seats(other)
}

// The same people met, from the same draws, and the same pairings survive. Only scores may differ.
pub spec fn has_same_matches(a: Round, b: Round) -> Bool {
  a.pairings.size == b.pairings.size and every at in 0..a.pairings.size {
    Pairing { ..a.pairings[at], entries: [] } == Pairing { ..b.pairings[at], entries: [] }
  }
}

// Every pairing of `was` is still in `now`, with the same score at each of the first `draws` draws.
pub spec fn keeps_past_scores(was: Round, now: Round, draws: Int) -> Bool {
  was.pairings.size <= now.pairings.size and every at, pairing in was.pairings {
    every draw: DrawId {
      if draw < draws { now.pairings[at].score_at(draw) == pairing.score_at(draw) }
    }
  }
}

// Every score of the round was entered before this draw.
pub spec fn Round.is_known_by(self, draw: Int) -> Bool {
  every pairing in @pairings {
    every entry in pairing.entries { entry.next_draw <= draw }
  }
}

// The pairing after a draw has scrapped it. One that was scrapped already stays as it was.
spec fn scrapped(pairing: Pairing, draw: DrawId) -> Pairing {
  if pairing.scrapped_by is none { Pairing { ..pairing, scrapped_by: draw } } else { pairing }
}

// The draw has scrapped every table, and changed nothing else.
pub spec fn is_all_scrapped(was: Round, now: Round, draw: DrawId) -> Bool {
  now.pairings.size == was.pairings.size
    and every at, pairing in was.pairings { now.pairings[at] == scrapped(pairing, draw) }
}

// The round has one new table. Those that earlier draws gave its players are scrapped, and no
// other.
pub spec fn is_table_added(was: Round, now: Round, added: Pairing) -> Bool {
  now.pairings.size == was.pairings.size + 1
    and now.pairings[was.pairings.size] == added
    and every at, pairing in was.pairings {
      is_replaced = share_player(pairing, added) and pairing.draw < added.draw
      now.pairings[at] == if is_replaced { scrapped(pairing, added.draw) } else { pairing }
    }
}

pub spec fn is_between(pairing: Pairing, a: PlayerId, b: PlayerId) -> Bool {
  pairing.player == a and pairing.opponent == b or pairing.player == b and pairing.opponent == a
}

pub fn Round.new() -> Round { Round { pairings: [] } }

fn Round.is_seated(self, player: PlayerId) -> Bool {
  @pairings.any(pairing => holds(pairing, player))
}

// The player had a table once this draw was made, or was given one by a later draw.
pub fn Round.had_seat_after(self, draw: DrawId, player: PlayerId) -> Bool {
  @pairings.any(pairing => {
    pairing.seats(player) and not (pairing.scrapped_by is some(scrapper) and scrapper <= draw)
  })
}

// Returns the player's surviving match or bye.
pub fn Round.pairing_of(self, player: PlayerId) -> Pairing? {
  claim if result is some(found) { @pairings.has(found) and holds(found, player) }
  claim every pairing in @pairings {
    if holds(pairing, player) { result == pairing }
  }

  @pairings.first_where(pairing => holds(pairing, player))
}

// What all of the surviving tables give the player. At most one of them gives anything.
pub spec fn Round.points_of(self, player: PlayerId, view: View) -> Int {
  claim result == (@pairing_of(player)?.points_for(player, view) else 0)

  @pairings
    .filter(pairing => holds(pairing, player))
    .sum(pairing => pairing.points_for(player, view))
}

// Adds a match, or a bye if there's no opponent.
pub fn Round.seat(edit self, draw: DrawId, player: PlayerId, opponent: PlayerId?) {
  // Players who are free can always be seated, and that disturbs nobody else.
  claim fails
    == ((old self).is_seated(player)
      or opponent is some(other) and (other == player or (old self).is_seated(other)))
  claim if succeeds {
    @pairings == old @pairings + [Pairing { draw, player, opponent }]
  }

  if @is_seated(player) { fail AlreadySeated { player } }
  if opponent is some(other) and (other == player or @is_seated(other)) {
    fail AlreadySeated { player: other }
  }

  @pairings.push(Pairing { draw, player, opponent })
}

pub fn Round.scrap_all(edit self, draw: DrawId) {
  claim is_all_scrapped(old self, self, draw)

  for edit pairing in @pairings {
    if pairing.survives() { pairing.scrapped_by = draw }
  }
}

// Scraps the match or bye that an earlier draw gave the player, if there is one.
pub fn Round.unseat(edit self, draw: DrawId, player: PlayerId) {
  claim @pairings.size == old @pairings.size
  claim every at, was in old @pairings {
    @pairings[at] == if was.seats(player) and was.draw < draw { scrapped(was, draw) } else { was }
  }

  edit pairing = @pairings.first_where(each => holds(each, player)) else return
  if pairing.draw < draw { pairing.scrapped_by = draw }
}

// Returns the position of the latest match between two players, even if it was scrapped.
pub fn Round.find_match(self, player: PlayerId, opponent: PlayerId) -> Int? {
  claim result == @pairings.find_last_where(pairing => is_between(pairing, player, opponent))

  // A scrapped match never takes the score of one that survives.
  claim every at, pairing in @pairings {
    if pairing.survives() and is_between(pairing, player, opponent) { result == at }
  }

  if player == opponent { return none }
  @pairings.find_last_where(pairing => pairing.seats(player) and pairing.seats(opponent))
}

pub fn Round.record(edit self, at: Int, entry: Entry) {
  require 0 <= at < @pairings.size
  claim has_same_matches(self, old self)
  claim keeps_past_scores(old self, self, entry.next_draw)
  claim every other, was in old @pairings {
    @pairings[other].entries == if other == at { was.entries + [entry] } else { was.entries }
  }

  @pairings[at].entries.push(entry)
}
