// One match or bye, with every score that was ever entered for it.
import ./score { Points, Score, bye_score }

pub type PlayerId = Size  // Players are numbered from 0, in the order in which they entered.
pub type DrawId = Size    // So are the draws, through the whole tournament.

pub data Entry {
  line: Int,
  next_draw: DrawId,  // This is the first draw that could have used the entry.
  score: Score?,      // This is from `player`'s side. It's none if the score was retracted.
}

pub data Pairing {
  draw: DrawId,  // This is the draw that first paired it, and that it's judged by.
  player: PlayerId,
  opponent: PlayerId?,      // A bye has none.
  kept_by: DrawId? = none,  // This is the last of the later draws that it stood through.
  scrapped_by: DrawId? = none,
  entries: List<Entry> = [],
}

// Which of a match's scores to go by.
pub type View = at_draw(DrawId) | first_entered | final

// How a match or a bye went for one of its players.
pub data Outcome { opponent: PlayerId?, score: Score }

pub fn Pairing.survives(self) -> Bool { @scrapped_by is none }

// This draw or an earlier one scrapped it.
pub fn Pairing.was_scrapped_as_of(self, draw: DrawId) -> Bool {
  @scrapped_by is some(scrapper) and scrapper <= draw
}

// Returns the latest draw that listed this table.
pub fn Pairing.last_draw(self) -> DrawId { @kept_by else @draw }

pub fn Pairing.seats(self, player: PlayerId) -> Bool { @player == player or @opponent == player }

pub fn Pairing.players(self) -> List<PlayerId> {
  claim every player: PlayerId { result.has(player) == @seats(player) }

  if @opponent is some(opponent) { [@player, opponent] } else { [@player] }
}

// A result was entered for it at some time, even if that was retracted.
pub fn Pairing.had_result(self) -> Bool { not @entries.is_empty() }

// Its score was changed or retracted. Repeating a score adds no entry, so that doesn't count.
pub fn Pairing.was_corrected(self) -> Bool { @entries.size > 1 }

// The entry at this position was the last one before the draw.
pub spec fn Pairing.is_in_force(self, at: Int, draw: DrawId) -> Bool {
  @entries.get(at) is some(entry)
    and entry.next_draw <= draw
    and every later in at + 1..@entries.size { @entries[later].next_draw > draw }
}

// Returns the score that was in force when a draw was made.
pub fn Pairing.score_at(self, draw: DrawId) -> Score? {
  claim if @opponent is not none and @entries.all(entry => entry.next_draw > draw) {
    result is none
  }

  claim every at, entry in @entries {
    if @opponent is not none and @is_in_force(at, draw) { result == entry.score }
  }

  if @opponent is none { return bye_score }
  @entries.last_where(entry => entry.next_draw <= draw)?.score
}

fn Pairing.first_score(self) -> Score? {
  if @opponent is none { return bye_score }
  @entries.first()?.score
}

pub fn Pairing.final_score(self) -> Score? {
  if @opponent is none { return bye_score }
  @entries.last()?.score
}

// Returns none if the table has no score, or was scrapped.
pub fn Pairing.counted_score(self) -> Score? {
  if @survives() { @final_score() } else { none }
}

// Turns a score from the table's side to that of one of its players, or back.
pub fn Pairing.from_side_of(self, player: PlayerId, score: Score) -> Score {
  if player == @player { score } else { score.flipped() }
}

fn Pairing.score_for(self, player: PlayerId, view: View) -> Score? {
  score = match view {
    :at_draw(draw) => @score_at(draw)
    :first_entered => @first_score()
    :final => @final_score()
  }

  @from_side_of(player, try score)
}

// The points that a table's score gives to the player on one side of it.
spec fn worth(score: Score?, is_first_player: Bool) -> Int {
  games = score else return 0
  if games.won == games.lost {
    1
  } else if (games.won > games.lost) == is_first_player {
    3
  } else {
    0
  }
}

// A match that has no score is worth nothing to either player.
pub fn Pairing.points_for(self, player: PlayerId, view: View) -> Points {
  claim if @opponent is none and player == @player { result == 3 }
  claim if @opponent is not none {
    result == match view {
      :at_draw(draw) => worth(@score_at(draw), player == @player)
      :first_entered => worth(@entries.first()?.score, player == @player)
      :final => worth(@entries.last()?.score, player == @player)
    }
  }

  @score_for(player, view)?.points() else 0
}

// Returns none if the match has no score.
pub fn Pairing.outcome_for(self, player: PlayerId, view: View) -> Outcome? {
  opponent = if player == @player { @opponent } else { @player }
  Outcome { opponent, score: try @score_for(player, view) }
}
