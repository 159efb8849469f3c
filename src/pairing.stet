// One match or bye, with every score that was ever entered for it.
import ./score { Points, Score, bye_score }

pub type PlayerId = Size  // Players are numbered from 0, in the order in which they entered.
pub type DrawId = Size    // So are the draws, through the whole tournament.

pub data Entry {
  line: Int,
  next_draw: DrawId,  // This is the first draw that could have used the entry.
  score: Score?,      // This is from `player`'s side. It's none if the score was retracted.
}

pub data Pairing {
  draw: DrawId,
  player: PlayerId,
  opponent: PlayerId?,  // A bye has none.
  scrapped_by: DrawId? = none,
  entries: List<Entry> = [],
}

// Which of a match's scores to go by.
pub type View = at_draw(DrawId) | first_entered | final

pub fn Pairing.survives(self) -> Bool { @scrapped_by is none }

pub fn Pairing.seats(self, player: PlayerId) -> Bool { @player == player or @opponent == player }

pub fn Pairing.players(self) -> List<PlayerId> {
  claim every player: PlayerId { result.has(player) == @seats(player) }

  if @opponent is some(opponent) { [@player, opponent] } else { [@player] }
}

// Returns the score that was in force when a draw was made.
pub fn Pairing.score_at(self, draw: DrawId) -> Score? {
  if @opponent is none { return bye_score }
  @entries.last_where(entry => entry.next_draw <= draw)?.score
}

fn Pairing.first_score(self) -> Score? {
  if @opponent is none { return bye_score }
  @entries.first()?.score
}

pub fn Pairing.final_score(self) -> Score? {
  if @opponent is none { return bye_score }
  @entries.last()?.score
}

// Turns a score from the table's side to that of one of its players, or back.
pub fn Pairing.from_side_of(self, player: PlayerId, score: Score) -> Score {
  if player == @player { score } else { score.flipped() }
}

pub fn Pairing.score_for(self, player: PlayerId, view: View) -> Score? {
  score = match view {
    :at_draw(draw) => @score_at(draw)
    :first_entered => @first_score()
    :final => @final_score()
  }

  @from_side_of(player, try score)
}

// A match that has no score is worth nothing to either player.
pub fn Pairing.points_for(self, player: PlayerId, view: View) -> Points {
  @score_for(player, view)?.points() else 0
}

pub fn Pairing.opponent_of(self, player: PlayerId) -> PlayerId? {
  if player == @player { @opponent } else { @player }
}
