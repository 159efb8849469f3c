// Shares a list of prizes out among the places.
import ./money { Amount, Money }

// `amounts` has one share for each player, in the order of their places.
pub data Shares { amounts: List<Money>, left_over: Money }

// Takes each player's place, best first, such as 1, 2, 2, 2, 5.
pub fn share_out(prizes: [Amount], places: [Int]) -> Shares {
  var amounts = List<Money>(), odd_cents: Money = 0
  while amounts.size < places.size {
    first = amounts.size
    rest = places[first..]
    sharers = rest.find_where(place => place != places[first]) else rest.size
    pool = pool_of(prizes, first, first + sharers)
    share = pool.div(sharers, :down)
    amounts.grow_by(sharers, share)
    odd_cents += pool - share * sharers
  }

  unreached = total(prizes) - pool_of(prizes, 0, places.size)
  Shares { amounts, left_over: odd_cents + unreached }
}

pub fn total(prizes: [Amount]) -> Money { prizes.sum(prize => Money(prize)) }

// Adds up the prizes at these positions. Those past the end of the list are 0.
fn pool_of(prizes: [Amount], start: Int, end: Int) -> Money {
  total(prizes[min(start, prizes.size)..min(end, prizes.size)])
}
