// Shares a list of prizes out among the places.
part proofs/sharing

import ./money { Amount, Money }

// `amounts` has one share for each player, in the order of their places.
pub data Shares { amounts: List<Money>, left_over: Money }

// Takes each player's place, best first, such as 1, 2, 2, 2, 5. Those with no place come last, and
// get nothing.
pub fn share_out(prizes: [Amount], places: [Int?]) -> Shares {
  proved require are_places(places)
  claim result.amounts.size == places.size
  claim every at, place in places { result.amounts[at].units == share_for(prizes, places, place) }

  // No cent is made or lost, and the shop never gives out more than the list.
  claim result.amounts.sum(amount => amount.units) + result.left_over.units == cents_in(prizes)
  claim result.left_over >= 0 and every amount in result.amounts { amount >= 0 }

  var amounts = List<Money>(), odd_cents: Money = 0
  while amounts.size < places.size and places[amounts.size] is not none {
    invariant amounts.size <= places.size
    invariant if places.get(amounts.size) is some(some(place)) { place == amounts.size + 1 }
    invariant every at, amount in amounts { amount.units == share_for(prizes, places, places[at]) }
    invariant odd_cents >= 0 and every amount in amounts { amount >= 0 }
    invariant amounts.sum(amount => amount.units) + odd_cents.units
      == cents_in(prizes[..min(amounts.size, prizes.size)])

    first = amounts.size
    rest = places[first..]
    sharers = rest.find_where(place => place != places[first]) else rest.size
    proof run_has_all_sharers(places, first, first + sharers)
    pool = pool_of(prizes, first, first + sharers)
    share = pool.div(sharers, :down)
    prove share.units == share_for(prizes, places, first + 1)
    amounts.grow_by(sharers, share)
    odd_cents += pool - share * sharers
  }

  unreached = total(prizes) - pool_of(prizes, 0, amounts.size)
  amounts.grow_to(places.size, 0)
  Shares { amounts, left_over: odd_cents + unreached }
}

pub fn total(prizes: [Amount]) -> Money { prizes.sum(prize => Money(prize)) }

// Adds up the prizes at these positions. Those past the end of the list are 0.
fn pool_of(prizes: [Amount], start: Int, end: Int) -> Money {
  total(prizes[min(start, prizes.size)..min(end, prizes.size)])
}

// Each player either shares the place of the one before, or is placed below all of those before.
// Those with no place come last, so they leave no gap.
pub spec fn are_places(places: [Int?]) -> Bool {
  every at, place in places {
    if place is some(number) {
      (number == at + 1 or at > 0 and place == places[at - 1])
        and every before in 0..at { places[before] is not none }
    }
  }
}

pub spec fn cents_in(prizes: [Amount]) -> Int { prizes.sum(prize => prize.units) }

// The cents for each player in this place: three in 2nd get a third of the 2nd, 3rd and 4th prizes.
pub spec fn share_for(prizes: [Amount], places: [Int?], place: Int?) -> Int {
  number = place else return 0
  sharers = places.count(other => other == place)
  if sharers == 0 or not (1 <= number <= prizes.size) { return 0 }
  cents_in(prizes[number - 1..min(number - 1 + sharers, prizes.size)]) / sharers
}
