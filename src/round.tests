fn first_draw() -> Round {
  var round = Round()
  round.seat(0, 0, 1)
  round.seat(0, 2, 3)
  round.seat(0, 4, none)
  round
}

test "a player can't be seated twice" {
  var round = first_draw()
  expect round.seat(0, 1, none) fails AlreadySeated { player: 1 }
  expect round.seat(0, 5, 4) fails AlreadySeated { player: 4 }
  expect round.seat(0, 5, 5) fails AlreadySeated { player: 5 }
  expect round == first_draw()
}

test "a pairing is scrapped once, by a later draw" {
  var round = first_draw()
  round.unseat(0, 0)
  round.unseat(1, 3)
  expect round.pairings.map(pairing => pairing.scrapped_by) == [none, 1, none]
  expect not round.is_seated(2)

  round.scrap_all(2)
  expect round.pairings.map(pairing => pairing.scrapped_by) == [2, 1, 2]
}

test "finds the latest match between two players" {
  var round = first_draw()
  round.scrap_all(1)
  round.seat(1, 1, 0)
  expect round.find_match(0, 1) == 3 and round.find_match(3, 2) == 1
  expect round.find_match(0, each(0, 2, 4)) is none
}
