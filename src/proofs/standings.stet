part of standings

proof fn can_be_sorted(standings: [Standing]) {
  claim is_strict_weak_order(standings, outranks)

  prove every a in standings {
    every b in standings {
      every c in standings {
        if outranks(a, c) { outranks(a, b) or outranks(b, c) }
      }
    }
  } by {
    is_better_is_an_order(a.opponents.matches, b.opponents.matches, c.opponents.matches)
    is_better_is_an_order(a.own.games, b.own.games, c.own.games)
    is_better_is_an_order(a.opponents.games, b.opponents.games, c.opponents.games)
  }
}

proof fn is_better_is_an_order(a: Fraction?, b: Fraction?, c: Fraction?) {
  claim if is_better(a, c) { is_better(a, b) or is_better(b, c) }
  claim if is_better(b, a) { is_better(b, c) or is_better(c, a) }
  claim if is_better(c, b) { is_better(c, a) or is_better(a, b) }

  if (a, b, c) is (some(x), some(y), some(z)) {
    exceeds_is_an_order(x, y, z)
    exceeds_is_an_order(y, z, x)
    exceeds_is_an_order(z, x, y)
  }
}
