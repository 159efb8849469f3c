part of sharing

// Once a run of equal places has ended, that place never comes again.
proof fn run_has_all_sharers(places: [Int?], start: Int, end: Int) {
  require are_places(places), 0 <= start < end <= places.size
  require every at in start..end { places[at] == start + 1 }
  require end == places.size or places[end] != start + 1
  claim places.count(place => place == start + 1) == end - start

  places_rise(places)
}

proof fn places_rise(places: [Int?]) {
  require are_places(places)
  claim every at, place in places {
    if place is some(number) {
      1 <= number <= at + 1
        and every before in 0..at { places[before] is some(earlier) and earlier <= number }
    }
  }

  if places.size > 0 { places_rise(places[..places.size - 1]) }
}
