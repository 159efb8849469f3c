// The report's section on the final places, with all that could cast doubt on them.
import ./layout { add_block, scrapped_row, section, standings_table }
import ./scorecard { Scorecard, are_cards_of }
import ./standings { final_standings }
import ./table_lists { all_uncounted }
import ./tournament { Tournament }

// `left_out` has the names that each round left out.
pub fn places_section(tournament: Tournament, cards: [Scorecard], left_out: [List<Text>]) -> Text {
  proved require are_cards_of(cards, tournament)

  if cards.is_empty() { return section("Final places", ["Nobody entered.\n"]) }

  var blocks: List<Text> = [standings_table(tournament.players, final_standings(tournament, cards))]
  if provisional_warning(tournament) is some(warning) { blocks.push(warning) }
  add_block(
    edit blocks,
    "These scores don't count, because their matches were scrapped",
    uncounted_rows(tournament),
  )
  add_block(
    edit blocks,
    "These players were left without a match or a bye",
    left_out_rows(left_out),
  )
  section("Final places", blocks)
}

// Returns none if every surviving match has a score.
fn provisional_warning(tournament: Tournament) -> Text? {
  missing = tournament.rounds.sum(round => {
    round.pairings.count(pairing => pairing.survives() and pairing.final_score() is none)
  })

  if missing == 0 { return none }
  "These are provisional: there's no result for {missing.with_noun("match", "matches")}.\n"
}

fn uncounted_rows(tournament: Tournament) -> List<List<Text>> {
  all_uncounted(tournament).map(table => {
    round: List<Text> = ["Round {table.round}"]
    round + scrapped_row(tournament, table.pairing)
  })
}

fn left_out_rows(left_out: [List<Text>]) -> List<List<Text>> {
  var rows = List<List<Text>>()
  for at, names in left_out {
    for name in names { rows.push(["Round {at + 1}", name]) }
  }

  rows
}
