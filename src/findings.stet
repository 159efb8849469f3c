// The report's sections on what the scorekeeping mistakes changed.
import ./impact { Effect, PointsGroup, effects_of, points_group }
import ./layout {
  columns, comparison_row, describe, section, standings_alignments, standings_headings,
}
import ./pairing { DrawId, Pairing }
import ./scorecard { Scorecard }
import ./standings { Standing, Tiebreak, rank }
import ./table_lists { Table, all_corrected, all_surviving, blamable_tables }
import ./tournament { Player, Tournament }

pub fn corrected_scores(tournament: Tournament, cards: [Scorecard]) -> Text {
  blamable = blamable_tables(tournament)
  var blocks = all_corrected(tournament).map(source => {
    heading = "Round {source.round}, {describe(tournament.players, source.pairing)}"
    if source.pairing.scrapped_by is some(draw) {
      // No later round was drawn on a scrapped match, so there are only its entries to show.
      entries = entry_rows(tournament.players, source.pairing)
      "{heading}, {scrapped_at(tournament, draw)}:\n{columns(entries)}"
    } else {
      effects = effects_of(cards, blamable, source)
      "{heading}:\n{score_history(tournament, source)}{effects_block(tournament, effects)}"
    }
  })

  if blocks.is_empty() { blocks.push("None.\n") }
  section("Corrected scores", blocks)
}

fn entry_rows(players: [Player], pairing: Pairing) -> List<List<Text>> {
  pairing.entries.map(entry => [
    "line {entry.line}",
    if entry.score is none { "retracted" } else { describe(players, pairing, entry.score) },
  ])
}

// Lists a surviving match's entries, and says which later rounds were drawn on each wrong score.
fn score_history(tournament: Tournament, source: Table) -> Text {
  entries = source.pairing.entries
  var rows = entry_rows(tournament.players, source.pairing)

  // The last entry is taken as true. Each of the others was in force until the next replaced it.
  for at in 0..entries.size - 1 {
    (entry, replacement) = (entries[at], entries[at + 1])
    if entry.score is none or entry.score == source.pairing.final_score() { continue }

    draws = tournament.draws[entry.next_draw..replacement.next_draw]
    lines = draws.filter(draw => draw.round > source.round).map(draw => "line {draw.line}")
    if not lines.is_empty() {
      rows[at].push("in force at {lines.size.with_noun("draw")}: {lines.join(", ")}")
    }
  }

  columns(rows)
}

fn effects_block(tournament: Tournament, effects: [Effect]) -> Text {
  if effects.is_empty() { return "It affected no match.\n" }
  "It affected:\n{columns(effects.map(effect => effect_row(tournament, effect)))}"
}

fn effect_row(tournament: Tournament, effect: Effect) -> List<Text> {
  amount = effect.excess.abs().with_noun("point")
  direction = if effect.excess > 0 { "too many" } else { "too few" }
  var row: List<Text> = [
    "Round {effect.table.round}",
    describe(tournament.players, effect.table.pairing),
    "{tournament.players[effect.player].name} had {amount} {direction}",
  ]
  if effect.table.pairing.scrapped_by is some(draw) { row.push(scrapped_at(tournament, draw)) }
  row
}

fn scrapped_at(tournament: Tournament, draw: DrawId) -> Text {
  "scrapped at line {tournament.draws[draw].line}"
}

pub fn wrong_groups(tournament: Tournament, cards: [Scorecard]) -> Text {
  var rows: List<List<Text>> = [["Round", "Match", "Paired on", "Really on", "Why"]]
  for table in all_surviving(tournament) {
    groups = table.pairing.players().map(player => points_group(cards[player], table))
    wrong = groups.filter(group => group.is_wrong())
    if wrong.is_empty() { continue }

    rows.push([
      "{table.round}",
      describe(tournament.players, table.pairing),
      groups.map(group => "{group.paired_on}").join(" vs "),
      groups.map(group => "{group.earned}").join(" vs "),
      wrong.flat_map(group => reasons(tournament.players, group)).join("; "),
    ])
  }

  section("Wrong points groups", [if rows.size == 1 { "None.\n" } else { columns(rows, [:right]) }])
}

fn reasons(players: [Player], group: PointsGroup) -> List<Text> {
  group.causes.map(((round, cause)) => "{players[group.player].name}'s round {round} {cause.words}")
}

// Compares the final standings with those that the same matches would have given if nobody had
// corrected a score. The same players are disqualified on both sides.
pub fn changed_standings(tournament: Tournament, cards: [Scorecard]) -> Text {
  uncorrected =
    rank(tournament.players, cards, :first_entered).sorted_by(standing => standing.player)
  var rows: List<List<Text>> = [standings_headings()]
  for now in rank(tournament.players, cards, :final) {
    was = uncorrected[now.player]
    if has_changed(was, now) { rows.push(comparison_row(tournament.players, was, now)) }
  }

  body = if rows.size == 1 {
    "None.\n"
  } else {
    "With each score as it was first entered -> as it was corrected:\n{columns(rows, standings_alignments)}"
  }

  section("Changed places and tiebreaks", [body])
}

fn has_changed(was: Standing, now: Standing) -> Bool {
  was.place != now.place
    or was.points != now.points
    or Tiebreak.all.any(each => was.tiebreak(each) != now.tiebreak(each))
}
