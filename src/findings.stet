// The report's sections on what the scorekeeping mistakes changed.
import ./impact { Effect, PointsGroup, effects_of, points_group }
import ./layout {
  columns, comparison_row, describe, section, standings_alignments, standings_headings,
}
import ./pairing { DrawId, Pairing }
import ./scorecard { Scorecard }
import ./standings { Standing, Tiebreak, rank }
import ./table_lists { all_corrected, all_surviving, blamable_tables }
import ./tournament { Player, Tournament }

pub fn corrected_scores(tournament: Tournament, cards: [Scorecard]) -> Text {
  blamable = blamable_tables(tournament)
  var blocks = List<Text>()
  for source in all_corrected(tournament) {
    heading = "Round {source.round}, {describe(tournament.players, source.pairing)}"
    history = score_history(tournament, source.pairing)

    // No later round was drawn on a scrapped match, so it can't have affected any.
    if source.pairing.scrapped_by is some(draw) {
      blocks.push("{heading}, {scrapped_at(tournament, draw)}:\n{history}")
      continue
    }

    effects = effects_of(cards, blamable, source).map(effect => effect_row(tournament, effect))
    outcome = if effects.is_empty() {
      "It affected no match.\n"
    } else {
      "It affected:\n{columns(effects)}"
    }

    blocks.push("{heading}:\n{history}{outcome}")
  }

  if blocks.is_empty() { blocks.push("None.\n") }
  section("Corrected scores", blocks)
}

// Lists a match's entries, and says which later rounds were drawn on each wrong score.
fn score_history(tournament: Tournament, pairing: Pairing) -> Text {
  own_round = tournament.draws[pairing.draw].round
  var rows = List<List<Text>>()
  for at, entry in pairing.entries {
    entered = if entry.score is none {
      "retracted"
    } else {
      describe(tournament.players, pairing, entry.score)
    }

    var row: List<Text> = ["line {entry.line}", entered]
    if pairing.survives() and entry.score is not none and entry.score != pairing.final_score() {
      draws = tournament.draws[entry.next_draw..pairing.entries[at + 1].next_draw]
      lines = draws.filter(draw => draw.round > own_round).map(draw => "line {draw.line}")
      if not lines.is_empty() {
        row.push("in force at {lines.size.with_noun("draw")}: {lines.join(", ")}")
      }
    }

    rows.push(row)
  }

  columns(rows)
}

fn effect_row(tournament: Tournament, effect: Effect) -> List<Text> {
  amount = effect.excess.abs().with_noun("point")
  direction = if effect.excess > 0 { "too many" } else { "too few" }
  var row: List<Text> = [
    "Round {effect.table.round}",
    describe(tournament.players, effect.table.pairing),
    "{tournament.players[effect.player].name} had {amount} {direction}",
  ]
  if effect.table.pairing.scrapped_by is some(draw) { row.push(scrapped_at(tournament, draw)) }
  row
}

fn scrapped_at(tournament: Tournament, draw: DrawId) -> Text {
  "scrapped at line {tournament.draws[draw].line}"
}

pub fn wrong_groups(tournament: Tournament, cards: [Scorecard]) -> Text {
  var rows: List<List<Text>> = [["Round", "Match", "Paired on", "Really on", "Why"]]
  for table in all_surviving(tournament) {
    groups = table.pairing.players().map(player => points_group(cards[player], table))
    wrong = groups.filter(group => group.is_wrong())
    if wrong.is_empty() { continue }

    rows.push([
      "{table.round}",
      describe(tournament.players, table.pairing),
      groups.map(group => "{group.paired_on}").join(" vs "),
      groups.map(group => "{group.earned}").join(" vs "),
      wrong.flat_map(group => reasons(tournament.players, group)).join("; "),
    ])
  }

  section("Wrong points groups", [if rows.size == 1 { "None.\n" } else { columns(rows, [:right]) }])
}

fn reasons(players: [Player], group: PointsGroup) -> List<Text> {
  group.causes.map(((round, cause)) => "{players[group.player].name}'s round {round} {cause.words}")
}

// Compares the final standings with those that the same matches would have given if nobody had
// corrected a score. The same players are disqualified on both sides.
pub fn changed_standings(tournament: Tournament, cards: [Scorecard]) -> Text {
  uncorrected =
    rank(tournament.players, cards, :first_entered).sorted_by(standing => standing.player)
  var rows: List<List<Text>> = [standings_headings()]
  for now in rank(tournament.players, cards, :final) {
    was = uncorrected[now.player]
    if has_changed(was, now) { rows.push(comparison_row(tournament.players, was, now)) }
  }

  body = if rows.size == 1 {
    "None.\n"
  } else {
    "With each score as it was first entered -> as it was corrected:\n{columns(rows, standings_alignments)}"
  }

  section("Changed places and tiebreaks", [body])
}

fn has_changed(was: Standing, now: Standing) -> Bool {
  was.place != now.place
    or was.points != now.points
    or Tiebreak.all.any(each => was.tiebreak(each) != now.tiebreak(each))
}
