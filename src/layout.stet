// The pieces of text that the report's sections share. Each block ends with a line break.
import unicode { Align }
import ./fraction { Fraction }
import ./pairing { Pairing }
import ./score { Score }
import ./standings { Standing, Tiebreak }
import ./tournament { Player, Tournament }

pub fn section(title: Str, blocks: [Text]) -> Text {
  "{title}\n{"=".repeat(title.size)}\n{blocks.join("\n")}"
}

// Lines up the rows in columns, and indents them.
pub fn columns(rows: [List<Text>], alignments: [Align] = []) -> Text {
  unicode.format_table(rows, alignments).lines().map(line => "  {line.trim_end()}\n").join("")
}

// Adds a heading and its rows, unless there are none.
pub fn add_block(edit blocks: List<Text>, heading: Str, rows: [List<Text>]) {
  if not rows.is_empty() { blocks.push("{heading}:\n{columns(rows)}") }
}

// Writes "Ann 2-1 Bo", "Ann vs Bo" if there's no score to show, or "Ann (bye)".
pub fn describe(players: [Player], pairing: Pairing, score: Score? = none) -> Text {
  name = players[pairing.player].name
  opponent = pairing.opponent else return "{name} (bye)"
  "{name} {score?.text() else "vs"} {players[opponent].name}"
}

pub fn scrapped_row(tournament: Tournament, pairing: Pairing) -> List<Text> {
  scrapped_by = pairing.scrapped_by else panic("only a scrapped table has this row")
  description = describe(tournament.players, pairing, pairing.final_score())
  [description, "at line {tournament.draws[scrapped_by].line}"]
}

pub fn place_text(place: Int?) -> Text { place.map(number => "{number}") else "-" }

fn percent(rate: Fraction?) -> Text { rate?.percent() else "-" }

pub const standings_alignments: List<Align> = [:right, :left, :right, :right, :right, :right]

pub fn standings_headings() -> List<Text> {
  first: List<Text> = ["Place", "Player", "Points"]
  first + Tiebreak.all.map(tiebreak => "{tiebreak.heading}")
}

pub fn standings_table(players: [Player], standings: [Standing]) -> Text {
  var rows: List<List<Text>> = [standings_headings()]
  for standing in standings {
    player = players[standing.player]
    var row: List<Text> = [place_text(standing.place), player.name, "{standing.points}"]
    row.append(Tiebreak.all.map(tiebreak => percent(standing.tiebreak(tiebreak))))
    if player.status is not :active { row.push(player.status.name) }
    rows.push(row)
  }

  columns(rows, standings_alignments)
}

// Shows one player's standing, with "was -> now" wherever it has changed.
pub fn comparison_row(players: [Player], was: Standing, now: Standing) -> List<Text> {
  var row: List<Text> = [
    change(was.place, now.place, place_text),
    players[now.player].name,
    change(was.points, now.points, points => "{points}"),
  ]
  row.append(Tiebreak.all.map(each => change(was.tiebreak(each), now.tiebreak(each), percent)))
  row
}

// This compares the values and not their text, so that rounding can't hide a change.
fn change<T: Equal>(was: T, now: T, show: fn(T) -> Text) -> Text {
  if was == now { show(now) } else { "{show(was)} -> {show(now)}" }
}
