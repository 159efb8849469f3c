// Picks a printed report apart. Rows are indented, and headings and sentences aren't.

const prizes_title = "\nPrizes\n======\n"

pub fn before_prizes(printed: Str) -> Str { printed.cut_text(prizes_title).0 }

// Returns none if the report has no such section. It comes last.
pub fn prizes_part(printed: Str) -> Str? { printed.cut_text(prizes_title).1 }

pub fn final_places_part(printed: Str) -> Str {
  before_prizes(printed).cut_text("Final places").1 else panic("every report has final places")
}

// Returns a round's section, as far as the line under the next section's title.
pub fn round_part(printed: Str, round: Str) -> Str {
  rest = printed.cut_text("Round {round}\n").1 else panic("every round has a section")
  rest.cut_text("\n=======").0
}

// Returns the rows under each heading that has these words, with one space between their words.
pub fn rows_under(printed: Str, words: Str) -> List<Text> {
  var rows = List<Text>(), is_inside = false
  for line in printed.lines() {
    if is_row(line) {
      row = line.words().list().join(" ")
      if is_inside and not names_columns(row) { rows.push(row) }
    } else if not is_underline(line) {
      is_inside = line.contains(words)
    }
  }

  rows
}

fn is_row(line: Str) -> Bool { line.starts_with(" ") }

fn is_underline(line: Str) -> Bool { line.starts_with("=") }

fn names_columns(row: Str) -> Bool {
  [
    "Place Player Points OMW% GW% OGW%",
    "Place Player Awarded Holds Due",
    "Round Match Paired on Really on Why",
    "Round Then Now",
  ].has(row)
}

fn headings_where(printed: Str, is_wanted: fn(Str) -> Bool) -> List<Text> {
  printed.lines().filter(line => not is_row(line) and is_wanted(line)).map(line => "{line}")
}

// Returns the lines that introduce rows, such as "Accounts:".
pub fn block_headings(printed: Str) -> List<Text> {
  headings_where(printed, line => line.ends_with(":"))
}

// Returns the headings under Corrected scores, such as "Round 1, Ann vs Bo:".
pub fn history_headings(printed: Str) -> List<Text> { headings_where(printed, is_history_heading) }

fn is_history_heading(line: Str) -> Bool { line.starts_with("Round ") and line.ends_with(":") }

// Returns each "It affected:" and "It affected no match."
pub fn verdicts(printed: Str) -> List<Text> {
  headings_where(printed, line => line.starts_with("It affected"))
}

// Returns how each draw is announced, such as "Amended at line 9". Before Prizes, the only other
// heading that gives a line is that of a scrapped match's history.
pub fn draw_headings(printed: Str) -> List<Text> {
  headings = headings_where(
    before_prizes(printed),
    line => line.contains(" at line ") and not is_history_heading(line),
  )
  headings.map(line => "{line.cut(',').0}")
}

// Returns the standings under a heading without their places or remarks, in the order of the names.
pub fn names_and_merits(printed: Str, heading: Str) -> List<Text> {
  rows_under(printed, heading).map(row => row.words().list()[1..6].join(" ")).sorted()
}

// Returns each surviving match that has a score, as in "P0 2-1 P1", and whether it's marked.
pub fn marks_of_scored_matches(printed: Str) -> List<(Text, Bool)> {
  scored = rows_under(printed, "Played:").filter(row => row.contains("-"))
  scored.map(row => (row.words().list()[..3].join(" "), row.contains("AFFECTED")))
}
