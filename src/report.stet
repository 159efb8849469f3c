// Writes the report: what happened in each round, what the mistakes changed, and how it ended.
import ./findings
import ./impact { is_affected }
import ./layout { columns, describe, section, standings_table }
import ./pairing { DrawId, Pairing }
import ./prize_report { prizes_section }
import ./round { Round }
import ./scorecard { Scorecard, are_cards_of, scorecards }
import ./standings { final_standings, rank_at_draw }
import ./table_lists { Table, all_uncounted }
import ./tournament { Tournament }

pub fn write(tournament: Tournament) -> Text {
  cards = scorecards(tournament)
  unseated = List.filled_by(tournament.rounds.size, at => unseated_names(tournament, at + 1))
  var sections = List<Text>()
  for number in 1..=tournament.rounds.size {
    sections.push(round_section(tournament, cards, number, unseated[number - 1]))
  }

  sections.push(findings.corrected_scores(tournament, cards))
  sections.push(findings.wrong_groups(tournament, cards))
  sections.push(findings.changed_standings(tournament, cards))
  sections.push(final_places(tournament, cards, unseated))
  if prizes_section(tournament, cards) is some(prizes) { sections.push(prizes) }
  sections.join("\n")
}

fn round_section(
  tournament: Tournament,
  cards: [Scorecard],
  number: Int,
  unseated: [Text],
) -> Text {
  proved require are_cards_of(cards, tournament)

  round = tournament.rounds[number - 1]
  var blocks = List<Text>()
  for id, draw in tournament.draws {
    if draw.round == number { blocks.push(standings_at_draw(tournament, cards, id)) }
  }

  for (heading, rows) in [
    ("Played", played_rows(tournament, cards, number)),
    ("Scrapped", scrapped_rows(tournament, round)),
    ("Left without a match or a bye", unseated.map(name => List.filled(1, name))),
  ] {
    if not rows.is_empty() { blocks.push("{heading}:\n{columns(rows)}") }
  }

  section("Round {number}", blocks)
}

fn standings_at_draw(tournament: Tournament, cards: [Scorecard], id: DrawId) -> Text {
  proved require are_cards_of(cards, tournament) and id < tournament.draws.size

  draw = tournament.draws[id]
  action = match draw.kind {
    :full if id > 0 and tournament.draws[id - 1].round == draw.round => "Paired again"
    :full => "Paired"
    :amendment => "Amended"
  }

  if draw.round == 1 {
    return "{action} at line {draw.line}, with everyone on 0 points.\n"
  }

  standings = standings_table(draw.roster, rank_at_draw(tournament, cards, id))
  "{action} at line {draw.line}, on these standings:\n{standings}"
}

fn played_rows(tournament: Tournament, cards: [Scorecard], round: Int) -> List<List<Text>> {
  var rows = List<List<Text>>()
  for pairing in tournament.rounds[round - 1].pairings {
    if not pairing.survives() { continue }
    description = describe(tournament.players, pairing, pairing.final_score())
    var notes = remarks(tournament, pairing)
    if is_affected(cards, Table { round, pairing }) { notes.insert(0, "AFFECTED") }
    rows.push([description, notes.join("; ")])
  }

  rows
}

fn remarks(tournament: Tournament, pairing: Pairing) -> List<Text> {
  draw = tournament.draws[pairing.draw]
  var notes = List<Text>()
  if pairing.final_score() is none { notes.push("no result") }
  if draw.kind is :amendment or pairing.kept_by is not none {
    notes.push("paired at line {draw.line}")
  }

  for id in pairing.players() {
    player = draw.roster[id]
    match player.status {
      :active => {}
      :withdrawn => notes.push("{player.name} had withdrawn")
      :disqualified => notes.push("{player.name} had been disqualified")
    }
  }

  if pairing.entries is [first, ..] and tournament.draws[first.next_draw - 1].round > draw.round {
    notes.push("entered late at line {first.line}")
  }

  if pairing.was_corrected() and pairing.entries.last() is some(last) {
    notes.push("{if last.score is none { "retracted" } else { "corrected" }} at line {last.line}")
  }

  notes
}

fn scrapped_rows(tournament: Tournament, round: Round) -> List<List<Text>> {
  scrapped = round.pairings.filter(pairing => not pairing.survives())
  scrapped.map(pairing => scrapped_row(tournament, pairing))
}

fn scrapped_row(tournament: Tournament, pairing: Pairing) -> List<Text> {
  scrapped_by = pairing.scrapped_by else panic("only a scrapped table has this row")
  description = describe(tournament.players, pairing, pairing.final_score())
  [description, "at line {tournament.draws[scrapped_by].line}"]
}

// Lists the players who were active at any of the round's draws, and have had no seat since.
fn unseated_names(tournament: Tournament, number: Int) -> List<Text> {
  var names = List<Text>()
  for id, player in tournament.players {
    draw = tournament.draws.find_last_where(each => each.round == number and each.has_active(id))
      else continue
    if not tournament.rounds[number - 1].had_seat_after(draw, id) { names.push(player.name) }
  }

  names
}

// `unseated` has the names that each round left out.
fn final_places(tournament: Tournament, cards: [Scorecard], unseated: [List<Text>]) -> Text {
  proved require are_cards_of(cards, tournament)

  if cards.is_empty() { return section("Final places", ["Nobody entered.\n"]) }

  var blocks: List<Text> = [standings_table(tournament.players, final_standings(tournament, cards))]
  missing = tournament.rounds.sum(round => {
    round.pairings.count(pairing => pairing.survives() and pairing.final_score() is none)
  })

  if missing > 0 {
    blocks.push(
      "These are provisional: there's no result for {missing.with_noun("match", "matches")}.\n"
    )
  }

  uncounted = uncounted_rows(tournament)
  if not uncounted.is_empty() {
    blocks.push(
      "These scores don't count, because their matches were scrapped:\n{columns(uncounted)}"
    )
  }

  var left_out = List<List<Text>>()
  for at, names in unseated {
    for name in names { left_out.push(["Round {at + 1}", name]) }
  }

  if not left_out.is_empty() {
    blocks.push("These players were left without a match or a bye:\n{columns(left_out)}")
  }

  section("Final places", blocks)
}

fn uncounted_rows(tournament: Tournament) -> List<List<Text>> {
  all_uncounted(tournament).map(each => {
    round: List<Text> = ["Round {each.round}"]
    round + scrapped_row(tournament, each.pairing)
  })
}
