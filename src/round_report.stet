// The report's section on one round: its draws, its tables, and whom it left out.
import ./impact { is_affected }
import ./layout { add_block, describe, scrapped_row, section, standings_table }
import ./pairing { DrawId, Pairing }
import ./round { Round }
import ./scorecard { Scorecard, are_cards_of }
import ./standings { rank_at_draw }
import ./table_lists { Table }
import ./tournament { Tournament }

pub fn round_section(
  tournament: Tournament,
  cards: [Scorecard],
  number: Int,
  left_out: [Text],
) -> Text {
  proved require are_cards_of(cards, tournament)

  round = tournament.rounds[number - 1]
  var blocks = List<Text>()
  for id, draw in tournament.draws {
    if draw.round == number { blocks.push(standings_at_draw(tournament, cards, id)) }
  }

  add_block(edit blocks, "Played", played_rows(tournament, cards, number))
  add_block(edit blocks, "Scrapped", scrapped_rows(tournament, round))
  add_block(
    edit blocks,
    "Left without a match or a bye",
    left_out.map(name => List.filled(1, name)),
  )
  section("Round {number}", blocks)
}

fn standings_at_draw(tournament: Tournament, cards: [Scorecard], id: DrawId) -> Text {
  proved require are_cards_of(cards, tournament) and id < tournament.draws.size

  draw = tournament.draws[id]
  action = match draw.kind {
    :full if id > 0 and tournament.draws[id - 1].round == draw.round => "Paired again"
    :full => "Paired"
    :amendment => "Amended"
  }

  if draw.round == 1 {
    return "{action} at line {draw.line}, with everyone on 0 points.\n"
  }

  standings = standings_table(draw.roster, rank_at_draw(tournament, cards, id))
  "{action} at line {draw.line}, on these standings:\n{standings}"
}

fn played_rows(tournament: Tournament, cards: [Scorecard], round: Int) -> List<List<Text>> {
  var rows = List<List<Text>>()
  for pairing in tournament.rounds[round - 1].pairings {
    if not pairing.survives() { continue }
    description = describe(tournament.players, pairing, pairing.final_score())
    var notes = remarks(tournament, pairing)
    if is_affected(cards, Table { round, pairing }) { notes.insert(0, "AFFECTED") }
    rows.push([description, notes.join("; ")])
  }

  rows
}

fn remarks(tournament: Tournament, pairing: Pairing) -> List<Text> {
  draw = tournament.draws[pairing.draw]
  var notes = List<Text>()
  if pairing.final_score() is none { notes.push("no result") }
  if draw.kind is :amendment or pairing.kept_by is not none {
    notes.push("paired at line {draw.line}")
  }

  for id in pairing.players() {
    player = draw.roster[id]
    match player.status {
      :active => {}
      :withdrawn => notes.push("{player.name} had withdrawn")
      :disqualified => notes.push("{player.name} had been disqualified")
    }
  }

  if pairing.entries is [first, ..] and tournament.draws[first.next_draw - 1].round > draw.round {
    notes.push("entered late at line {first.line}")
  }

  if pairing.was_corrected() and pairing.entries.last() is some(last) {
    notes.push("{if last.score is none { "retracted" } else { "corrected" }} at line {last.line}")
  }

  notes
}

fn scrapped_rows(tournament: Tournament, round: Round) -> List<List<Text>> {
  scrapped = round.pairings.filter(pairing => not pairing.survives())
  scrapped.map(pairing => scrapped_row(tournament, pairing))
}

// Lists the players who were active at any of the round's draws, and have had no seat since.
pub fn left_out_names(tournament: Tournament, number: Int) -> List<Text> {
  var names = List<Text>()
  for id, player in tournament.players {
    draw = tournament.draws.find_last_where(each => each.round == number and each.has_active(id))
      else continue
    if not tournament.rounds[number - 1].had_seat_after(draw, id) { names.push(player.name) }
  }

  names
}
