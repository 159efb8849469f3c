// The report's section on who is owed what in prizes.
import ./accounts { Account, Settlement, settle }
import ./award { Award, Recount }
import ./layout {
  columns, comparison_row, describe, place_text, section, standings_alignments, standings_headings,
}
import ./scorecard { Scorecard, are_cards_of }
import ./sharing { total }
import ./standings { Standing, final_standings }
import ./tournament { Player, Tournament }

// Returns none if the log doesn't mention prizes.
pub fn prizes_section(tournament: Tournament, cards: [Scorecard]) -> Text? {
  proved require are_cards_of(cards, tournament)

  if tournament.prize_lists.is_empty() and tournament.award is none { return none }

  standings = final_standings(tournament, cards)
  var blocks: List<Text> = [lists_block(tournament)]
  if tournament.award is some(award) {
    blocks.push(comparison_block(tournament.players, award, standings))
    recounts = award.recounts(tournament.rounds)
    if not recounts.is_empty() { blocks.push(recounts_block(tournament.players, recounts)) }
  }

  settlement = settle(tournament, standings)
  listed = settlement.accounts.filter(account => not account.is_empty())
  if not listed.is_empty() { blocks.push(accounts_block(tournament.players, listed)) }
  blocks.push(totals(tournament, settlement))
  section("Prizes", blocks)
}

// Shows how each prize list was read, since the log can't say what was meant.
fn lists_block(tournament: Tournament) -> Text {
  lists = tournament.prize_lists
  var block = ""
  if tournament.award is some(award) and not lists.any(list => list.line < award.line) {
    block.add(
      "The award at line {award.line} came before any prize list, so it handed out nothing.\n"
    )
  }

  for at, list in lists {
    replaced = lists.get(at + 1).map(next => ", replaced at line {next.line}") else ""
    amounts = list.amounts.map(amount => "{amount}").join(", ")
    block.add("Prize list at line {list.line}{replaced}: {amounts}\n")
  }

  block
}

fn comparison_block(players: [Player], award: Award, standings: [Standing]) -> Text {
  as_awarded = award.standings.sorted_by(standing => standing.player)
  var rows: List<List<Text>> = [standings_headings()]
  for now in standings {
    // Those who entered after the award have higher numbers.
    if as_awarded.get(now.player) is some(was) { rows.push(comparison_row(players, was, now)) }
  }

  "As awarded at line {award.line} -> now:\n{columns(rows, standings_alignments)}"
}

fn recounts_block(players: [Player], recounts: [Recount]) -> Text {
  var rows: List<List<Text>> = [["Round", "Then", "Now"]]
  for recount in recounts {
    var row: List<Text> = ["{recount.round}"]
    for score in [recount.then, recount.now] {
      row.push(if score is none { "-" } else { describe(players, recount.pairing, score) })
    }

    rows.push(row)
  }

  "Counted differently since:\n{columns(rows, [:right])}"
}

fn accounts_block(players: [Player], accounts: [Account]) -> Text {
  var rows: List<List<Text>> = [["Place", "Player", "Awarded", "Holds", "Due"]]
  for account in accounts {
    var row: List<Text> = [place_text(account.place), players[account.player].name]
    row.append(["{account.awarded}", "{account.holds}", "{account.due}"])
    if account.owed_to_player() > 0 { row.push("is owed {account.owed_to_player()}") }
    if account.owed_to_shop() > 0 { row.push("owes {account.owed_to_shop()}") }
    rows.push(row)
  }

  "Accounts:\n{columns(rows, [:right, :left, :right, :right, :right])}"
}

fn totals(tournament: Tournament, settlement: Settlement) -> Text {
  to_players = settlement.accounts.sum(account => account.owed_to_player())
  to_shop = settlement.accounts.sum(account => account.owed_to_shop())
  "Of {total(tournament.prizes())} in prizes, {settlement.left_over} is left over.\n"
    + "The shop owes {to_players}, and is owed {to_shop}.\n"
}
