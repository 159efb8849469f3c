// Puts the report together: each round, what the mistakes changed, and how it ended.
import ./findings
import ./places_report { places_section }
import ./prize_report { prizes_section }
import ./round_report { left_out_names, round_section }
import ./scorecard { scorecards }
import ./tournament { Tournament }

pub fn write(tournament: Tournament) -> Text {
  cards = scorecards(tournament)
  left_out = List.filled_by(tournament.rounds.size, at => left_out_names(tournament, at + 1))
  var sections = List<Text>()
  for number in 1..=tournament.rounds.size {
    sections.push(round_section(tournament, cards, number, left_out[number - 1]))
  }

  sections.push(findings.corrected_scores(tournament, cards))
  sections.push(findings.wrong_groups(tournament, cards))
  sections.push(findings.changed_standings(tournament, cards))
  sections.push(places_section(tournament, cards, left_out))
  if prizes_section(tournament, cards) is some(prizes) { sections.push(prizes) }
  sections.join("\n")
}
