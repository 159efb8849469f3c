// Runs careless tournaments through the program. Each section of the report is compared with the
// model, and then whole reports are compared with their logs and with each other.
import random
import ./careless_log { careless_tournament, table_line }
import ./helpers { report_on }
import ./model { Model, max_rounds }
import ./report_parts {
  before_prizes, block_headings, draw_headings, final_places_part, history_headings,
  marks_of_scored_matches, names_and_merits, prizes_part, round_part, rows_under, verdicts,
}

fn report_on_lines(log: [Text]) -> Text { report_on(log.join("\n")) }

fn report_and_model(seed: u64) -> (Text, Model) {
  (log, model) = careless_tournament(seed)
  (report_on_lines(log), model)
}

test "the rounds agree with the model" (seed: u64) {
  (printed, model) = report_and_model(seed)
  expect draw_headings(printed) == model.draw_headings
  expect rows_under(printed, "on these standings") == model.standings_at_draws
  expect rows_under(printed, "Played:") == model.played_rows()
  expect rows_under(printed, "Scrapped:") == model.scrapped_rows()
  expect rows_under(printed, "Left without") == model.left_out_names().map(((_, name)) => name)
}

test "the corrected scores agree with the model" (seed: u64) {
  (printed, model) = report_and_model(seed)
  corrected = model.corrected()
  expect history_headings(printed) == corrected.map(source => model.history_heading(source))
  for source in corrected {
    expect rows_under(printed, model.history_heading(source)) == model.history(source)
  }

  // Only a surviving match says what it affected.
  expect verdicts(printed).size == corrected.count(source => model.scrapped_at(source) is none)
  expect rows_under(printed, "It affected:") == model.matches.flat_map(each => model.effects(each))
}

test "the wrong groups and the changed places agree with the model" (seed: u64) {
  (printed, model) = report_and_model(seed)
  expect rows_under(printed, "Wrong points groups") == model.wrong_groups()
  expect rows_under(printed, "as it was first entered") == model.changed_standings()
}

test "the final places agree with the model" (seed: u64) {
  (printed, model) = report_and_model(seed)
  expect rows_under(printed, "Final places") == model.standings(model.matches)

  missing = model.matches.count(each => each.score is none)
  expect printed.contains("provisional: there's no result for {missing} match") == (missing > 0)

  // Every score that the final places leave out is listed beneath them.
  section = final_places_part(printed)
  uncounted = model.uncounted_rows()
  expect section.contains("don't count") == not uncounted.is_empty()
  expect rows_under(section, "These scores don't count") == uncounted

  // So is everyone whom a round left out, and that ends the section.
  left_out = model.left_out_names().map(((round, name)) => "  Round {round}  {name}\n")
  ending = section.cut_text("\n\nThese players were left without a match or a bye:\n").1
  expect ending.map(rows => "{rows}") == if left_out.is_empty() { none } else { left_out.join("") }
}

test "the section on prizes agrees with the model" (seed: u64) {
  (printed, model) = report_and_model(seed)
  section = prizes_part(printed) else {
    expect model.prizes.is_empty() and model.awarded is none
    return
  }

  expect not model.prizes.is_empty() or model.awarded is not none
  expect section.cut_text("\n\n").0 == model.prize_readings.join("\n")

  var headings = List<Text>()
  if model.awarded is some(awarded) {
    headings.push("As awarded at line {awarded.line} -> now:")
    expect rows_under(section, "As awarded") == model.since_award(awarded)

    recounts = model.counted_differently(awarded)
    if not recounts.is_empty() { headings.push("Counted differently since:") }
    expect rows_under(section, "Counted differently") == recounts
  }

  (accounts, ending) = model.accounts()
  if not accounts.is_empty() { headings.push("Accounts:") }
  expect rows_under(section, "Accounts:") == accounts
  expect section.ends_with(ending)
  expect block_headings(section) == headings
}

test "every score that was ever entered is shown under its round" (seed: u64) {
  (log, _) = careless_tournament(seed)
  printed = report_on_lines(log)
  for line in log {
    ["result" | "correct", round, a, games, b] = line.words().list() else continue
    counts = games.split('-').list()
    turned = ([counts[1], counts[0]] + counts[2..]).join("-")
    shown = ["{a} {games} {b} ", "{b} {turned} {a} "]
    in_round = rows_under(round_part(printed, round), "")
    in_histories = rows_under(printed, "Round {round}, ")
    expect (in_round + in_histories).any(row => shown.any(text => "{row} ".contains(text)))
  }
}

// Turns these events into comments, so that the other lines keep their numbers.
fn commented_out(log: [Text], keywords: [Str]) -> List<Text> {
  log.map(line => if keywords.has(line.cut(' ').0) { "# {line}" } else { "{line}" })
}

test "prizes and payments change no other section" (seed: u64) {
  (log, _) = careless_tournament(seed)
  without = commented_out(log, ["prizes", "award", "pay", "reclaim"])
  expect before_prizes(report_on_lines(log)) == report_on_lines(without)
}

test "disqualifications change no points or tiebreaks, at a draw or at the end" (seed: u64) {
  // Without them the award may differ, and so may what can be reclaimed.
  log = commented_out(careless_tournament(seed).0, ["reclaim"])
  now = report_on_lines(log)
  was = report_on_lines(commented_out(log, ["disqualify"]))
  for heading in ["on these standings", "Final places"] {
    expect names_and_merits(now, heading) == names_and_merits(was, heading)
  }
}

test "listing a round's tables again changes no points, and no scored match's mark" (seed: u64) {
  (log, model) = careless_tournament(seed)
  var redraws = List<Text>(), rng = random.new(seed)
  for _ in 0..=rng.below(3) {
    var tables = model.matches.filter(each => each.round == max_rounds).map(each => each.players)
    rng.shuffle(edit tables)
    redraws.push("{if rng.below(2) == 0 { "pair" } else { "amend" }} {max_rounds}")
    for edit players in tables {
      rng.shuffle(edit players)
      redraws.push(table_line(players))
    }
  }

  was = report_on_lines(log)
  now = report_on_lines(log + redraws)
  expect rows_under(now, "Final places") == rows_under(was, "Final places")
  expect marks_of_scored_matches(now) == marks_of_scored_matches(was)
}
