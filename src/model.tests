// A plain model of a tournament, which is told what happened and works out what the report should
// say. It shares no code with the program. It overwrites scores, moves scrapped matches aside and
// copies the whole scoresheet at each draw, where the program works back from a history.
import random
import ./careless_log { careless_tournament, table_line }
import ./report
import ./tournament { replay }

pub const max_rounds = 4
pub const max_players = 8

// This stands for 100%. Every rate of up to 12 games, and every mean of up to 4, is then whole.
const whole = 3 * 27_720 * 12
const no_rate = -1
const no_place = max_players + 1  // This sorts after every real place.

const prizes_heading = "\nPrizes\n======\n"

// A bye has one player. `id` is the line that first listed the match, and `sheet` is the position
// of the scoresheet that it was drawn from. A score is the games won, lost and tied by the first
// player.
pub data Match {
  id: Int,
  round: Int,
  players: List<Int>,
  score: (Int, Int, Int)?,
  first_score: (Int, Int, Int)?,
  sheet: Int,
  shows_draw: Bool,  // An amendment paired it, or it stood through a later draw.
  remarks: List<Text>,
  slips: List<(Int, (Int, Int, Int)?)> = [],  // These are the lines that changed its score.
}

// A copy of the scoresheet at the award, and of what it gave each player who had entered.
pub data Awarded { line: Int, sheet: List<Match>, placings: List<List<Int>>, cents: List<Int> }

pub data Model {
  is_active: List<Bool> = [],
  disqualified: List<Int> = [],
  round: Int = 0,
  matches: List<Match> = [],
  sheets: List<List<Match>> = [],
  sheet_lines: List<Int> = [],
  draw_headings: List<Text> = [],
  standings_at_draws: List<Text> = [],
  scrapped: List<(Match, Int)> = [],      // Each has the line of the draw that scrapped it.
  left_out: Map<Int, List<Int>> = Map(),  // These are the players who had no seat in each round.
  prizes: List<Int> = [],                 // All money is in cents.
  prize_readings: List<Text> = [],        // These are the lines that Prizes begins with.
  awarded: Awarded? = none,
  holds: List<Int> = List.filled(max_players, 0),
}

fn is_scored_match(played: Match) -> Bool { played.players.size == 2 and played.score is not none }

pub fn score_text(score: (Int, Int, Int)) -> Text {
  "{score.0}-{score.1}" + if score.2 > 0 { "-{score.2}" } else { "" }
}

fn scores_of(sheet: [Match], player: Int) -> List<(Int, Int, Int)> {
  sheet.filter(each => each.players.has(player)).filter_map(each => {
    (won, lost, tied) = try each.score
    if each.players[0] == player { (won, lost, tied) } else { (lost, won, tied) }
  })
}

fn points(sheet: [Match], player: Int) -> Int {
  scores = scores_of(sheet, player)
  3 * scores.count(score => score.0 > score.1) + scores.count(score => score.0 == score.1)
}

fn rate(earned: Int, played: Int) -> Int {
  if played == 0 { no_rate } else { max(whole / 3, whole * earned / (3 * played)) }
}

fn match_rate(sheet: [Match], player: Int) -> Int {
  rate(points(sheet, player), scores_of(sheet, player).size)
}

fn game_rate(sheet: [Match], player: Int) -> Int {
  scores = scores_of(sheet, player)
  rate(scores.sum(score => 3 * score.0 + score.2), scores.sum(score => score.0 + score.1 + score.2))
}

fn average(rates: [Int]) -> Int {
  known = rates.filter(each => each != no_rate)
  if known.is_empty() { no_rate } else { known.sum() / known.size }
}

// Returns the player's points, and then the three tiebreaks.
fn merit(sheet: [Match], player: Int) -> List<Int> {
  finished = sheet.filter(each => each.players.has(player) and each.score is not none)
  opponents = finished.flat_map(each => each.players.filter(other => other != player))
  [
    points(sheet, player),
    average(opponents.map(other => match_rate(sheet, other))),
    game_rate(sheet, player),
    average(opponents.map(other => game_rate(sheet, other))),
  ]
}

fn percent(share: Int) -> Text {
  hundredths = (share * 10_000 + whole / 2) / whole
  if share == no_rate { "-" } else { "{hundredths / 100}.{(hundredths % 100).zero_pad(2)}" }
}

// Returns each player's place, followed by their merit.
fn Model.placings(self, sheet: [Match]) -> List<List<Int>> {
  merits = @players().map(player => merit(sheet, player))
  rivals = @players().filter(player => not @disqualified.has(player))
  @players().map(player => {
    ahead = rivals.count(rival => merits[rival] > merits[player])
    [if rivals.has(player) { 1 + ahead } else { no_place }] + merits[player]
  })
}

fn Model.players(self) -> List<Int> { List.filled_by(@is_active.size, player => player) }

fn place_text(place: Int) -> Text {
  if place == no_place { "-" } else { "{place}" }
}

fn Model.standings(self, sheet: [Match]) -> List<Text> {
  placings = @placings(sheet)
  @players().sorted_by(player => placings[player][0]).map(player => {
    own = placings[player]
    absence = if @disqualified.has(player) { " disqualified" } else { " withdrawn" }
    status = if @is_active[player] { "" } else { absence }
    "{place_text(own[0])} P{player} {own[1]} {own[2..].map(percent).join(" ")}{status}"
  })
}

// Returns each player's share. One who is level with others covers as many places as they are.
fn Model.shares(self) -> List<Int> {
  places = @placings(@matches).map(own => own[0])
  places.map(place => {
    if place == no_place { return 0 }
    level = places.count(other => other == place)
    List.filled_by(level, below => @prizes.get(place - 1 + below) else 0).sum() / level
  })
}

pub fn money(cents: Int) -> Text { "{cents / 100}.{(cents % 100).zero_pad(2)}" }

// The methods from here to `Model.pay` take in what happened.

pub fn Model.enter(edit self, player: Int) {
  if player == @is_active.size { @is_active.push(true) } else { @is_active[player] = true }
}

pub fn Model.withdraw(edit self, player: Int) { @is_active[player] = false }

pub fn Model.disqualify(edit self, player: Int) {
  @disqualified.push(player)
  @is_active[player] = false
}

pub table DrawAction | heading: Str {
  pair               | "Paired"
  pair_again         | "Paired again"
  amend              | "Amended"
}

// The tables are listed on the lines straight after the draw's own.
pub fn Model.draw(edit self, line: Int, action: DrawAction, tables: [List<Int>]) {
  if action is :pair { @round += 1 }
  round = @round
  sheet = @matches.filter(each => each.round < round)
  if round > 1 { @standings_at_draws.append(@standings(sheet)) }
  @sheets.push(sheet)
  @sheet_lines.push(line)
  @draw_headings.push("{action.heading} at line {line}")

  before = copy @matches
  scored = before.filter(each => each.round == round and is_scored_match(each))
  if action is not :amend { @matches = sheet }
  for at, players in tables {
    @matches.retain(each => each.round < round or not players.any(one => each.players.has(one)))
    if scored.first_where(each => each.players.sorted() == players.sorted()) is some(standing) {
      @matches.push(Match { ..standing, shows_draw: true })
    } else {
      @matches.push(@new_match(line + 1 + at, players, action))
    }
  }

  @matches.sort_by(each => each.id)
  @note_scrapped(before, line)
  @note_left_out()
}

fn Model.new_match(self, id: Int, players: [Int], action: DrawAction) -> Match {
  score: (Int, Int, Int)? = if players.size == 1 { (2, 0, 0) } else { none }
  var remarks = List<Text>()
  for player in players {
    if @disqualified.has(player) {
      remarks.push("P{player} had been disqualified")
    } else if not @is_active[player] {
      remarks.push("P{player} had withdrawn")
    }
  }

  Match {
    id,
    round: @round,
    players,
    score,
    first_score: score,
    sheet: @sheets.size - 1,
    shows_draw: action is :amend,
    remarks,
  }
}

// Moves aside the matches that were there before the draw at this line, and aren't now.
fn Model.note_scrapped(edit self, before: [Match], line: Int) {
  for gone in before.filter(was => not @matches.any(now => now.id == was.id)) {
    @scrapped.push((gone, line))
  }

  @scrapped.sort_by(((gone, _)) => gone.id)
}

// Once a player has been left out, only a seat takes them off the list.
fn Model.note_left_out(edit self) {
  seated = @matches.filter(each => each.round == @round).flat_map(each => each.players)
  edit left_out = @left_out.get_or_insert(@round, [])
  for player, is_active in @is_active {
    if is_active { left_out.push_unique(player) }
  }

  left_out.retain(player => not seated.has(player))
}

// Gives a match its new score, or none, whether or not it was scrapped.
pub fn Model.set_score(edit self, line: Int, id: Int, score: (Int, Int, Int)?) {
  for edit played in @matches {
    if played.id == id { played.set_score(line, score, @round) }
  }

  for edit each in @scrapped {
    if each.0.id == id { each.0.set_score(line, score, @round) }
  }
}

fn Match.set_score(edit self, line: Int, score: (Int, Int, Int)?, latest_round: Int) {
  if @first_score is none {
    @first_score = score
    if @round < latest_round { @remarks.push("entered late at line {line}") }
  }

  if score != @score { @slips.push((line, score)) }
  @score = score
}

pub fn Model.set_prizes(edit self, line: Int, prizes: [Int]) {
  @prizes = prizes
  if edit @prize_readings.last() is some(earlier) {
    earlier = earlier.replace(":", ", replaced at line {line}:")
  }

  @prize_readings.push("Prize list at line {line}: {prizes.map(money).join(", ")}")
}

pub fn Model.award(edit self, line: Int) {
  if @prizes.is_empty() {
    @prize_readings.push(
      "The award at line {line} came before any prize list, so it handed out nothing."
    )
  }

  cents = @shares()
  for player, share in cents { @holds[player] = share }
  @awarded = Awarded { line, sheet: @matches, placings: @placings(@matches), cents }
}

// The amount is negative if it's reclaimed.
pub fn Model.pay(edit self, player: Int, cents: Int) { @holds[player] += cents }

// The rest works out the rows of the report, with one space between their words.

// Would putting right the scores on the sheet have changed this player's points?
fn Model.was_misled(self, played: Match, player: Int) -> Bool {
  sheet = @sheets[played.sheet]
  mended = @matches.filter(now => sheet.any(was => was.id == now.id and was.score is not none))
  points(sheet, player) != points(mended, player)
}

fn Model.is_affected(self, played: Match) -> Bool {
  played.players.any(player => @was_misled(played, player))
}

fn title(played: Match, between: Str) -> Text {
  if played.players is [a, b] { "P{a} {between} P{b}" } else { "P{played.players[0]} (bye)" }
}

fn title_with_score(played: Match) -> Text { title(played, played.score.map(score_text) else "vs") }

fn Model.played_row(self, played: Match) -> Text {
  var notes = List<Text>()
  if @is_affected(played) { notes.push("AFFECTED") }
  if played.score is none { notes.push("no result") }
  if played.shows_draw { notes.push("paired at line {@sheet_lines[played.sheet]}") }
  notes.extend(played.remarks)
  if played.slips is [_, .., (line, _)] {
    notes.push("{if played.score is none { "retracted" } else { "corrected" }} at line {line}")
  }

  "{title_with_score(played)} {notes.join("; ")}".trim()
}

fn Model.history_heading(self, source: Match) -> Text {
  fate = @scrapped_at(source).map(line => ", scrapped at line {line}") else ""
  "Round {source.round}, {title(source, "vs")}{fate}:"
}

// A wrong slip was in force at each draw whose scoresheet has it as the match's latest.
fn Model.history(self, source: Match) -> List<Text> {
  var rows = List<Text>()
  for slip in source.slips {
    (line, score) = slip
    var draws = List<Text>()
    for at, sheet in @sheets {
      if sheet.any(each => each.slips.last() == slip) { draws.push("line {@sheet_lines[at]}") }
    }

    entered = "line {line} {title_with_score(Match { ..source, score })}"
    rows.push(
      if score is none {
        "line {line} retracted"
      } else if score == source.score or draws.is_empty() {
        entered
      } else {
        "{entered} in force at {draws.size.with_noun("draw")}: {draws.join(", ")}"
      }
    )
  }

  rows
}

// Returns the line of the draw that scrapped a match, if one did.
fn Model.scrapped_at(self, played: Match) -> Int? {
  @scrapped.first_where(((gone, _)) => gone.id == played.id).map(((_, line)) => line)
}

// A match that had a result was played, whatever became of it.
fn Model.surviving_or_played(self) -> List<Match> {
  gone = @scrapped.map(each => each.0).filter(each => not each.slips.is_empty())
  (@matches + gone).sorted_by(each => each.id)
}

fn Model.effects(self, source: Match) -> List<Text> {
  tables = @surviving_or_played()
  var rows = List<Text>()
  for round in source.round + 1..=max_rounds {
    for player in source.players {
      for played in tables.filter(each => each.round == round and each.players.has(player)) {
        seen = @sheets[played.sheet].filter(each => each.id == source.id and each.score is not none)
        excess = points(seen, player) - points([source], player)
        if seen.is_empty() or excess == 0 or not @was_misled(played, player) { continue }

        amount = "{excess.abs().with_noun("point")} too {if excess > 0 { "many" } else { "few" }}"
        fate = @scrapped_at(played).map(line => " scrapped at line {line}") else ""
        rows.push("Round {round} {title(played, "vs")} P{player} had {amount}{fate}")
      }
    }
  }

  rows
}

// Returns nothing if the player was in the right group.
fn Model.reasons(self, played: Match, player: Int) -> List<Text> {
  sheet = @sheets[played.sheet]
  earlier = @matches.filter(each => each.round < played.round)
  if points(sheet, player) == points(earlier, player) { return [] }

  var reasons = List<Text>()
  for at, was in sheet {
    if points([was], player) == points([earlier[at]], player) { continue }
    cause = match (was.first_score, was.score) {
      (none, _) => "result was late"
      (_, none) => "score was retracted"
      else => "score was wrong"
    }

    reasons.push("P{player}'s round {was.round} {cause}")
  }

  reasons
}

fn Model.wrong_groups(self) -> List<Text> {
  @matches.filter_map(played => {
    earlier = @matches.filter(each => each.round < played.round)
    shown = played.players.map(player => "{points(@sheets[played.sheet], player)}").join(" vs ")
    real = played.players.map(player => "{points(earlier, player)}").join(" vs ")
    why = played.players.flat_map(player => @reasons(played, player)).join("; ")
    if shown == real { none } else { "{played.round} {title(played, "vs")} {shown} {real} {why}" }
  })
}

// Returns the players in the order of the final places.
fn Model.best_first(self) -> List<Int> {
  placings = @placings(@matches)
  @players().sorted_by(player => placings[player][0])
}

fn comparison(player: Int, was: [Int], now: [Int]) -> Text {
  cells = List.filled_by(now.size, column => {
    values: List<Int> = if was[column] == now[column] {
      [now[column]]
    } else {
      [was[column], now[column]]
    }

    shown = values.map(value => match column {
      0 => place_text(value)
      1 => "{value}"
      else => percent(value)
    })

    shown.join(" -> ")
  })

  "{cells[0]} P{player} {cells[1..].join(" ")}"
}

fn Model.changed_standings(self) -> List<Text> {
  was = @placings(@matches.map(each => Match { ..each, score: each.first_score }))
  now = @placings(@matches)
  changed = @best_first().filter(player => was[player] != now[player])
  changed.map(player => comparison(player, was[player], now[player]))
}

fn Model.since_award(self, awarded: Awarded) -> List<Text> {
  now = @placings(@matches)
  entered = @best_first().filter(player => player < awarded.placings.size)
  entered.map(player => comparison(player, awarded.placings[player], now[player]))
}

fn as_counted(sheet: [Match], id: Int) -> Text {
  sheet.first_where(each => each.id == id and each.score is not none).map(title_with_score) else "-"
}

fn Model.counted_differently(self, awarded: Awarded) -> List<Text> {
  var tables = (awarded.sheet + @matches).map(each => (each.round, each.id)).sorted()
  tables.dedup()
  tables.filter_map(((round, id)) => {
    (then, now) = (as_counted(awarded.sheet, id), as_counted(@matches, id))
    if then == now { none } else { "{round} {then} {now}" }
  })
}

// Returns the rows of Accounts, and the two lines that end the report.
fn Model.accounts(self) -> (List<Text>, Text) {
  placings = @placings(@matches)
  shares = @shares()
  var rows = List<Text>(), to_players = 0, to_shop = 0
  for player in @best_first() {
    amounts = [@awarded?.cents.get(player) else 0, @holds[player], shares[player]]
    var row = "{place_text(placings[player][0])} P{player} {amounts.map(money).join(" ")}"
    gap = shares[player] - @holds[player]
    if gap > 0 {
      row.add(" is owed {money(gap)}")
      to_players += gap
    } else if gap < 0 {
      row.add(" owes {money(-gap)}")
      to_shop -= gap
    }

    if amounts.sum() > 0 { rows.push(row) }
  }

  ending = """
    Of {money(@prizes.sum())} in prizes, {money(@prizes.sum() - shares.sum())} is left over.
    The shop owes {money(to_players)}, and is owed {money(to_shop)}.

    """
  (rows, ending)
}

// Returns the rows under each heading that has these words, with one space between their words.
fn rows_under(printed: Str, words: Str) -> List<Text> {
  var rows = List<Text>(), is_inside = false
  for line in printed.lines() {
    if line.starts_with("=") or line.contains("Place  ") or line.contains("Paired on") { continue }
    if not line.starts_with(" ") {
      is_inside = line.contains(words)
    } else if is_inside {
      rows.push(line.words().list().join(" "))
    }
  }

  rows
}

fn is_history_heading(line: Text) -> Bool { line.starts_with("Round ") and line.ends_with(":") }

test "the report agrees with a plain model" (seed: u64) {
  (log, model) = careless_tournament(seed)
  printed = "{report.write(replay(log.join("\n"))).cut_text(prizes_heading).0}"

  expect rows_under(printed, "on these standings") == model.standings_at_draws
  expect rows_under(printed, "Played:") == model.matches.map(played => model.played_row(played))
  expect rows_under(printed, "Scrapped:")
    == model.scrapped.map(((gone, line)) => "{title_with_score(gone)} at line {line}")
  expect rows_under(printed, "Left without")
    == model.left_out.values().flat_map(players => players.sorted().map(player => "P{player}"))
  expect rows_under(printed, "It affected:") == model.matches.flat_map(each => model.effects(each))
  expect rows_under(printed, "Wrong points groups") == model.wrong_groups()
  expect rows_under(printed, "as it was first entered") == model.changed_standings()
  expect rows_under(printed, "Final places") == model.standings(model.matches)

  // Every score that the final places leave out is listed beneath them.
  lost = model.scrapped.filter(((gone, _)) => is_scored_match(gone))
  beneath = printed.cut_text("Final places").1 else panic("every report has final places")
  expect beneath.contains("don't count") == not lost.is_empty()
  expect rows_under(beneath, "These scores don't count")
    == lost.map(((gone, line)) => "Round {gone.round} {title_with_score(gone)} at line {line}")

  // So is everyone whom a round left out, and that ends the section.
  left_out = model.left_out.entry_list().flat_map(entry => {
    entry.value.sorted().map(player => "  Round {entry.key}  P{player}\n")
  })

  expect beneath.cut_text("\n\nThese players were left without a match or a bye:\n").1
      .map(rows => "{rows}")
    == if left_out.is_empty() { none } else { left_out.join("") }

  corrected = model.matches.filter(each => each.slips.size > 1)
  expect printed.lines().count(line => line.starts_with("It affected")) == corrected.size
  changed = model.surviving_or_played().filter(each => each.slips.size > 1)
  headings = printed.lines().filter(line => not line.starts_with(" ")).map(line => "{line}")
  expect headings.filter(is_history_heading) == changed.map(source => model.history_heading(source))
  for source in changed {
    expect rows_under(printed, model.history_heading(source)) == model.history(source)
  }

  draws = headings.filter(line => line.contains(" at line ") and not is_history_heading(line))
  expect draws.map(line => "{line.cut(',').0}") == model.draw_headings

  missing = model.matches.count(each => each.score is none)
  expect printed.contains("provisional: there's no result for {missing} match") == (missing > 0)
}

test "every score that was ever entered is shown under its round" (seed: u64) {
  log = careless_tournament(seed).0
  printed = report.write(replay(log.join("\n")))
  for line in log {
    ["result" | "correct", round, a, games_text, b] = line.words().list() else continue
    counts = games_text.split('-').list()
    turned = ([counts[1], counts[0]] + counts[2..]).join("-")
    shown = ["{a} {games_text} {b} ", "{b} {turned} {a} "]
    section = printed.cut_text("Round {round}\n").1 else panic("every round has a section")
    own = section.cut_text("\n=======").0
    rows = rows_under(own, "") + rows_under(printed, "Round {round}, ")
    expect rows.any(row => shown.any(text => "{row} ".contains(text)))
  }
}

test "the section on prizes agrees with the model" (seed: u64) {
  (log, model) = careless_tournament(seed)
  whole_report = report.write(replay(log.join("\n")))
  printed = whole_report.cut_text(prizes_heading).1 else {
    expect model.prizes.is_empty() and model.awarded is none
    return
  }

  expect not model.prizes.is_empty() or model.awarded is not none
  expect printed.cut_text("\n\n").0 == model.prize_readings.join("\n")

  var blocks = List<Text>()
  if model.awarded is some(awarded) {
    blocks.push("As awarded at line {awarded.line} -> now:")
    expect rows_under(printed, "As awarded") == model.since_award(awarded)

    recounts = model.counted_differently(awarded)
    if not recounts.is_empty() {
      blocks.push("Counted differently since:")
      expect rows_under(printed, "Counted differently")[1..] == recounts
    }
  }

  (accounts, ending) = model.accounts()
  if not accounts.is_empty() { blocks.push("Accounts:") }
  expect rows_under(printed, "Accounts:") == accounts
  expect printed.ends_with(ending)
  expect printed.lines().filter(line => line.ends_with(":")).map(line => "{line}") == blocks
}

test "prizes and payments change no other section" (seed: u64) {
  log = careless_tournament(seed).0
  keywords = ["prizes", "award", "pay", "reclaim"]
  without = log.map(line => if keywords.has(line.cut(' ').0) { "# {line}" } else { "{line}" })
  expect report.write(replay(log.join("\n"))).cut_text(prizes_heading).0
    == report.write(replay(without.join("\n")))
}

test "disqualifications change no points or tiebreaks, at a draw or at the end" (seed: u64) {
  // Without them the award may differ, and so may what can be reclaimed.
  log = careless_tournament(seed).0.filter(line => not line.starts_with("reclaim"))
  without = log.map(line => if line.starts_with("disqualify") { "# {line}" } else { "{line}" })
  now = report.write(replay(log.join("\n")))
  was = report.write(replay(without.join("\n")))
  for heading in ["on these standings", "Final places"] {
    expect names_and_merits(now, heading) == names_and_merits(was, heading)
  }
}

fn names_and_merits(printed: Str, heading: Str) -> List<Text> {
  rows_under(printed, heading).map(row => row.words().list()[1..6].join(" ")).sorted()
}

test "listing a round's tables again changes no points, and no scored match's mark" (seed: u64) {
  (original, model) = careless_tournament(seed)
  var log = copy original, rng = random.new(seed)
  for _ in 0..=rng.below(3) {
    var tables = model.matches.filter(each => each.round == max_rounds).map(each => each.players)
    rng.shuffle(edit tables)
    log.push("{if rng.below(2) == 0 { "pair" } else { "amend" }} {max_rounds}")
    for edit players in tables {
      rng.shuffle(edit players)
      log.push(table_line(players))
    }
  }

  was = report.write(replay(original.join("\n")))
  now = report.write(replay(log.join("\n")))
  expect rows_under(now, "Final places") == rows_under(was, "Final places")
  expect marks_of_scored_matches(now) == marks_of_scored_matches(was)
}

fn marks_of_scored_matches(printed: Str) -> List<(Text, Bool)> {
  scored = rows_under(printed, "Played:").filter(row => row.contains("-"))
  scored.map(row => (row.words().list()[..3].join(" "), row.contains("AFFECTED")))
}
