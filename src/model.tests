// A plain model of a tournament, which is told what happened and works out what the report should
// say. It shares no code with the program. It overwrites scores, moves scrapped matches aside and
// copies the whole scoresheet at each draw, where the program works back from a history.

pub const max_rounds = 4
pub const max_players = 8

// This stands for 100%. Every rate of up to 12 games, and every mean of up to 4, is then whole.
const whole = 3 * 27_720 * 12
const no_rate = -1
const no_place = max_players + 1  // This sorts after every real place.

// A bye has one player. `id` is the line that first listed the match, and `sheet` is the position
// of the scoresheet that it was drawn from. A score is the games won, lost and tied by the first
// player.
pub data Match {
  id: Int,
  round: Int,
  players: List<Int>,
  score: (Int, Int, Int)?,
  first_score: (Int, Int, Int)?,
  sheet: Int,
  shows_draw: Bool,  // An amendment paired it, or it stood through a later draw.
  remarks: List<Text>,
  slips: List<(Int, (Int, Int, Int)?)> = [],  // These are the lines that changed its score.
}

// A copy of the scoresheet at the award, and of what it gave each player who had entered.
pub data Awarded { line: Int, sheet: List<Match>, placings: List<List<Int>>, cents: List<Int> }

pub data Model {
  is_active: List<Bool> = [],
  disqualified: List<Int> = [],
  round: Int = 0,
  matches: List<Match> = [],
  sheets: List<List<Match>> = [],
  sheet_lines: List<Int> = [],
  draw_headings: List<Text> = [],
  standings_at_draws: List<Text> = [],
  scrapped: List<(Match, Int)> = [],      // Each has the line of the draw that scrapped it.
  left_out: Map<Int, List<Int>> = Map(),  // These are the players who had no seat in each round.
  prizes: List<Int> = [],                 // All money is in cents.
  prize_readings: List<Text> = [],        // These are the lines that Prizes begins with.
  awarded: Awarded? = none,
  holds: List<Int> = List.filled(max_players, 0),
}

fn is_scored_match(played: Match) -> Bool { played.players.size == 2 and played.score is not none }

pub fn score_text(score: (Int, Int, Int)) -> Text {
  "{score.0}-{score.1}" + if score.2 > 0 { "-{score.2}" } else { "" }
}

fn scores_of(sheet: [Match], player: Int) -> List<(Int, Int, Int)> {
  sheet.filter(each => each.players.has(player)).filter_map(each => {
    (won, lost, tied) = try each.score
    if each.players[0] == player { (won, lost, tied) } else { (lost, won, tied) }
  })
}

fn points(sheet: [Match], player: Int) -> Int {
  scores = scores_of(sheet, player)
  3 * scores.count(score => score.0 > score.1) + scores.count(score => score.0 == score.1)
}

fn rate(earned: Int, played: Int) -> Int {
  if played == 0 { no_rate } else { max(whole / 3, whole * earned / (3 * played)) }
}

fn match_rate(sheet: [Match], player: Int) -> Int {
  rate(points(sheet, player), scores_of(sheet, player).size)
}

fn game_rate(sheet: [Match], player: Int) -> Int {
  scores = scores_of(sheet, player)
  rate(scores.sum(score => 3 * score.0 + score.2), scores.sum(score => score.0 + score.1 + score.2))
}

fn average(rates: [Int]) -> Int {
  known = rates.filter(each => each != no_rate)
  if known.is_empty() { no_rate } else { known.sum() / known.size }
}

// Returns the player's points, and then the three tiebreaks.
fn merit(sheet: [Match], player: Int) -> List<Int> {
  finished = sheet.filter(each => each.players.has(player) and each.score is not none)
  opponents = finished.flat_map(each => each.players.filter(other => other != player))
  [
    points(sheet, player),
    average(opponents.map(other => match_rate(sheet, other))),
    game_rate(sheet, player),
    average(opponents.map(other => game_rate(sheet, other))),
  ]
}

fn percent(share: Int) -> Text {
  hundredths = (share * 10_000 + whole / 2) / whole
  if share == no_rate { "-" } else { "{hundredths / 100}.{(hundredths % 100).zero_pad(2)}" }
}

// Returns each player's place, followed by their merit.
fn Model.placings(self, sheet: [Match]) -> List<List<Int>> {
  merits = @players().map(player => merit(sheet, player))
  rivals = @players().filter(player => not @disqualified.has(player))
  @players().map(player => {
    ahead = rivals.count(rival => merits[rival] > merits[player])
    [if rivals.has(player) { 1 + ahead } else { no_place }] + merits[player]
  })
}

fn Model.players(self) -> List<Int> { List.filled_by(@is_active.size, player => player) }

fn place_text(place: Int) -> Text {
  if place == no_place { "-" } else { "{place}" }
}

pub fn Model.standings(self, sheet: [Match]) -> List<Text> {
  placings = @placings(sheet)
  @players().sorted_by(player => placings[player][0]).map(player => {
    own = placings[player]
    absence = if @disqualified.has(player) { " disqualified" } else { " withdrawn" }
    status = if @is_active[player] { "" } else { absence }
    "{place_text(own[0])} P{player} {own[1]} {own[2..].map(percent).join(" ")}{status}"
  })
}

// Returns each player's share. One who is level with others covers as many places as they are.
fn Model.shares(self) -> List<Int> {
  places = @placings(@matches).map(own => own[0])
  places.map(place => {
    if place == no_place { return 0 }
    level = places.count(other => other == place)
    List.filled_by(level, below => @prizes.get(place - 1 + below) else 0).sum() / level
  })
}

pub fn money(cents: Int) -> Text { "{cents / 100}.{(cents % 100).zero_pad(2)}" }

// The methods from here to `Model.pay` take in what happened.

pub fn Model.enter(edit self, player: Int) {
  if player == @is_active.size { @is_active.push(true) } else { @is_active[player] = true }
}

pub fn Model.withdraw(edit self, player: Int) { @is_active[player] = false }

pub fn Model.disqualify(edit self, player: Int) {
  @disqualified.push(player)
  @is_active[player] = false
}

pub table DrawAction | heading: Str {
  pair               | "Paired"
  pair_again         | "Paired again"
  amend              | "Amended"
}

// The tables are listed on the lines straight after the draw's own.
pub fn Model.draw(edit self, line: Int, action: DrawAction, tables: [List<Int>]) {
  if action is :pair { @round += 1 }
  round = @round
  sheet = @matches.filter(each => each.round < round)
  if round > 1 { @standings_at_draws.append(@standings(sheet)) }
  @sheets.push(sheet)
  @sheet_lines.push(line)
  @draw_headings.push("{action.heading} at line {line}")

  before = copy @matches
  scored = before.filter(each => each.round == round and is_scored_match(each))
  if action is not :amend { @matches = sheet }
  for at, players in tables {
    @matches.retain(each => each.round < round or not players.any(one => each.players.has(one)))
    if scored.first_where(each => each.players.sorted() == players.sorted()) is some(standing) {
      @matches.push(Match { ..standing, shows_draw: true })
    } else {
      @matches.push(@new_match(line + 1 + at, players, action))
    }
  }

  @matches.sort_by(each => each.id)
  @note_scrapped(before, line)
  @note_left_out()
}

fn Model.new_match(self, id: Int, players: [Int], action: DrawAction) -> Match {
  score: (Int, Int, Int)? = if players.size == 1 { (2, 0, 0) } else { none }
  var remarks = List<Text>()
  for player in players {
    if @disqualified.has(player) {
      remarks.push("P{player} had been disqualified")
    } else if not @is_active[player] {
      remarks.push("P{player} had withdrawn")
    }
  }

  Match {
    id,
    round: @round,
    players,
    score,
    first_score: score,
    sheet: @sheets.size - 1,
    shows_draw: action is :amend,
    remarks,
  }
}

// Moves aside the matches that were there before the draw at this line, and aren't now.
fn Model.note_scrapped(edit self, before: [Match], line: Int) {
  for gone in before.filter(was => not @matches.any(now => now.id == was.id)) {
    @scrapped.push((gone, line))
  }

  @scrapped.sort_by(((gone, _)) => gone.id)
}

// Once a player has been left out, only a seat takes them off the list.
fn Model.note_left_out(edit self) {
  seated = @matches.filter(each => each.round == @round).flat_map(each => each.players)
  edit left_out = @left_out.get_or_insert(@round, [])
  for player, is_active in @is_active {
    if is_active { left_out.push_unique(player) }
  }

  left_out.retain(player => not seated.has(player))
}

// Gives a match its new score, or none, whether or not it was scrapped.
pub fn Model.set_score(edit self, line: Int, id: Int, score: (Int, Int, Int)?) {
  for edit played in @matches {
    if played.id == id { played.set_score(line, score, @round) }
  }

  for edit each in @scrapped {
    if each.0.id == id { each.0.set_score(line, score, @round) }
  }
}

fn Match.set_score(edit self, line: Int, score: (Int, Int, Int)?, latest_round: Int) {
  if @first_score is none {
    @first_score = score
    if @round < latest_round { @remarks.push("entered late at line {line}") }
  }

  if score != @score { @slips.push((line, score)) }
  @score = score
}

pub fn Model.set_prizes(edit self, line: Int, prizes: [Int]) {
  @prizes = prizes
  if edit @prize_readings.last() is some(earlier) {
    earlier = earlier.replace(":", ", replaced at line {line}:")
  }

  @prize_readings.push("Prize list at line {line}: {prizes.map(money).join(", ")}")
}

pub fn Model.award(edit self, line: Int) {
  if @prizes.is_empty() {
    @prize_readings.push(
      "The award at line {line} came before any prize list, so it handed out nothing."
    )
  }

  cents = @shares()
  for player, share in cents { @holds[player] = share }
  @awarded = Awarded { line, sheet: @matches, placings: @placings(@matches), cents }
}

// The amount is negative if it's reclaimed.
pub fn Model.pay(edit self, player: Int, cents: Int) { @holds[player] += cents }

// The rest works out the rows of the report, with one space between their words.

// Would putting right the scores on the sheet have changed this player's points?
fn Model.was_misled(self, played: Match, player: Int) -> Bool {
  sheet = @sheets[played.sheet]
  mended = @matches.filter(now => sheet.any(was => was.id == now.id and was.score is not none))
  points(sheet, player) != points(mended, player)
}

fn Model.is_affected(self, played: Match) -> Bool {
  played.players.any(player => @was_misled(played, player))
}

fn title(played: Match, between: Str) -> Text {
  if played.players is [a, b] { "P{a} {between} P{b}" } else { "P{played.players[0]} (bye)" }
}

fn title_with_score(played: Match) -> Text { title(played, played.score.map(score_text) else "vs") }

pub fn Model.played_rows(self) -> List<Text> { @matches.map(played => @played_row(played)) }

fn Model.played_row(self, played: Match) -> Text {
  var notes = List<Text>()
  if @is_affected(played) { notes.push("AFFECTED") }
  if played.score is none { notes.push("no result") }
  if played.shows_draw { notes.push("paired at line {@sheet_lines[played.sheet]}") }
  notes.extend(played.remarks)
  if played.slips is [_, .., (line, _)] {
    notes.push("{if played.score is none { "retracted" } else { "corrected" }} at line {line}")
  }

  "{title_with_score(played)} {notes.join("; ")}".trim()
}

pub fn Model.scrapped_rows(self) -> List<Text> {
  @scrapped.map(((gone, line)) => "{title_with_score(gone)} at line {line}")
}

pub fn Model.uncounted_rows(self) -> List<Text> {
  lost = @scrapped.filter(((gone, _)) => is_scored_match(gone))
  lost.map(((gone, line)) => "Round {gone.round} {title_with_score(gone)} at line {line}")
}

// Returns each round's number with each name that it left out.
pub fn Model.left_out_names(self) -> List<(Int, Text)> {
  @left_out.entry_list()
    .flat_map(entry => entry.value.sorted().map(player => (entry.key, "P{player}")))
}

// Returns the matches whose score was changed or retracted, even if they were scrapped.
pub fn Model.corrected(self) -> List<Match> {
  @surviving_or_played().filter(each => each.slips.size > 1)
}

pub fn Model.history_heading(self, source: Match) -> Text {
  fate = @scrapped_at(source).map(line => ", scrapped at line {line}") else ""
  "Round {source.round}, {title(source, "vs")}{fate}:"
}

// A wrong slip was in force at each draw whose scoresheet has it as the match's latest.
pub fn Model.history(self, source: Match) -> List<Text> {
  var rows = List<Text>()
  for slip in source.slips {
    (line, score) = slip
    var draws = List<Text>()
    for at, sheet in @sheets {
      if sheet.any(each => each.slips.last() == slip) { draws.push("line {@sheet_lines[at]}") }
    }

    entered = "line {line} {title_with_score(Match { ..source, score })}"
    rows.push(
      if score is none {
        "line {line} retracted"
      } else if score == source.score or draws.is_empty() {
        entered
      } else {
        "{entered} in force at {draws.size.with_noun("draw")}: {draws.join(", ")}"
      }
    )
  }

  rows
}

// Returns the line of the draw that scrapped a match, if one did.
pub fn Model.scrapped_at(self, played: Match) -> Int? {
  @scrapped.first_where(((gone, _)) => gone.id == played.id).map(((_, line)) => line)
}

// A match that had a result was played, whatever became of it.
fn Model.surviving_or_played(self) -> List<Match> {
  gone = @scrapped.map(each => each.0).filter(each => not each.slips.is_empty())
  (@matches + gone).sorted_by(each => each.id)
}

pub fn Model.effects(self, source: Match) -> List<Text> {
  tables = @surviving_or_played()
  var rows = List<Text>()
  for round in source.round + 1..=max_rounds {
    for player in source.players {
      for played in tables.filter(each => each.round == round and each.players.has(player)) {
        seen = @sheets[played.sheet].filter(each => each.id == source.id and each.score is not none)
        excess = points(seen, player) - points([source], player)
        if seen.is_empty() or excess == 0 or not @was_misled(played, player) { continue }

        amount = "{excess.abs().with_noun("point")} too {if excess > 0 { "many" } else { "few" }}"
        fate = @scrapped_at(played).map(line => " scrapped at line {line}") else ""
        rows.push("Round {round} {title(played, "vs")} P{player} had {amount}{fate}")
      }
    }
  }

  rows
}

// Returns nothing if the player was in the right group.
fn Model.reasons(self, played: Match, player: Int) -> List<Text> {
  sheet = @sheets[played.sheet]
  earlier = @matches.filter(each => each.round < played.round)
  if points(sheet, player) == points(earlier, player) { return [] }

  var reasons = List<Text>()
  for at, was in sheet {
    if points([was], player) == points([earlier[at]], player) { continue }
    cause = match (was.first_score, was.score) {
      (none, _) => "result was late"
      (_, none) => "score was retracted"
      else => "score was wrong"
    }

    reasons.push("P{player}'s round {was.round} {cause}")
  }

  reasons
}

pub fn Model.wrong_groups(self) -> List<Text> {
  @matches.filter_map(played => {
    earlier = @matches.filter(each => each.round < played.round)
    shown = played.players.map(player => "{points(@sheets[played.sheet], player)}").join(" vs ")
    real = played.players.map(player => "{points(earlier, player)}").join(" vs ")
    why = played.players.flat_map(player => @reasons(played, player)).join("; ")
    if shown == real { none } else { "{played.round} {title(played, "vs")} {shown} {real} {why}" }
  })
}

// Returns the players in the order of the final places.
fn Model.best_first(self) -> List<Int> {
  placings = @placings(@matches)
  @players().sorted_by(player => placings[player][0])
}

fn comparison(player: Int, was: [Int], now: [Int]) -> Text {
  cells = List.filled_by(now.size, column => {
    values: List<Int> = if was[column] == now[column] {
      [now[column]]
    } else {
      [was[column], now[column]]
    }

    shown = values.map(value => match column {
      0 => place_text(value)
      1 => "{value}"
      else => percent(value)
    })

    shown.join(" -> ")
  })

  "{cells[0]} P{player} {cells[1..].join(" ")}"
}

pub fn Model.changed_standings(self) -> List<Text> {
  was = @placings(@matches.map(each => Match { ..each, score: each.first_score }))
  now = @placings(@matches)
  changed = @best_first().filter(player => was[player] != now[player])
  changed.map(player => comparison(player, was[player], now[player]))
}

pub fn Model.since_award(self, awarded: Awarded) -> List<Text> {
  now = @placings(@matches)
  entered = @best_first().filter(player => player < awarded.placings.size)
  entered.map(player => comparison(player, awarded.placings[player], now[player]))
}

fn as_counted(sheet: [Match], id: Int) -> Text {
  sheet.first_where(each => each.id == id and each.score is not none).map(title_with_score) else "-"
}

pub fn Model.counted_differently(self, awarded: Awarded) -> List<Text> {
  var tables = (awarded.sheet + @matches).map(each => (each.round, each.id)).sorted()
  tables.dedup()
  tables.filter_map(((round, id)) => {
    (then, now) = (as_counted(awarded.sheet, id), as_counted(@matches, id))
    if then == now { none } else { "{round} {then} {now}" }
  })
}

// Returns the rows of Accounts, and the two lines that end the report.
pub fn Model.accounts(self) -> (List<Text>, Text) {
  placings = @placings(@matches)
  shares = @shares()
  var rows = List<Text>(), to_players = 0, to_shop = 0
  for player in @best_first() {
    amounts = [@awarded?.cents.get(player) else 0, @holds[player], shares[player]]
    var row = "{place_text(placings[player][0])} P{player} {amounts.map(money).join(" ")}"
    gap = shares[player] - @holds[player]
    if gap > 0 {
      row.add(" is owed {money(gap)}")
      to_players += gap
    } else if gap < 0 {
      row.add(" owes {money(-gap)}")
      to_shop -= gap
    }

    if amounts.sum() > 0 { rows.push(row) }
  }

  ending = """
    Of {money(@prizes.sum())} in prizes, {money(@prizes.sum() - shares.sum())} is left over.
    The shop owes {money(to_players)}, and is owed {money(to_shop)}.

    """
  (rows, ending)
}
