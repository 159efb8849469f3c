// Invents the log of a carelessly run tournament, and tells the model of each line as it's written.
import random { Rng }
import ./model { DrawAction, Match, Model, max_players, max_rounds, money, score_text }

const games: List<(Int, Int, Int)> = [
  (2, 0, 0),
  (2, 1, 0),
  (0, 2, 0),
  (1, 2, 0),
  (1, 1, 1),
  (1, 0, 1),
  (0, 0, 0),
]

type Scorekeeper {
  rng: Rng,
  log: List<Text> = [],
  model: Model = Model {},
  listed: List<List<Int>> = [],  // These are all the tables of the latest round's draws.
}

// Returns the lines of a log, and the model that has followed them.
pub fn careless_tournament(seed: u64) -> (List<Text>, Model) {
  var keeper = Scorekeeper { rng: random.new(seed) }
  for player in 0..2 + keeper.rng.below(max_players - 2) { keeper.enter(player) }

  keeper.handle_prizes()
  has_disputes = keeper.rng.below(2) == 0
  for round in 1..=max_rounds {
    keeper.listed.clear()
    keeper.draw(round, :pair)
    for _ in 0..keeper.rng.below(6) {
      match keeper.rng.below(9) {
        0 => keeper.enter_or_withdraw()
        1 => keeper.draw(round, :pair_again)
        2 => keeper.draw(round, :amend)
        3 => keeper.change_scrapped_score()
        else => keeper.change_some_scores()
      }

      if has_disputes and keeper.rng.below(4) == 0 { keeper.disqualify() }
      if keeper.rng.below(2) == 0 { keeper.handle_prizes() }
    }
  }

  (keeper.log, keeper.model)
}

fn Scorekeeper.enter(edit self, player: Int) {
  @log.push("enter P{player}")
  @model.enter(player)
}

fn Scorekeeper.enter_or_withdraw(edit self) {
  player = @rng.below(min(@model.is_active.size + 1, max_players))
  if @model.disqualified.has(player) { return }
  if @model.is_active.get(player) == true {
    @log.push("withdraw P{player}")
    @model.withdraw(player)
  } else {
    @enter(player)
  }
}

fn Scorekeeper.disqualify(edit self) {
  player = @rng.below(@model.is_active.size)
  if @model.disqualified.has(player) { return }
  @log.push("disqualify P{player}")
  @model.disqualify(player)
}

fn Scorekeeper.draw(edit self, round: Int, action: DrawAction) {
  tables = @seat(@choose_players(action))
  @listed.extend(tables)
  @log.push("{if action is :amend { "amend" } else { "pair" }} {round}")
  @model.draw(@log.size, action, tables)
  for players in tables { @log.push(table_line(players)) }
}

pub fn table_line(players: [Int]) -> Text {
  if players is [a, b] { "match P{a} vs P{b}" } else { "bye P{players[0]}" }
}

// A draw may pass over an active player, or seat one who has gone. A stray one seats nobody.
fn Scorekeeper.choose_players(edit self, action: DrawAction) -> List<Int> {
  var chosen = List<Int>()
  is_stray = @rng.below(8) == 0
  for player, is_active in @model.is_active {
    is_passed_over = is_stray or @rng.below(if action is :amend { 2 } else { 10 }) == 0
    is_listed = is_active or @rng.below(4) == 0
    if is_listed and not is_passed_over { chosen.push(player) }
  }

  chosen
}

// A new draw often repeats tables of the round's earlier ones, with either player first.
fn Scorekeeper.seat(edit self, take waiting: List<Int>) -> List<List<Int>> {
  var tables = List<List<Int>>()
  for earlier in @listed {
    if @rng.below(3) > 0 or not earlier.all(player => waiting.has(player)) { continue }
    waiting.retain(player => not earlier.has(player))
    tables.push(if @rng.below(2) == 0 { earlier } else { earlier.reversed() })
  }

  @rng.shuffle(edit waiting)
  for players in waiting.chunks(2) { tables.push(players) }
  @rng.shuffle(edit tables)
  tables
}

fn Scorekeeper.change_some_scores(edit self) {
  for played in copy @model.matches {
    odds = if played.score is none { 2 } else { 6 }
    if @rng.below(odds) == 0 { @change_score(played) }
  }
}

// A slip only reaches a scrapped match if its players weren't paired again in that round.
fn Scorekeeper.change_scrapped_score(edit self) {
  scrapped = @model.scrapped.map(each => each.0)
  if scrapped.is_empty() { return }
  gone = scrapped[@rng.below(scrapped.size)]
  is_replaced = (@model.matches + scrapped).any(other => {
    other.round == gone.round
      and other.id > gone.id
      and other.players.sorted() == gone.players.sorted()
  })

  if not is_replaced { @change_score(gone) }
}

fn Scorekeeper.change_score(edit self, played: Match) {
  [a, b] = played.players else return
  (won, lost, tied) = games[@rng.below(games.size)]
  slip = if @rng.below(2) == 0 {
    "{played.round} P{a} {score_text((won, lost, tied))} P{b}"
  } else {
    "{played.round} P{b} {score_text((lost, won, tied))} P{a}"
  }

  (line, score): (Text, (Int, Int, Int)?) = match (played.score, @rng.below(4)) {
    (none, _) => ("result {slip}", (won, lost, tied))
    (some(_), 0) => ("retract {played.round} P{b} vs P{a}", none)
    (some(was), 1) => ("reverse {played.round} P{a} vs P{b}", (was.1, was.0, was.2))
    (some(_), _) => ("correct {slip}", (won, lost, tied))
  }

  @log.push(line)
  @model.set_score(@log.size, played.id, score)
}

fn Scorekeeper.handle_prizes(edit self) {
  if @rng.below(3) == 0 {
    prizes = List.filled_by(1 + @rng.below(max_players + 1), _ => random_cents(edit @rng))
    @log.push("prizes {prizes.map(money).join(" ")}")
    @model.set_prizes(@log.size, prizes)
  } else if @model.awarded is not none {
    player = @rng.below(@model.is_active.size)
    cents = random_cents(edit @rng)
    change = if @rng.below(2) == 0 { cents } else { -min(cents, @model.holds[player]) }
    @log.push("{if change < 0 { "reclaim" } else { "pay" }} {money(change.abs())} P{player}")
    @model.pay(player, change)
  } else if @model.round > 0 and @rng.below(2) == 0 {
    @log.push("award")
    @model.award(@log.size)
  }
}

fn random_cents(edit rng: Rng) -> Int { rng.below([1, 5, 10_000, 100_000_001][rng.below(4)]) }
