import ./layout { describe }
import ./scorecard { scorecards }
import ./table_lists { all_surviving, blamable_tables }
import ./tournament { Tournament, replay }

const second_draw = "pair 2\nmatch A vs C\nbye B\nmatch D vs E"
const a_wins = "result 1 A 2-0 B"
const reversal = "reverse 1 A vs B"
const retraction = "retract 1 A vs B"

fn after_first_draw(lines: [Str]) -> Tournament {
  entries = "enter A\nenter B\nenter C\nenter D\nenter E"
  replay("{entries}\npair 1\nmatch A vs B\nmatch C vs D\nbye E\n{lines.join("\n")}")
}

// Returns the matches that are marked, and checks that just those are blamed on some score.
fn affected(lines: [Str]) -> List<Text> {
  tournament = after_first_draw(lines)
  cards = scorecards(tournament)
  matches = all_surviving(tournament)
  marked = matches.filter(table => is_affected(cards, table))
  effects = matches.flat_map(source => effects_of(cards, blamable_tables(tournament), source))
  expect marked == matches.filter(table => effects.any(effect => effect.table == table))
  marked.map(table => "{table.round}: {describe(tournament.players, table.pairing)}")
}

test "a wrong score affects its own players' next match or bye" {
  fix = each(reversal, "correct 1 A 1-1 B", "{retraction}\nresult 1 B 2-0 A")
  expect affected([a_wins, second_draw, fix]) == ["2: A vs C", "2: B (bye)"]
}

test "it goes on doing so until it's corrected" {
  expect affected([a_wins, second_draw, "pair 3\nmatch D vs A", reversal, "pair 4\nmatch A vs E"])
    == ["2: A vs C", "2: B (bye)", "3: D vs A"]
}

test "a score that's retracted for good affects whoever had points from it" {
  expect affected([a_wins, second_draw, retraction]) == ["2: A vs C"]
}

test "a score that was corrected before the draw affects nothing" {
  expect affected([a_wins, reversal, second_draw]).is_empty()
}

test "a result that was missing at the draw affects nothing, even if it's corrected" {
  expect affected([second_draw, a_wins, each("", reversal)]).is_empty()
  expect affected([a_wins, retraction, second_draw, "result 1 B 2-0 A"]).is_empty()
}

test "a correction that leaves the points alone affects nothing" {
  expect affected([a_wins, second_draw, "correct 1 A 2-1 B"]).is_empty()
}

test "if a correction is undone, the correction was the mistake" {
  expect affected([a_wins, second_draw, reversal, reversal]).is_empty()
  expect affected([a_wins, reversal, second_draw, reversal]) == ["2: A vs C", "2: B (bye)"]
}

test "a match is judged by the draw that made it" {
  expect affected([a_wins, second_draw, reversal, second_draw]).is_empty()
  expect affected([a_wins, second_draw, reversal, "amend 2\nmatch B vs E"]) == ["2: A vs C"]
}

test "a wrong score can't affect its own round" {
  expect affected([a_wins, "amend 1\nmatch C vs E", reversal]).is_empty()
}

test "a scrapped match's score affects nothing" {
  expect affected([a_wins, "amend 1\nmatch A vs E", second_draw, reversal]).is_empty()
}

test "two wrong scores can cancel out" {
  third_draw = "pair 3\nmatch A vs D\nmatch C vs E"
  lines = [a_wins, second_draw, "result 2 C 2-0 A", third_draw, reversal, "reverse 2 A vs C"]
  expect affected(lines) == ["2: A vs C", "2: B (bye)", "3: C vs E"]
}

// Returns the scrapped matches that A's first score is blamed for.
fn blamed_though_scrapped(lines: [Str]) -> List<Text> {
  tournament = after_first_draw(lines)
  source = all_surviving(tournament)[0]
  effects = effects_of(scorecards(tournament), blamable_tables(tournament), source)
  scrapped = effects.map(effect => effect.table).filter(table => not table.pairing.survives())
  scrapped.map(table => "{table.round}: {describe(tournament.players, table.pairing)}")
}

test "a scrapped table is blamed on a score only if it ever had a result" {
  slip = "result 2 A 2-0 C"
  lines = each("{slip}\npair 2", "pair 2\n{slip}", "{slip}\nretract 2 A vs C\npair 2")
  expect blamed_though_scrapped([a_wins, second_draw, lines, reversal]) == ["2: A vs C"]
  expect blamed_though_scrapped([a_wins, second_draw, "pair 2", reversal]).is_empty()
}

test "a scrapped match is judged by the draw that first paired it, though it stood through another" {
  stands = "result 2 A 2-0 C\n{second_draw}"
  expect blamed_though_scrapped([a_wins, second_draw, reversal, stands, "pair 2"]) == ["2: A vs C"]
  expect blamed_though_scrapped([a_wins, second_draw, reversal, stands, "pair 2", reversal])
    .is_empty()
}

test "wrong scores that cancel out aren't blamed for a scrapped match" {
  third_round = "pair 3\nmatch A vs D\nresult 3 A 2-0 D\npair 3"
  lines = [a_wins, second_draw, "result 2 C 2-0 A", third_round, reversal]
  expect blamed_though_scrapped(lines) == ["3: A vs D"]
  expect blamed_though_scrapped([lines.join("\n"), "reverse 2 A vs C"]).is_empty()
}

// Returns the group that A was drawn from for A's last match.
fn last_group(lines: [Str]) -> (Int, Int, List<(Int, Cause)>) {
  cards = scorecards(after_first_draw(lines))
  group = points_group(cards[0], cards[0].played.last() else panic("A played in round 1"))
  (group.paired_on, group.earned, group.causes)
}

test "a wrong score or a late result can put a player in the wrong group" {
  expect last_group([a_wins, second_draw]) == (3, 3, [])
  expect last_group([a_wins, second_draw, reversal]) == (3, 0, [(1, :wrong_score)])
  expect last_group([second_draw, a_wins]) == (0, 3, [(1, :late_result)])
}

test "a late loss leaves a player in the right group" {
  expect last_group([second_draw, "result 1 B 2-0 A"]) == (0, 0, [])
}

test "a late win can make up for a wrong one, which still affects the match" {
  lines = [a_wins, second_draw, "pair 3\nmatch A vs D", reversal, "result 2 A 2-0 C"]
  expect last_group(lines) == (3, 3, [(1, :wrong_score), (2, :late_result)])
  expect affected(lines).has("3: A vs D")
}
