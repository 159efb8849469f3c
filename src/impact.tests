import ./helpers { after_draw_of_five }
import ./layout { describe }
import ./scorecard { scorecards }
import ./table_lists { all_surviving, blamable_tables }

const second_draw = "pair 2\nmatch Ann vs Cy\nbye Bo\nmatch Di vs Éd"
const ann_wins = "result 1 Ann 2-0 Bo"
const reversal = "reverse 1 Ann vs Bo"
const retraction = "retract 1 Ann vs Bo"

// Returns the matches that are marked, and checks that just those are blamed on some score.
fn affected(lines: [Str]) -> List<Text> {
  tournament = after_draw_of_five(lines.join("\n"))
  cards = scorecards(tournament)
  matches = all_surviving(tournament)
  marked = matches.filter(table => is_affected(cards, table))
  effects = matches.flat_map(source => effects_of(cards, blamable_tables(tournament), source))
  expect marked == matches.filter(table => effects.any(effect => effect.table == table))
  marked.map(table => "{table.round}: {describe(tournament.players, table.pairing)}")
}

test "a wrong score affects its own players' next match or bye" {
  fix = each(reversal, "correct 1 Ann 1-1 Bo", "{retraction}\nresult 1 Bo 2-0 Ann")
  expect affected([ann_wins, second_draw, fix]) == ["2: Ann vs Cy", "2: Bo (bye)"]
}

test "it goes on doing so until it's corrected" {
  expect affected([
    ann_wins,
    second_draw,
    "pair 3\nmatch Di vs Ann",
    reversal,
    "pair 4\nmatch Ann vs Éd",
  ]) == ["2: Ann vs Cy", "2: Bo (bye)", "3: Di vs Ann"]
}

test "a score that's retracted for good affects whoever had points from it" {
  expect affected([ann_wins, second_draw, retraction]) == ["2: Ann vs Cy"]
}

test "a score that was corrected before the draw affects nothing" {
  expect affected([ann_wins, reversal, second_draw]).is_empty()
}

test "a result that was missing at the draw affects nothing, even if it's corrected" {
  expect affected([second_draw, ann_wins, each("", reversal)]).is_empty()
  expect affected([ann_wins, retraction, second_draw, "result 1 Bo 2-0 Ann"]).is_empty()
}

test "a correction that leaves the points alone affects nothing" {
  expect affected([ann_wins, second_draw, "correct 1 Ann 2-1 Bo"]).is_empty()
}

test "if a correction is undone, the correction was the mistake" {
  expect affected([ann_wins, second_draw, reversal, reversal]).is_empty()
  expect affected([ann_wins, reversal, second_draw, reversal]) == ["2: Ann vs Cy", "2: Bo (bye)"]
}

test "a match is judged by the draw that made it" {
  expect affected([ann_wins, second_draw, reversal, second_draw]).is_empty()
  expect affected([ann_wins, second_draw, reversal, "amend 2\nmatch Bo vs Éd"]) == ["2: Ann vs Cy"]
}

test "a wrong score can't affect its own round" {
  expect affected([ann_wins, "amend 1\nmatch Cy vs Éd", reversal]).is_empty()
}

test "a scrapped match's score affects nothing" {
  expect affected([ann_wins, "amend 1\nmatch Ann vs Éd", second_draw, reversal]).is_empty()
}

test "two wrong scores can cancel out" {
  third_draw = "pair 3\nmatch Ann vs Di\nmatch Cy vs Éd"
  lines = [
    ann_wins,
    second_draw,
    "result 2 Cy 2-0 Ann",
    third_draw,
    reversal,
    "reverse 2 Ann vs Cy",
  ]
  expect affected(lines) == ["2: Ann vs Cy", "2: Bo (bye)", "3: Cy vs Éd"]
}

// Returns the scrapped matches that Ann's first score is blamed for.
fn blamed_though_scrapped(lines: [Str]) -> List<Text> {
  tournament = after_draw_of_five(lines.join("\n"))
  source = all_surviving(tournament)[0]
  effects = effects_of(scorecards(tournament), blamable_tables(tournament), source)
  scrapped = effects.map(effect => effect.table).filter(table => not table.pairing.survives())
  scrapped.map(table => "{table.round}: {describe(tournament.players, table.pairing)}")
}

test "a scrapped table is blamed on a score only if it ever had a result" {
  slip = "result 2 Ann 2-0 Cy"
  lines = each("{slip}\npair 2", "pair 2\n{slip}", "{slip}\nretract 2 Ann vs Cy\npair 2")
  expect blamed_though_scrapped([ann_wins, second_draw, lines, reversal]) == ["2: Ann vs Cy"]
  expect blamed_though_scrapped([ann_wins, second_draw, "pair 2", reversal]).is_empty()
}

test "a scrapped match is judged by the draw that first paired it, though it stood through another" {
  stands = "result 2 Ann 2-0 Cy\n{second_draw}"
  expect blamed_though_scrapped([ann_wins, second_draw, reversal, stands, "pair 2"])
    == ["2: Ann vs Cy"]
  expect blamed_though_scrapped([ann_wins, second_draw, reversal, stands, "pair 2", reversal])
    .is_empty()
}

test "wrong scores that cancel out aren't blamed for a scrapped match" {
  third_round = "pair 3\nmatch Ann vs Di\nresult 3 Ann 2-0 Di\npair 3"
  lines = [ann_wins, second_draw, "result 2 Cy 2-0 Ann", third_round, reversal]
  expect blamed_though_scrapped(lines) == ["3: Ann vs Di"]
  expect blamed_though_scrapped([lines.join("\n"), "reverse 2 Ann vs Cy"]).is_empty()
}

// Returns the group that Ann was drawn from for Ann's last match.
fn last_group(lines: [Str]) -> (Int, Int, List<(Int, Cause)>) {
  cards = scorecards(after_draw_of_five(lines.join("\n")))
  group = points_group(cards[0], cards[0].played.last() else panic("Ann played in round 1"))
  (group.paired_on, group.earned, group.causes)
}

test "a wrong score or a late result can put a player in the wrong group" {
  expect last_group([ann_wins, second_draw]) == (3, 3, [])
  expect last_group([ann_wins, second_draw, reversal]) == (3, 0, [(1, :wrong_score)])
  expect last_group([second_draw, ann_wins]) == (0, 3, [(1, :late_result)])
}

test "a late loss leaves a player in the right group" {
  expect last_group([second_draw, "result 1 Bo 2-0 Ann"]) == (0, 0, [])
}

test "a late win can make up for a wrong one, which still affects the match" {
  lines = [ann_wins, second_draw, "pair 3\nmatch Ann vs Di", reversal, "result 2 Ann 2-0 Cy"]
  expect last_group(lines) == (3, 3, [(1, :wrong_score), (2, :late_result)])
  expect affected(lines).has("3: Ann vs Di")
}
