fn ann_and_bo(round: Int, change: ScoreChange) -> Event {
  :score(ScoreLine { round, player: "Ann Lee", opponent: "Bo", change })
}

test "reads each kind of event" {
  expect parse("enter Ann Lee") == :enter("Ann Lee")
  expect parse("withdraw Bo") == :withdraw("Bo")
  expect parse("disqualify Ann Lee") == :disqualify("Ann Lee")
  expect parse("pair 2") == :draw(:full, 2)
  expect parse("amend 12") == :draw(:amendment, 12)
  expect parse("match Ann Lee vs Bo") == :seat("Ann Lee", "Bo")
  expect parse("bye Bo") == :seat("Bo", none)
  expect parse("result 1 Ann Lee 2-1 Bo") == ann_and_bo(1, :result(Score { won: 2, lost: 1 }))
  expect parse("correct 2 Ann Lee 0-1-2 Bo")
    == ann_and_bo(2, :correct(Score { won: 0, lost: 1, tied: 2 }))
  expect parse("reverse 3 Ann Lee vs Bo") == ann_and_bo(3, :reverse)
  expect parse("retract 4 Ann Lee vs Bo") == ann_and_bo(4, :retract)
  expect parse("prizes 30 60 12.5") == :prizes([30, 60, 12.50])
  expect parse("award") == :award
  expect parse("pay 10 Ann Lee") == :pay(10, "Ann Lee")
  expect parse("reclaim 0.5 7") == :reclaim(0.50, "7")
}

test "spacing, comments and the case of keywords don't matter" {
  expect parse(each("", " \t", "# a note", "  #note")) is none
  expect parse("  MATCH\tAnn \u{a0} Lee VS Bo # table 4") == :seat("Ann Lee", "Bo")
}

test "a name needs no quotes" {
  name = each("Seán O'Brien", "Mary-Jo", "Ann#42", "Player 2", "7", "李雷", "bye")
  expect parse("enter {name}") == :enter(name)
  expect parse("result 1 {name} 2-0 Bo") is some(:score(line)) and line.player == name
}

// Returns a name of one or two words, most of which have a # somewhere.
fn each_name() -> Text {
  words: List<Text> = ["Sam", "#1", "#2", "#late", "##", "Sam#", "#Sam#1"]
  first = each(words)
  if each(false, true) { "{first} {each(words)}" } else { first }
}

test "every word of a name is kept, in every event, up to a # that stands alone" {
  name = each_name()
  comment = each("", " #", " # slip #7", "\t#\tvs 2-0 # Bo")
  win = Score { won: 2, lost: 0 }
  line = ScoreLine { round: 1, player: name, opponent: name, change: :retract }
  events: List<(Text, Event)> = [
    ("enter {name}", :enter(name)),
    ("withdraw {name}", :withdraw(name)),
    ("disqualify {name}", :disqualify(name)),
    ("bye {name}", :seat(name, none)),
    ("match {name} vs {name}", :seat(name, name)),
    ("result 1 {name} 2-0 {name}", :score(ScoreLine { ..line, change: :result(win) })),
    ("correct 1 {name} 2-0 {name}", :score(ScoreLine { ..line, change: :correct(win) })),
    ("reverse 1 {name} vs {name}", :score(ScoreLine { ..line, change: :reverse })),
    ("retract 1 {name} vs {name}", :score(line)),
    ("pay 5 {name}", :pay(5, name)),
    ("reclaim 5 {name}", :reclaim(5, name)),
  ]
  for (text, event) in events {
    expect parse("{text}{comment}") == event
    expect parse("#{text}{comment}") is none and parse(" # {text}{comment}") is none
  }
}

test "names that differ in any word are different players'" {
  (a, b) = (each_name(), each_name())
  expect (entered_key(a) == entered_key(b)) == (a == b)
}

fn entered_key(name: Str) -> Text {
  some(:enter(entered)) = parse("enter {name}") else panic("that line enters a player")
  name_key(entered)
}

test "a word that begins with # isn't skipped after a round's number" {
  expect parse("{each("pair", "amend")} 2 #late") fails :bad_round
}

test "says what's wrong with a line" {
  expect parse([0xff]) fails :not_utf8
  expect parse("enter \u{1b}[31mAnn") fails :control_character
  expect parse("entre Ann") fails :unknown_event
  expect parse(each("enter", "bye # Ann", "match Ann vs", "result 1 2-0 Bo")) fails :missing_name
  expect parse(each("disqualify", "disqualify # Ann")) fails :missing_name
  expect parse(each("bye A vs B", "match A vs B vs C", "result 1 A 2-0 2-1 B")) fails :bad_name
  expect parse(
    each("pair", "pair 0", "pair -1", "pair 1 2", "result", "retract A vs B")
  ) fails :bad_round
  expect parse("pair 99999999999999999999") fails :bad_round
  expect parse(each("match Ann Bo", "reverse 1")) fails :bad_match
  expect parse(each("result 1", "correct 1 Ann vs Bo", "result 1 Ann 2:1 Bo")) fails :bad_score
}

test "says what's wrong with a line about prizes" {
  expect parse(each("prizes", "prizes # 5", "prizes 5 x", "prizes 5, 3")) fails :bad_amount
  expect parse(each("award Ann", "award 1", "award #late")) fails :bad_award
  expect parse(each("pay", "pay Ann", "pay Ann 5", "reclaim -5 Ann")) fails :bad_amount
  expect parse(each("pay 5", "reclaim 5 # Ann")) fails :missing_name
}

const direction_marks =
  "\u{61c}\u{200e}\u{200f}\u{202a}\u{202b}\u{202c}\u{202d}\u{202e}\u{2066}\u{2067}\u{2068}\u{2069}"

// Returns the event that a line stands for, or why it's refused.
fn reading(line: Str) -> (Event?, SyntaxError?) {
  event = parse(line) catch error { return (none, error) }
  (event, none)
}

// Each of these is a line's parts. The second, the fourth and so on are names or comments.
const lines_in_parts: List<Text> = [
  "enter | Ann Le\u{301}e ",
  "withdraw |Ann",
  "disqualify |Ann",
  "bye |Ann",
  "match | Ann Lee | vs | Sam #2 | # |table 4",
  "result 12 | Ann Lee | 2-1 | 7 ",
  "correct 1 |Ann| 1-1-1 |Bo",
  "reverse 12 | Ann | VS | Bo Lee ",
  "RETRACT 1 |Ann| vs |Bo",
  "pay 2.50 | Ann Lee ",
  "reclaim 5 |7",
  " pair 1 ",
  "amend 1",
  "prizes 60 30 ",
  "award ",
  " ",
  " #| note",
  // These are refused for the same reason with a mark in a name.
  "enter |",
  "enter |Ann vs Bo",
  "bye |Ann 2-1",
  "match |Ann 2-1| vs |Bo vs Cy",
  "result 0 |Ann| 2-1 |Bo",
]

test "a direction mark is passed over in a name or a comment, and refused anywhere else" {
  parts = each(lines_in_parts).split('|').list()
  for index, part in parts {
    chars = part.char_list().map(char => "{char}")
    for at in 0..=chars.size {
      touches_neighbor = at == 0 and index > 0 or at == chars.size and index < parts.size - 1
      is_passed_over = index % 2 == 1 or touches_neighbor
      expected = if is_passed_over { reading(parts.join("")) } else { (none, :control_character) }
      before = parts[..index].join("") + chars[..at].join("")
      after = chars[at..].join("") + parts[index + 1..].join("")
      for mark in direction_marks.chars { expect reading("{before}{mark}{after}") == expected }
    }
  }
}

test "a direction mark doesn't let another control character into a name" {
  expect parse("enter Ann\u{200e}{each("", " ")}\u{1b}[31m") fails :control_character
}

test "a mark outside a name is reported before the line's other faults" {
  line = each("entre _Ann", "pair 1 _", "prizes x 5_", "award Ann_", "pay x Ann _#")
  expect parse(line.replace("_", "\u{200e}")) fails :control_character

  with_two_names = each("match vs_", "result 0 Ann 2-1_ Bo", "retract x Ann _vs Bo")
  expect parse(with_two_names.replace("_", "\u{200e}")) fails :control_character
}

test "only a line's first vs or score is outside its names" {
  expect parse("match Ann vs Bo vs\u{200e} Cy") fails :bad_name
  expect parse(
    each("result 2-1 Ann 2-1\u{200e} Bo", "retract vs Ann vs\u{200e} Bo")
  ) fails :bad_round
}
