// The grammar of the scorekeeping log. Each line is one event.
import unicode
import ./money { Amount, parse_amount }
import ./score { Score }

// A player's name as it was typed, with one space between its words and no direction marks.
pub type Name = Text

// Two names are the same player's if they have the same key.
pub fn name_key(name: Str) -> Text { unicode.name_key(visible_part(name)) }

// Leaves out what a pasted name can hold unseen, such as a zero-width space or a soft hyphen. The
// report keeps those, since some scripts and emoji need them.
fn visible_part(name: Str) -> Text {
  visible = unicode.split_where(name, unicode.is_default_ignorable).join("")
  unicode.words(visible).join(" ")
}

pub type RoundNumber = Int where it >= 1

// A full draw replaces all of its round's tables. An amendment replaces only the tables of the
// players whom it seats. Neither replaces a scored match that it lists again.
pub type DrawKind = full | amendment

// A score in a change is from the side of the player who is named first.
pub type ScoreChange = result(Score) | correct(Score) | reverse | retract

pub data ScoreLine { round: RoundNumber, player: Name, opponent: Name, change: ScoreChange }

pub type Event =
  | enter(Name)
  | withdraw(Name)
  | disqualify(Name)
  | draw(kind: DrawKind, round: RoundNumber)
  | seat(player: Name, opponent: Name?)  // A bye has no opponent.
  | score(ScoreLine)
  | prizes(List<Amount>)
  | award
  | pay(amount: Amount, player: Name)
  | reclaim(amount: Amount, player: Name)

pub table SyntaxError | message: Str {
  not_utf8            | "the line isn't UTF-8"
  inner_line_break    | "expected each line to end with LF or CR LF, but found another line break"
  control_character   | "the line has a control character"
  unknown_event       | "expected enter, withdraw, disqualify, pair, amend, match, bye, result, correct, reverse, retract, prizes, award, pay or reclaim"
  missing_name        | "expected a player's name"
  bad_name            | "a name can't have the word vs or a score in it"
  bad_round           | "expected a round's number, counting from 1"
  bad_match           | "expected two players, as in: Ann vs Bo"
  bad_score           | "expected two players with a score between them, as in: Ann 2-1 Bo"
  bad_amount          | "expected an amount from 0 to 1000000 with at most two decimals, as in: 12.50"
  bad_award           | "expected nothing after award"
}

// Returns none for a line that's blank or has only a comment.
pub fn parse(line: [u8]) -> Event? {
  text = line.utf8() else fail SyntaxError.not_utf8

  // These count as spaces, so the lines after one would vanish into a comment or a name.
  if unicode.trim(text).chars.any(is_line_break) { fail SyntaxError.inner_line_break }
  all_words = unicode.words(text)

  // Past the first word, only a # by itself starts a comment, since a name such as Sam #2 has one.
  if all_words is [first, ..] and first.starts_with("#") { return none }
  typed = all_words[..all_words.find_where(word => word == "#") else all_words.size]
  words = typed.map(word => parse_word(word))

  keyword = try words.first()
  rest = words[1..]
  refuse_marks(words[..1])
  match keyword.text().lower_ascii() {
    "enter" => :enter(parse_name(rest))
    "withdraw" => :withdraw(parse_name(rest))
    "disqualify" => :disqualify(parse_name(rest))
    "pair" => :draw(:full, parse_round(rest))
    "amend" => :draw(:amendment, parse_round(rest))
    "bye" => :seat(parse_name(rest), none)
    "match" => {
      (player, opponent) = parse_match(rest)
      :seat(player, opponent)
    }
    "result" => :score(parse_with_score(rest, score => :result(score)))
    "correct" => :score(parse_with_score(rest, score => :correct(score)))
    "reverse" => :score(parse_without_score(rest, :reverse))
    "retract" => :score(parse_without_score(rest, :retract))
    "prizes" => :prizes(parse_prizes(rest))
    "award" => {
      refuse_marks(rest)
      if rest.is_empty() { :award } else { fail SyntaxError.bad_award }
    }
    "pay" => :pay(parse_first_amount(rest), parse_name(rest[1..]))
    "reclaim" => :reclaim(parse_first_amount(rest), parse_name(rest[1..]))
    else => {
      refuse_marks(rest)
      fail SyntaxError.unknown_event
    }
  }
}

// A marked word was typed with direction marks, and holds what's left without them.
type Word = plain(Str) | marked(Text)

fn Word.text(self) -> Str {
  match self {
    :plain(text) => text
    :marked(text) => text
  }
}

fn parse_word(typed: Str) -> Word {
  if not has_control(typed) { return :plain(typed) }
  text = unicode.split_where(typed, is_direction_mark).join("")

  // A # with a mark on it looks like the start of a comment, but isn't one.
  if has_control(text) or text == "#" { fail SyntaxError.control_character }
  :marked(text)
}

// Only a name may have direction marks, so whatever reads another part of a line begins with this.
fn refuse_marks(words: [Word]) {
  if words.any(word => word is :marked(_)) { fail SyntaxError.control_character }
}

fn has_control(word: Str) -> Bool {
  // Most words are printable ASCII, which is quicker to test for.
  if word.bytes.all(byte => byte is ' '..='~') { return false }
  word.chars.any(char => char.is_unsafe_to_print())
}

// These set the direction of text, and come along unseen when a name is pasted.
fn is_direction_mark(char: Char) -> Bool {
  char is '\u{61c}' | '\u{200e}' | '\u{200f}' | '\u{202a}'..='\u{202e}' | '\u{2066}'..='\u{2069}'
}

// Reads "1 Ann 2-1 Bo".
fn parse_with_score(words: [Word], to_change: fn(Score) -> ScoreChange) -> ScoreLine {
  separator = find_separator(words, is_score)
  round = parse_round(words.first_items(1))
  at = separator else fail SyntaxError.bad_score
  score = Score.parse(words[at].text()) else panic("the separator is a score")
  (player, opponent) = (parse_name(words[1..at]), parse_name(words[at + 1..]))
  ScoreLine { round, player, opponent, change: to_change(score) }
}

// Reads "1 Ann vs Bo".
fn parse_without_score(words: [Word], change: ScoreChange) -> ScoreLine {
  separator = find_separator(words, is_versus)
  round = parse_round(words.first_items(1))
  at = separator else fail SyntaxError.bad_match
  (player, opponent) = (parse_name(words[1..at]), parse_name(words[at + 1..]))
  ScoreLine { round, player, opponent, change }
}

// Reads "Ann vs Bo".
fn parse_match(words: [Word]) -> (Name, Name) {
  at = find_separator(words, is_versus) else fail SyntaxError.bad_match
  (parse_name(words[..at]), parse_name(words[at + 1..]))
}

// Returns the position of the word between two names. It's looked for before the rest of the line
// is read, so that a mark on it is reported ahead of any other fault.
fn find_separator(words: [Word], is_separator: fn(Str) -> Bool) -> Int? {
  at = try words.find_where(word => is_separator(word.text()))
  refuse_marks(words[at..at + 1])
  at
}

fn parse_prizes(words: [Word]) -> List<Amount> {
  refuse_marks(words)
  if words.is_empty() { fail SyntaxError.bad_amount }
  words.map(word => parse_amount(word.text()) else fail SyntaxError.bad_amount)
}

fn parse_first_amount(words: [Word]) -> Amount {
  refuse_marks(words.first_items(1))
  if words is [word, ..] and parse_amount(word.text()) is some(amount) { return amount }
  fail SyntaxError.bad_amount
}

// A name needs no quotes, because it can't hold either of the words that separate two names.
fn parse_name(words: [Word]) -> Name {
  parts = words.map(word => word.text()).filter(part => not part.is_empty())
  if parts.all(part => visible_part(part).is_empty()) { fail SyntaxError.missing_name }
  if parts.any(part => is_versus(part) or is_score(part)) { fail SyntaxError.bad_name }

  parts.join(" ")
}

fn is_line_break(char: Char) -> Bool { char is '\n'..='\r' | '\u{85}' | '\u{2028}' | '\u{2029}' }

fn is_versus(word: Str) -> Bool { word.equals_no_case_ascii("vs") }

fn is_score(word: Str) -> Bool { Score.parse(word) is not none }

fn parse_round(words: [Word]) -> RoundNumber {
  refuse_marks(words)
  if words is [word] and word.text().parse_digits(10) is some(round) and round >= 1 { return round }
  fail SyntaxError.bad_round
}
