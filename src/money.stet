// Exact sums of money, which print with two decimals.

pub type Money = Decimal(2)

// This is what one word of the log can say. A total may be larger.
pub type Amount = Money where 0 <= it <= 1_000_000

// Reads digits, optionally with a point and one or two more.
pub fn parse_amount(word: Str) -> Amount? {
  (whole, fraction) = word.cut('.')
  if not is_digits(whole) { return none }
  if fraction is some(cents) and not (is_digits(cents) and cents.size <= 2) { return none }
  Amount.of(try Money.read(word))
}

fn is_digits(text: Str) -> Bool {
  not text.is_empty() and text.bytes.all(byte => byte.is_digit())
}

test "an amount is read exactly, and prints with two decimals" {
  words = ["0", "7", "2.5", "12.50", "0.01", "0.29", "{"0".repeat(40)}7.05", "1000000.00"]
  expect words.filter_map(word => parse_amount(word)).map(amount => "{amount}")
    == ["0.00", "7.00", "2.50", "12.50", "0.01", "0.29", "7.05", "1000000.00"]
}

test "an amount reads back as it's printed" (amount: Amount) {
  expect parse_amount("{amount}") == amount
}

test "anything else isn't an amount" {
  expect parse_amount(each("", ".", ".5", "5.", "2.505", "2.500", "1.2.3", "1.e1", "1.-5")) is none
  expect parse_amount(each("-1", "-0", "+1", "1e3", "1,000", "1_000", "$5", "٣", "ten")) is none
  expect parse_amount(each("1000000.01", "1000001", "184467440737095516.16")) is none
}
