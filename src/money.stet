// Exact amounts, signed as in a trial balance: a debit is positive and a credit is negative.

pub type Money = Decimal(2)

// A year's amounts may come to this much, ignoring their signs, so that no sum can overflow.
pub const max_volume: Money = 10_000_000_000_000_000

pub type Side = debit | credit

// Zero counts as a debit.
pub fn side_of(amount: Money) -> Side {
  if amount < 0 { :credit } else { :debit }
}

// Reads an amount such as -1234.56 or -1234,56. A third decimal place is refused even if it's a
// zero, since 1.500 and 1,500 both mean fifteen hundred somewhere.
pub fn parse(text: Str) -> Money? {
  with_point = text.replace(",", ".")
  (whole, fraction) = with_point.cut('.')
  if not is_digits(whole.strip_prefix("-") else whole.trim_prefix("+")) { return none }
  if fraction is some(digits) and (digits.size > 2 or not is_digits(digits)) { return none }
  Money.read(with_point)
}

fn is_digits(text: Str) -> Bool {
  not text.is_empty() and text.bytes.all(byte => byte.is_digit())
}

// Writes an amount in full, as in "1,234.50 Cr". The side takes the place of a sign.
pub fn exact_text(amount: Money) -> Text {
  suffix = if amount == 0 { "  " } else if amount < 0 { "Cr" } else { "Dr" }
  "{amount.abs().text().with_commas()} {suffix}"
}

test "an amount has a point or a comma, and two places at most" {
  expect parse("-1234.56") == Money.units(-123_456)
  expect parse("+1234,5") == Money.units(123_450)
  expect parse("7") == Money.units(700)
  expect parse(each("", "-", "1.500", "1,500", "1,234.56", "1 234", "1e3", "--1", "5.", "(5)"))
    is none
  expect parse("9".repeat(20)) is none
}

test "an exact amount shows its side" {
  expect exact_text(-1234.5) == "1,234.50 Cr"
  expect exact_text(0.01) == "0.01 Dr"
  expect exact_text(0) == "0.00   "
}
