// Exact amounts, in the one currency that the terms and the bill share.

pub type Money = Decimal(2)

// The range is wide enough for any currency, and keeps a bill's total far from overflow.
pub type Amount = Money where -10_000_000_000 <= it <= 10_000_000_000
pub type Rate = Money where 0 <= it <= 10_000_000_000

// Reads 140, 140.50 or 140,50. It refuses 1,400 and 1.400, whose meaning depends on the country.
pub fn parse_amount(text: Str) -> Amount? {
  with_point = text.replace(",", ".")
  (whole, fraction) = with_point.cut('.')
  _ = try whole.trim_prefix("-").to_u64()
  if fraction is some(digits) and (digits.size > 2 or digits.to_u64() is none) { return none }
  Amount.of(try Money.read(with_point))
}

test "an amount has a point or a comma, and may be a credit" {
  expect parse_amount("140") == 140.00 and parse_amount("140.5") == 140.50
  expect parse_amount("-140,05") == -140.05
}

test "an amount that could be misread is refused" {
  text = each("", "-", "1,400", "1.400", "1,400.00", "1e3", "1.e3", "€5", "10000000000.01")
  expect parse_amount(text) is none
}
