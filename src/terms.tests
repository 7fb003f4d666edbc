test "rates are kept by normalized room type" {
  terms = parse(`{"rates": {"Single": 100, "Junior  Suite": 219.50}}`)
  expect terms.rates.get("single") == 100.00 and terms.rates.get("junior suite") == 219.50
}

test "a room type has one rate" {
  expect parse(`{"rates": {"twin": 140, "Twin": 150}}`) fails Invalid {
    message: `there are two rates for "twin"`,
  }
}

test "misspelled or impossible terms are refused" {
  text = each(
    `{}`,
    `{"rates": {"": 100}}`,
    `{"rates": {"twin": -1}}`,
    `{"rates": {}, "free_rooms": {"one_per": 0}}`,
    `{"rates": {}, "unused": {"fee_percent": 101}}`,
    `{"rates": {"twin": 140.001}}`,
    `{"rates": {"twin": 140}, "free_roms": {}}`,
  )
  expect parse(text) fails Invalid { .. }
}

test "a fee is rounded to the nearest cent" {
  expect parse(`{"rates": {}, "unused": {"fee_percent": 50}}`).unused_fee(99.99) == 50.00
  expect parse(`{"rates": {}, "unused": {"fee_percent": 33.33}}`).unused_fee(140) == 46.66
}
