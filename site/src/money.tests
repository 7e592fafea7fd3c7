fn cents(cell: Str, has_decimal_comma: Bool = false) -> Int? {
  try (try read_numeral(cell, has_decimal_comma)).amount(2)
}

test "amounts are read as spreadsheets write them" {
  expect cents(each("1234.5", "$1,234.50", "£ 1 234.500", "1'234.5")) == 123_450
  expect cents(each("1.234,5", "1\u{a0}234,50 €"), has_decimal_comma: true) == 123_450
  expect cents("₹1,23,456") == 12_345_600
  expect cents(each("0", "0.00", ".0")) == 0
}

test "anything doubtful is refused" {
  expect cents(each("", "$", ".", "1,5", "0,500", "1234,567", "1.2.3", "12a", "1E+06", "5%"))
    is none
  expect cents(each("-5", "−5", "(5)", "10000000000000", "99999999999999999999999")) is none
}

test "an amount that's shown reads back as itself" (amount: Amount, places: Places) {
  shown = Money { symbol: "€", places }.full(amount)
  expect read_numeral(shown, false)?.amount(places) == amount
}

test "a change has its sign before the currency" {
  dollars = Money { symbol: "$", places: 2 }
  expect [Difference.changed(-123_456), :unchanged, :changed(5)].map(it => dollars.change(it))
    == ["−$1,234.56", "no change", "+$0.05"]
}
