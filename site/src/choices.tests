import ./wording

type TenThousandths = Int where 1 <= it <= 100_000_000

test "a factor that's typed is read, and shown, exactly" (units: TenThousandths) {
  typed = "{units / 10_000}.{(units % 10_000).zero_pad(4)}"
  value = read_assumed(" {typed} ") else panic("it's within the limits")
  expect value.units == units and wording.factor_value(:chosen(value)) == "×{typed}"
}

test "a factor is refused, and never rounded or cut, if it's past a limit" {
  expect read_assumed("0.0001")?.units == 1 and read_assumed("10000")?.units == 100_000_000
  expect read_assumed(each("0.0000", "0.00005", "10000.0001", "1.05x", "1 05")) is none
}

type Tenths = Int where 100 <= it <= 5000

test "a loss ratio that's typed is read exactly" (units: Tenths) {
  expect read_loss_ratio("{units / 10}.{units % 10}{each("", "%", " % ")}")?.units == units
}

test "a loss ratio is refused, and never rounded or cut, if it's past a limit" {
  expect ["80", "80%", " 80.0 "].all(typed => read_loss_ratio(typed)?.units == 800)
  expect read_loss_ratio("10")?.units == 100 and read_loss_ratio("500")?.units == 5000
  refused = each("0.8", "9.9", "500.1", "80.25", "", "%", "-80", "8e1", "80,5", "80%%", "10.000")
  expect read_loss_ratio(refused) is none
}

test "a tail that's typed is read, and shown, exactly" {
  for units in 1..=1000 {
    tail = read_tail("{units / 10}.{units % 10}") else panic("it's within the limits")
    expect tail.units == units and read_tail(wording.tail_percent(tail)) == tail
  }
}

test "a tail is refused, and never rounded or cut, if it's past a limit" {
  expect ["10", "10%", " 10.0 % "].all(typed => read_tail(typed)?.units == 100)
  expect read_tail(".5")?.units == 5
  refused = each("0", "0.0", "-5", "100.1", "1.05", "0.05", "", ".", "%", "1e1", "2,5", "5%%")
  expect read_tail(refused) is none
}
