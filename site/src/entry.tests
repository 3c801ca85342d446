fn megabytes(text: Str) -> Int fails Mistake {
  Quantity.size.read(Entry { text, unit: :megabytes })
}

test "a decimal is read to the byte" {
  expect megabytes("1.1") == 1_100_000 and megabytes("0.000001") == 1
  expect megabytes(" .5 ") == 500_000 and megabytes("2.") == 2_000_000
  expect megabytes("1,000.50000000") == 1_000_500_000
}

test "what isn't plainly a number is refused" {
  text =
    each("", ".", "two", "1e3", "1.2.3", "1,5", "0,500", ",500", "1,0000", "1 2", "5 MB", "1.0,0")
  expect megabytes(text) fails Mistake.not_a_number
}

test "a number has to be whole, and within its limits" {
  expect megabytes("0.0000015") fails Mistake.too_precise
  expect megabytes(each("0", "-3")) fails Mistake.too_small
  expect megabytes("1000000") == tera
  expect megabytes(each("1000000.000001", "9".repeat(40))) fails Mistake.too_large
}

test "a mistake is explained" {
  expect Quantity.packet.problem(Entry { text: "40", unit: :bytes })
    == "A packet must be larger than its header of 40 B."
  expect Quantity.speed.problem(Entry { text: "0", unit: :mbps }) == "Enter at least 1 kbps."
  expect Quantity.packet.problem(Entry { text: "41", unit: :bytes }) is none
}

test "any value within the limits reads back" (quantity: Quantity, number: Size) {
  value = quantity.least + number % (quantity.most - quantity.least + 1)
  expect quantity.read(quantity.entry(value)) == value
}

test "no text makes the reader panic" (quantity: Quantity, entry: Entry) {
  _ = quantity.problem(entry)
}
