test "amounts are read in the usual styles" {
  cell = each("1234.5", "$1,234.50", "1.234,50 €", "1\u{a0}234,50", "CHF 1'234.50", " 1234,5 ")
  expect read_money(cell) == 1234.50
}

expect read_money("1,234") == 1234
expect read_money("($12.00)") == -12 and read_money("-£12") == -12

test "an amount that's unclear isn't guessed at" {
  expect read_money(
    each("", "1.250", "12.345", "1,23.00", "12 5", "1e3", "12.00 DR", "--5", "1.2.3")
  ) is none
}

test "any amount reads back" (cents: u32) {
  written = "{Int(cents / 100).with_commas()}.{(cents % 100).zero_pad(2)}"
  expect read_money(written) == Money.units(cents)
  expect read_money(written.replace(",", " ").replace(".", ",")) == Money.units(cents)
}

test "a date with its month in words, or its year first, needs no order" (order: DateOrder) {
  cell = each("2027-03-05", "5 Mar 27", "05-MAR-2027", "March 5th, 2027", "2027-03-05T09:30:00Z")
  expect read_date(cell, order) == Date.of(2027, 3, 5)
}

expect read_date("5/3/27", :day_first) == Date.of(2027, 3, 5)
expect read_date("5/3/2027 9:30 AM", :month_first) == Date.of(2027, 5, 3)
expect read_date(each("30/2/2027", "5 Mar", "5 Mar 10:30", "5/3/202", "soon"), :day_first) is none
expect guess_order(["1/2/27", "13/2/27"], :month_first) == :day_first
expect guess_order(["1/2/27"], :month_first) == :month_first

test "no text makes a reader panic" (cell: Text, order: DateOrder) {
  _ = read_money(cell)
  _ = read_date(cell, order)
}
