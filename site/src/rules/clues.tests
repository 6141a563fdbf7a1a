import ./helpers { bill, payment, share, small_ledger }
import ./amounts { Amount }

// The names of those whom a new receipt may be from.
fn suspects(take books: Ledger, payer: Str, reference: Str, amount: Amount) -> List<Text> {
  id = books.add_receipt(payment(payer, reference, amount))
  all = unmatched_receipts(books)
  found = all.first_where(it => it.id == id) else panic("a new receipt is unmatched")
  books.customers.keys().filter(it => found.may_be_from(it)).map(it => books.name_of(it))
}

test "a receipt may be from whoever its payer, reference or amount suggests" {
  books = small_ledger()
  expect suspects(books, "BIRCH CAFE", "", 1) == ["Birch Café"]
  expect suspects(books, "BACS ACME 77", "", 1) == ["Acme Tools Ltd"]
  expect suspects(books, "J Smith", "for birch", 1) == ["Birch Café"]
  expect suspects(books, "J Smith", "inv201", 1) == ["Birch Café"]
  expect suspects(books, "", "", 75.25) == ["Acme Tools Ltd"]
  expect suspects(books, "", "", 425.75) == ["Acme Tools Ltd"]
  expect suspects(books, "Bank interest", "Feb", 0.42) == []
}

test "when the clues disagree, it may be from either" {
  expect suspects(small_ledger(), "Acme Tools", "INV-201", 60) == ["Acme Tools Ltd", "Birch Café"]
}

test "a named payer's amount doesn't cast doubt on someone else" {
  expect suspects(small_ledger(), "Acme Tools", "", 60) == ["Acme Tools Ltd"]
}

test "a payer is remembered, but doesn't hide another customer who owes that sum" {
  var books = small_ledger()
  id = books.add_receipt(payment("CHECK DEPOSIT", "", 100))
  books.apply(id, share("INV-101", 100))
  expect suspects(books, "Check deposit", "", 1) == ["Acme Tools Ltd"]
  expect suspects(books, "Check deposit", "", 60) == ["Acme Tools Ltd", "Birch Café"]
}

test "a number is only quoted by the whole of it" {
  var books = small_ledger()
  books.add_invoice(bill("JOB-101", "Cedar", -3, 7))
  expect suspects(books, "", "INV-1011 and 20", 1) == []
  expect suspects(books, "", "job 101", 1) == ["Cedar"]
  expect suspects(books, "", "101", 1) == ["Acme Tools Ltd", "Cedar"]
}

test "a name that's all filler words, or all symbols, still holds its customer" {
  (name, payer) = each(
    ("The Limited", "The Limited"),
    ("The Limited", "THE LIMITED."),
    ("The Limited", "THE LIMITED INC"),
    ("And Co", "ANDCO"),
    ("+++", "+++"),
  )
  var books = small_ledger()
  books.add_invoice(bill("X-9", name, -3, 7))
  expect suspects(books, payer, "", 1) == [name]
  expect suspects(books, "Cedar and Co Limited", "", 1) == [] and suspects(books, "", "", 1) == []
}

test "a reference doesn't run on into the payer's name" {
  var books = small_ledger()
  books.add_invoice(bill("INV-201-A", "Cedar", -3, 7))
  expect suspects(books, "A Smith", "INV-201", 1) == ["Birch Café"]
  expect suspects(books, "J Smith", "INV-201-A", 1) == ["Cedar"]
  expect suspects(books, "TRANSFER INV-201", "", 1) == ["Birch Café"]
}
