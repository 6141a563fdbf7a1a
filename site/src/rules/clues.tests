import json
import ./helpers { bill, payment, share, small_ledger }
import ./amounts { Amount, Money }
import ./invoice { invoice_id }

// The names of those whom a receipt may be from.
fn held_by(books: Ledger, id: ReceiptId) -> List<Text> {
  all = unmatched_receipts(books)
  found = all.first_where(it => it.id == id) else panic("the receipt should be unmatched")
  books.customers.keys().filter(it => found.may_be_from(it)).map(it => books.name_of(it))
}

fn suspects(take books: Ledger, payer: Str, reference: Str, amount: Amount) -> List<Text> {
  id = books.add_receipt(payment(payer, reference, amount))
  held_by(books, id)
}

test "a receipt may be from whoever its payer, reference or amount suggests" {
  books = small_ledger()
  expect suspects(books, "BIRCH CAFE", "", 1) == ["Birch Café"]
  expect suspects(books, "BACS ACME 77", "", 1) == ["Acme Tools Ltd"]
  expect suspects(books, "J Smith", "for birch", 1) == ["Birch Café"]
  expect suspects(books, "J Smith", "inv201", 1) == ["Birch Café"]
  expect suspects(books, "", "", 75.25) == ["Acme Tools Ltd"]
  expect suspects(books, "", "", 425.75) == ["Acme Tools Ltd"]
  expect suspects(books, "Bank interest", "Feb", 0.42) == []
}

test "when the clues disagree, it may be from either" {
  expect suspects(small_ledger(), "Acme Tools", "INV-201", 60) == ["Acme Tools Ltd", "Birch Café"]
}

test "a named payer's amount doesn't cast doubt on someone else" {
  expect suspects(small_ledger(), "Acme Tools", "", 60) == ["Acme Tools Ltd"]
}

test "a name only silences the weaker clues if one customer could take the whole sum" {
  var books = small_ledger()
  books.set_dispute(invoice_id("INV-102"), "Damaged")
  expect suspects(books, "Acme Tools", "and Birch", 1325.75) == ["Acme Tools Ltd"]
  expect suspects(books, "Acme Tools", "and Birch", 1325.76) == ["Acme Tools Ltd", "Birch Café"]

  books.add_invoice(bill("X-9", "Acme Tools Inc", -3, 7))
  expect suspects(books, "Acme Tools", "and Birch", 1325.75) == ["Acme Tools Ltd", "Acme Tools Inc"]
  expect suspects(books, "Acme Tools", "and Birch", 1325.76).has("Birch Café")
}

test "a payer is remembered, but doesn't hide another customer who owes that sum" {
  var books = small_ledger()
  id = books.add_receipt(payment("CHECK DEPOSIT", "", 100))
  books.apply(id, share("INV-101", 100))
  expect suspects(books, "Check deposit", "", 1) == ["Acme Tools Ltd"]
  expect suspects(books, "Check deposit", "", 60) == ["Acme Tools Ltd", "Birch Café"]
}

test "a number is only quoted by the whole of it" {
  var books = small_ledger()
  books.add_invoice(bill("JOB-101", "Cedar", -3, 7))
  expect suspects(books, "", "INV-1011 and 20", 1) == []
  expect suspects(books, "", "job 101", 1) == ["Cedar"]
  expect suspects(books, "", "101", 1) == ["Acme Tools Ltd", "Cedar"]
}

test "a name that's all filler words, or all symbols, still holds its customer" {
  (name, payer) = each(
    ("The Limited", "The Limited"),
    ("The Limited", "THE LIMITED."),
    ("The Limited", "THE LIMITED INC"),
    ("And Co", "ANDCO"),
    ("+++", "+++"),
  )
  var books = small_ledger()
  books.add_invoice(bill("X-9", name, -3, 7))
  expect suspects(books, payer, "", 1) == [name]
  expect suspects(books, "Cedar and Co Limited", "", 1) == [] and suspects(books, "", "", 1) == []
}

test "a reference doesn't run on into the payer's name" {
  var books = small_ledger()
  books.add_invoice(bill("INV-201-A", "Cedar", -3, 7))
  expect suspects(books, "A Smith", "INV-201", 1) == ["Birch Café"]
  expect suspects(books, "J Smith", "INV-201-A", 1) == ["Cedar"]
  expect suspects(books, "TRANSFER INV-201", "", 1) == ["Birch Café"]
}

table Firm | title: Str    | on_statement: Str | lookalike: Str {
  acme     | "Acme Tools"  | "ACME TOOLS LTD"  | "BACS ACME"
  birch    | "Birch Café"  | "BIRCHCAFE"       | "BIRCHC"
  limited  | "The Limited" | "THE LIMITED"     | "THE LIMITED INC"
}

// With sums this small, a receipt often fits an invoice or a run of them.
type Cents = Int where 1 <= it <= 4
type Few = Int where 0 <= it <= 3
type Payer = named(Firm) | like(Firm) | regular | stranger
type Reference = blank | number(Few) | mention(Firm)

// Whatever is paid on it came from the regular payer.
data Debt { firm: Firm, days_late: Few, left: Few, paid: Few, is_disputed: Bool }
  where left + paid > 0

type Debts = List<Debt> where it.size <= 6

fn owes_just(cents: Int, debts: [Debt]) -> Bool {
  sums = debts.filter(it => it.left > 0).sorted_by(it => -it.days_late).map(it => Int(it.left))
  sums.has(cents) or any count in 1..=sums.size { sums[..count].sum() == cents }
}

test "a receipt holds just those whom README.md says that it does" (
  debts: Debts,
  payer: Payer,
  reference: Reference,
  cents: Cents,
  has_paid_for: Firm?,
) {
  var books = Ledger()
  for at, debt in debts {
    number = "INV-10{at}"
    books.add_invoice(
      bill(number, debt.firm.title, -debt.days_late, Money.units(debt.left + debt.paid))
    )
    if debt.is_disputed { books.set_dispute(invoice_id(number), "Damaged") }
    if Amount.of(Money.units(debt.paid)) is some(paid) {
      id = books.add_receipt(payment("Parent Holdings", "", paid))
      books.apply(id, share(number, paid))
    }
  }

  is_silenced =
    payer is :named(named) and debts.filter(it => it.firm == named).sum(it => Int(it.left)) >= cents
  expected = Firm.all.filter(firm => {
    theirs = debts.filter(it => it.firm == firm)
    is_quoted = reference is :number(at) and debts.get(at)?.firm == firm
    is_suggested = payer == :like(firm)
      or reference == :mention(firm)
      or (payer == :regular and theirs.any(it => it.paid > 0))
      or owes_just(cents, theirs)
      or owes_just(cents, theirs.filter(it => not it.is_disputed))
    is_held = is_quoted or payer == :named(firm) or (is_suggested and not is_silenced)
    has_paid_for == firm or (not theirs.is_empty() and is_held)
  })

  name = match payer {
    :named(firm) => firm.on_statement
    :like(firm) => firm.lookalike
    :regular => "PARENT HOLDINGS"
    :stranger => "J Smith"
  }

  words: Text = match reference {
    :blank => ""
    :number(at) => "for no. 10{at}, thanks"
    :mention(firm) => firm.lookalike
  }

  // Either way, `cents` is what's left of the receipt.
  id = books.add_receipt(
    payment(name, words, Money.units(cents + if has_paid_for is none { 0 } else { 2 }))
  )
  if has_paid_for is some(firm) {
    books.add_invoice(bill("OLD", firm.title, -9, 0.02))
    books.apply(id, share("OLD", 0.02))
  }

  expect held_by(books, id).sorted() == expected.map(it => Text(it.title))
}

test "a run of the oldest invoices holds its customer, with or without a disputed one" {
  var books = small_ledger()
  books.set_dispute(invoice_id("INV-102"), "Damaged")
  expect suspects(books, "", "", 350.50) == ["Acme Tools Ltd"]
  expect suspects(books, "", "", 175.25) == ["Acme Tools Ltd"]
  expect suspects(books, "", "", 325.75) == []
}

test "once a receipt pays an invoice, what's left of it holds whoever owes that sum" {
  var books = small_ledger()
  id = books.add_receipt(payment("J Smith", "", 160))
  books.apply(id, share("INV-101", 100))
  left = unmatched_receipts(books)[0]
  expect left.may_be_from(helpers.acme()) and left.may_be_from(helpers.birch())
}

test "a name holds its customer when a bank has joined or split its filler words" {
  (name, payer) = each(
    ("ABC L.L.C.", "ABC LLC"),
    ("The Co-op", "COOP"),
    ("Sun Co", "SUNCO"),
    ("ABC Ltd", "ABCLTD"),
    ("XYZ Corporation", "XYZ CORP"),
    ("Zap™ Incorporated", "ZAP"),
  )
  var books = small_ledger()
  books.add_invoice(bill("X-9", name, -3, 7))
  expect suspects(books, payer, "", 1) == [name]
}

test "a number is still quoted when a bank has dropped its punctuation" {
  (number, reference) =
    each(("INV-2027-001", "INV2027001"), ("INV-2027-001", "2027001"), ("AB-C-12", "ABC12"))
  var books = small_ledger()
  books.add_invoice(bill(number, "Cedar", -3, 7))
  expect suspects(books, "J Smith", reference, 1) == ["Cedar"]
}

test "a year that ends every invoice's number doesn't make finding the clues slow" {
  var books = Ledger()
  for n in 0..20_000 { books.add_invoice(bill("{n}/2026", "Cedar", -3, 7)) }
  for _ in 0..20 { books.add_receipt(payment("Cedar", "December 2026", 7)) }
  expect unmatched_receipts(books).all(it => it.clues.quoted.size == 20_000)
}

test "a name that was entered by mistake, and deleted, doesn't take another customer's receipt" {
  var books = small_ledger()
  books.add_invoice(bill("X-9", "Birch", -3, 7))
  books.remove_invoice(invoice_id("X-9"))
  expect suspects(books, "BIRCH", "", 60) == ["Birch Café"]
}

test "a customer is held by name, even if a backup has lost their entry" {
  entry = `,"birch café":{"name":"Birch Café","email":""}`
  var books = json.decode<Ledger>(json.encode(small_ledger()).replace(entry, ""))
  expect books.customers.size == 1
  books.add_receipt(payment("BIRCH CAFE", "", 1))
  expect unmatched_receipts(books)[0].may_be_from(helpers.birch())
}
