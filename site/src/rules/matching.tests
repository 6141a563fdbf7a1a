import ./helpers { bill, payment, share, small_ledger }
import ./invoice { invoice_id }
import ./amounts { Amount }

// Describes what's proposed for a new receipt.
fn proposed(take books: Ledger, payer: Str, reference: Str, amount: Amount) -> Text {
  books.add_receipt(payment(payer, reference, amount))
  all = waiting_receipts(books)
  proposal = all[all.size - 1].proposal else return "nothing"
  shares = proposal.shares.map(it => "{Text(it.invoice)} {it.amount}").join(", ")
  doubts = proposal.doubts.map(it => " ({it.name})").join("")
  "{proposal.confidence().name}, {proposal.basis.name}: {shares}{doubts}"
}

test "a reference that quotes invoices is followed" {
  books = small_ledger()
  expect proposed(books, "ACME TOOLS", "inv101/103", 175.25)
    == "sure, reference_and_amount: inv-101 100.00, inv-103 75.25"
  expect proposed(books, "J Smith", "INV-201", 60) == "sure, reference_and_amount: inv-201 60.00"
  expect proposed(books, "Acme", "102", 100) == "likely, reference: inv-102 100.00"
  expect proposed(books, "Acme", "101", 100.01) == "likely, reference: inv-101 100.00"
}

test "with no reference, the amount picks the invoices" {
  books = small_ledger()
  expect proposed(books, "Acme Tools", "", 250.50) == "likely, amount: inv-102 250.50"
  expect proposed(books, "Acme Tools", "", 1000) == "likely, amount: inv-101 100.00, inv-104 900.00"
  expect proposed(books, "Acme Tools", "", 120)
    == "guess, oldest_first: inv-101 100.00, inv-102 20.00"
  expect proposed(books, "J Smith", "", 60) == "guess, amount: inv-201 60.00 (unknown_payer)"
  expect proposed(books, "J Smith", "", 61) == "nothing"
}

test "equal amounts make it a guess, or leave it to the bookkeeper" {
  var books = small_ledger()
  books.add_invoice(bill("INV-202", "Birch Café", -9, 60))
  expect proposed(books, "Birch", "", 60) == "guess, one_of_several: inv-202 60.00"
  books.add_invoice(bill("INV-301", "Cedar", -9, 60))
  expect proposed(books, "J Smith", "", 60) == "nothing"
}

test "a long run of the oldest invoices is found" {
  var books = Ledger()
  for n in 0..30 { books.add_invoice(bill("A{n}", "Acme", n, 10)) }
  books.add_receipt(payment("Acme", "", 250))
  expect waiting_receipts(books)[0].proposal?.shares == List.filled_by(25, n => share("A{n}", 10))
}

test "another customer's invoice is never proposed for a named payer" {
  expect proposed(small_ledger(), "Acme Tools", "INV-201", 60)
    == "guess, oldest_first: inv-101 60.00 (other_customer)"
}

test "someone who's only held by the amount isn't proposed for a payer with another's name" {
  var books = small_ledger()
  books.add_invoice(bill("X-1", "Cedar Ltd", -9, 10))
  books.add_invoice(bill("X-2", "Cedar Inc", -9, 20))
  expect proposed(books, "CEDAR", "", 60) == "nothing"
}

test "a payment that's made twice is never sure" {
  var books = small_ledger()
  id = books.add_receipt(payment("Acme", "INV-101", 100))
  expect proposed(books, "Acme", "INV-101", 100)
    == "guess, reference_and_amount: inv-101 100.00 (rival)"
  books.apply(id, share("INV-101", 100))
  expect proposed(books, "Acme", "INV-101", 100)
    == "guess, oldest_first: inv-102 100.00 (already_paid)"
}

test "a disputed invoice is only proposed when the receipt points to it" {
  var books = small_ledger()
  books.set_dispute(invoice_id("INV-101"), "Damaged")
  expect proposed(books, "Acme", "", 30) == "guess, oldest_first: inv-102 30.00"
  expect proposed(books, "Acme", "101", 100)
    == "guess, reference_and_amount: inv-101 100.00 (disputed)"
}

type Cents = Int where 1 <= it <= 150_000
type Choice = Int where 0 <= it <= 3

test "the ledger accepts every proposal, and its customer is held until then" (
  receipts: List<(Choice, Choice, Cents?)>,
) {
  payers = ["Acme Tools", "BIRCH", "Unknown", ""]
  references = ["", "101 102", "INV-201 104", "103 103"]
  var books = small_ledger()
  for (payer, reference, cents) in receipts {
    // A random sum seldom fits exactly, so none stands for the total of the first two invoices.
    amount = Money.units(cents else 35_050)
    id = books.add_receipt(payment(payers[payer], references[reference], amount))
    all = waiting_receipts(books)
    newest = all[all.size - 1]
    proposal = newest.proposal else continue
    expect newest.unmatched.may_be_from(proposal.customer)
    for part in proposal.shares { books.apply(id, part) }
    if newest.is_sure() { expect books.receipts[id].unapplied == 0 }
  }
}

test "a receipt is matched against what's left after a write-off, which isn't called a payment" {
  var books = small_ledger()
  books.write_off(helpers.forgiven("INV-101", 100, reason: :bad_debt))
  books.write_off(helpers.forgiven("INV-103", 0.25))
  expect proposed(books, "ACME TOOLS", "INV-103", 75) == "sure, reference_and_amount: inv-103 75.00"
  expect proposed(books, "ACME TOOLS", "INV-101", 100)
    == "guess, oldest_first: inv-102 100.00 (settled)"
}

test "only the invoice that a match leaves short is written off, and only as it was shown" {
  var books = small_ledger()
  id = books.add_receipt(payment("ACME TOOLS", "INV-101, INV-102", 335.50))
  proposal = waiting_receipts(books)[0].proposal else panic("it quotes open invoices")
  expect proposal.shortfall(books) == share("INV-102", 15)
  expect accept_short(
    edit books,
    id,
    proposal,
    helpers.forgiven("INV-102", 14),
  ) fails Refusal.changed

  accept_short(edit books, id, proposal, helpers.forgiven("INV-102", 15))
  expect books.open_invoices(helpers.acme()).map(it => it.number) == ["INV-103", "INV-104"]
  expect books.invoices[invoice_id("INV-101")].is_paid() and books.receipts[id].unapplied == 0
}
