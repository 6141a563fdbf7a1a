import ./helpers { bill, day, forgiven, payment, share, small_ledger }

test "a lump payment is split over invoices, and the rest stays unapplied" {
  var books = small_ledger()
  id = books.add_receipt(payment("Acme", "", 400))
  books.apply(id, share("INV-101", 100))
  books.apply(id, share("INV-102", 250.49))
  expect books.receipts[id].applied() == 350.49 and books.receipts[id].unapplied == 49.51
  expect books.receipts[id].is_unmatched()

  open = books.open_invoices(customer_id("acme  tools LTD"))
  expect open.map(it => "{it.number} {it.balance()}")
    == ["INV-102 0.01", "INV-103 75.25", "INV-104 900.00"]
}

test "money can't be made up, or overpay an invoice" {
  var books = small_ledger()
  id = books.add_receipt(payment("Acme", "", 150))
  expect books.apply(id, share("INV-102", 150.01)) fails Refusal.over_receipt
  expect books.apply(id, share("INV-101", 100.01)) fails Refusal.over_invoice
  expect books.apply(id, share("INV-999", 1)) fails Refusal.gone
}

test "what's matched can't be deleted or shrunk until it's unmatched" {
  var books = small_ledger()
  (id, first) = (books.add_receipt(payment("Acme", "", 80)), invoice_id("INV-101"))
  books.apply(id, share("INV-101", 50))
  books.apply(id, share("INV-101", 30))
  expect books.remove_invoice(first) fails Refusal.invoice_in_use
  expect books.remove_receipt(id) fails Refusal.receipt_in_use
  expect books.amend_invoice(first, day(0), 79.99) fails Refusal.below_paid

  books.unmatch(id)
  expect books.invoices[first].paid == 0 and books.receipts[id].unapplied == 80
  books.remove_invoice(first)
  books.remove_receipt(id)
  expect books.invoices.size == 4 and books.receipts.size == 0
}

test "a refunded remainder is accounted for, and can't be spent" {
  var books = small_ledger()
  id = books.add_receipt(payment("Acme", "", 120))
  books.apply(id, share("INV-101", 100))
  expect books.close_receipt(id, :unrelated) fails Refusal.receipt_in_use
  books.close_receipt(id, :refunded)
  expect not books.receipts[id].is_unmatched()
  expect books.apply(id, share("INV-102", 20)) fails Refusal.receipt_closed
}

test "an invoice number is used once" {
  var books = small_ledger()
  expect books.add_invoice(bill(" inv-101", "Other", 0, 5)) fails Refusal.duplicate_invoice
}

test "saved books that don't add up aren't read" {
  var books = small_ledger()
  id = books.add_receipt(payment("Acme", "", 80))
  books.apply(id, share("INV-101", 50))
  saved = json.encode(books)
  expect json.try_decode<Ledger>(saved) == books
  expect json.try_decode<Ledger>(saved.replace(`"unapplied":30.00`, `"unapplied":30.01`)) is none
  expect json.try_decode<Ledger>(saved.replace(`"paid":50.00`, `"paid":49.00`)) is none
}

test "a change to what another tab has deleted or dealt with is refused" {
  var books = small_ledger()
  (id, first) = (books.add_receipt(payment("Acme", "", 80)), invoice_id("INV-101"))
  books.close_receipt(id, :refunded)
  expect books.close_receipt(id, :unrelated) fails Refusal.receipt_closed

  books.remove_receipt(id)
  expect books.add_receipt(payment("Birch", "", 60)) != id
  expect books.apply(id, share("INV-101", 1)) fails Refusal.gone
  expect books.close_receipt(id, :refunded) fails Refusal.gone
  expect books.unmatch(id) fails Refusal.gone
  expect books.remove_receipt(id) fails Refusal.gone

  books.remove_invoice(first)
  expect books.amend_invoice(first, day(0), 1) fails Refusal.gone
  expect books.set_dispute(first, "Damaged") fails Refusal.gone
  expect books.remove_invoice(first) fails Refusal.gone
}

test "a write-off takes up what's left to pay, and only reversing it gives that back" {
  var books = small_ledger()
  (id, first) = (books.add_receipt(payment("Acme", "", 100)), invoice_id("INV-101"))
  books.apply(id, share("INV-101", 30))
  books.set_dispute(first, "Damaged")
  fee = books.write_off(forgiven("INV-101", 10))
  expect books.write_off(forgiven("INV-101", 60.01)) fails Refusal.over_invoice
  expect books.apply(id, share("INV-101", 60.01)) fails Refusal.over_invoice
  expect books.amend_invoice(first, day(0), 39.99) fails Refusal.below_settled

  books.write_off(forgiven("INV-101", 60))
  expect not books.invoices[first].is_open() and not books.invoices[first].is_paid()
  books.unmatch(id)
  expect books.invoices[first].balance() == 30
  expect books.remove_invoice(first) fails Refusal.has_write_off

  books.reverse_write_off(fee)
  expect books.invoices[first].balance() == 40 and books.invoices[first].dispute == "Damaged"
  expect books.reverse_write_off(fee) fails Refusal.gone
}
