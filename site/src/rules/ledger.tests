import ./helpers { bill, day, forgiven, pasted_note, payment, share, small_ledger }

test "a lump payment is split over invoices, and the rest stays unapplied" {
  var books = small_ledger()
  id = books.add_receipt(payment("Acme", "", 400))
  books.apply(id, share("INV-101", 100))
  books.apply(id, share("INV-102", 250.49))
  expect books.receipts[id].applied() == 350.49 and books.receipts[id].unapplied == 49.51
  expect books.receipts[id].is_unmatched()

  open = books.open_invoices(customer_id("acme  tools LTD"))
  expect open.map(it => "{it.number} {it.balance()}")
    == ["INV-102 0.01", "INV-103 75.25", "INV-104 900.00"]
}

test "money can't be made up, or overpay an invoice" {
  var books = small_ledger()
  id = books.add_receipt(payment("Acme", "", 150))
  expect books.apply(id, share("INV-102", 150.01)) fails Refusal.over_receipt
  expect books.apply(id, share("INV-101", 100.01)) fails Refusal.over_invoice
  expect books.apply(id, share("INV-999", 1)) fails Refusal.gone
}

test "what's matched can't be deleted or shrunk until it's unmatched" {
  var books = small_ledger()
  (id, first) = (books.add_receipt(payment("Acme", "", 80)), invoice_id("INV-101"))
  books.apply(id, share("INV-101", 50))
  books.apply(id, share("INV-101", 30))
  expect books.remove_invoice(first) fails Refusal.invoice_in_use
  expect books.remove_receipt(id) fails Refusal.receipt_in_use
  expect books.amend_invoice(first, day(0), 79.99) fails Refusal.below_paid

  books.unmatch(id)
  expect books.invoices[first].paid == 0 and books.receipts[id].unapplied == 80
  books.remove_invoice(first)
  books.remove_receipt(id)
  expect books.invoices.size == 4 and books.receipts.size == 0
}

test "a refunded remainder is accounted for, and can't be spent" {
  var books = small_ledger()
  id = books.add_receipt(payment("Acme", "", 120))
  books.apply(id, share("INV-101", 100))
  expect books.close_receipt(id, :unrelated) fails Refusal.receipt_in_use
  books.close_receipt(id, :refunded)
  expect not books.receipts[id].is_unmatched()
  expect books.apply(id, share("INV-102", 20)) fails Refusal.receipt_closed
}

test "an invoice number is used once" {
  var books = small_ledger()
  expect books.add_invoice(bill(" inv-101", "Other", 0, 5)) fails Refusal.duplicate_invoice
}

test "saved books that don't add up aren't read" {
  var books = small_ledger()
  id = books.add_receipt(payment("Acme", "", 80))
  books.apply(id, share("INV-101", 50))
  saved = json.encode(books)
  expect json.try_decode<Ledger>(saved) == books
  expect json.try_decode<Ledger>(saved.replace(`"unapplied":30.00`, `"unapplied":30.01`)) is none
  expect json.try_decode<Ledger>(saved.replace(`"paid":50.00`, `"paid":49.00`)) is none
}

test "a change to what another tab has deleted or dealt with is refused" {
  var books = small_ledger()
  (id, first) = (books.add_receipt(payment("Acme", "", 80)), invoice_id("INV-101"))
  books.close_receipt(id, :refunded)
  expect books.close_receipt(id, :unrelated) fails Refusal.receipt_closed

  books.remove_receipt(id)
  expect books.add_receipt(payment("Birch", "", 60)) != id
  expect books.apply(id, share("INV-101", 1)) fails Refusal.gone
  expect books.close_receipt(id, :refunded) fails Refusal.gone
  expect books.unmatch(id) fails Refusal.gone
  expect books.remove_receipt(id) fails Refusal.gone

  books.remove_invoice(first)
  expect books.amend_invoice(first, day(0), 1) fails Refusal.gone
  expect books.set_dispute(first, "Damaged") fails Refusal.gone
  expect books.remove_invoice(first) fails Refusal.gone
}

test "a write-off takes up what's left to pay, and only reversing it gives that back" {
  var books = small_ledger()
  (id, first) = (books.add_receipt(payment("Acme", "", 100)), invoice_id("INV-101"))
  books.apply(id, share("INV-101", 30))
  books.set_dispute(first, "Damaged")
  fee = books.write_off(forgiven("INV-101", 10))
  expect books.write_off(forgiven("INV-101", 60.01)) fails Refusal.over_invoice
  expect books.apply(id, share("INV-101", 60.01)) fails Refusal.over_invoice
  expect books.amend_invoice(first, day(0), 39.99) fails Refusal.below_settled

  books.write_off(forgiven("INV-101", 60))
  expect not books.invoices[first].is_open() and not books.invoices[first].is_paid()
  books.unmatch(id)
  expect books.invoices[first].balance() == 30
  expect books.remove_invoice(first) fails Refusal.has_write_off

  books.reverse_write_off(fee)
  expect books.invoices[first].balance() == 40 and books.invoices[first].dispute == "Damaged"
  expect books.reverse_write_off(fee) fails Refusal.gone
}

test "a credit note is split among its own customer's invoices, refunded and taken back" {
  var books = small_ledger()
  (id, first) = (invoice_id("CN-1"), invoice_id("INV-101"))
  books.add_credit_note(pasted_note("CN-1", "ACME TOOLS LTD", 150))
  books.set_dispute(first, "Damaged")
  expect books.apply_credit_note(id, share("INV-201", 1)) fails Refusal.other_customer
  expect books.apply_credit_note(id, share("INV-101", 100.01)) fails Refusal.over_invoice
  books.apply_credit_note(id, share("INV-101", 80))
  expect books.apply_credit_note(id, share("INV-102", 70.01)) fails Refusal.over_credit
  expect books.invoices[first].balance() == 20 and books.invoices[first].dispute == "Damaged"
  expect books.remove_invoice(first) fails Refusal.has_credit_note
  expect books.remove_credit_note(id) fails Refusal.note_in_use

  books.refund_credit_note(id)
  expect books.credit_notes[id].refunded == 70 and books.credit_notes[id].left == 0
  expect books.refund_credit_note(id) fails Refusal.no_credit_left
  books.take_back_credit_note(id)
  expect books.credit_notes[id].left == 150 and books.invoices[first].balance() == 100

  books.refund_credit_note(id)
  expect books.remove_credit_note(id) fails Refusal.note_in_use
  books.take_back_credit_note(id)
  books.remove_credit_note(id)
  expect books.take_back_credit_note(id) fails Refusal.gone
}

test "a number isn't both an invoice's and a credit note's" {
  var books = small_ledger()
  books.add_credit_note(pasted_note("CN-1", "Oak", 5))
  expect books.add_credit_note(pasted_note("inv-101", "Oak", 5)) fails Refusal.duplicate_invoice
  expect books.add_credit_note(pasted_note("cn-1", "Oak", 5)) fails Refusal.duplicate_invoice
  expect books.add_invoice(bill("cn-1", "Oak", 0, 5)) fails Refusal.duplicate_invoice
}

test "saved credit notes and write-offs that don't add up aren't read" {
  var books = small_ledger()
  books.add_credit_note(pasted_note("CN-1", "Birch Café", 25))
  books.apply_credit_note(invoice_id("CN-1"), share("INV-201", 20))
  books.write_off(forgiven("INV-201", 7))
  saved = json.encode(books)
  expect json.try_decode<Ledger>(saved) == books
  for (right, wrong) in [
    (`"left":5.00`, `"left":5.01`),
    (`"credited":20.00`, `"credited":19.00`),
    (`"written_off":7.00`, `"written_off":8.00`),
    (`"CN-1","customer":"birch`, `"CN-1","customer":"other`),
  ] {
    expect json.try_decode<Ledger>(saved.replace(right, wrong)) is none
  }
}

test "money on account is one customer's, until it's refunded or unmatched" {
  var books = small_ledger()
  (id, acme) = (books.add_receipt(payment("Parent", "", 150)), helpers.acme())
  books.apply(id, share("INV-201", 10))
  expect books.keep_on_account(id, customer_id("Nobody")) fails Refusal.gone
  books.keep_on_account(id, acme)
  expect not books.receipts[id].is_unmatched() and books.receipts[id].unapplied == 140
  expect books.keep_on_account(id, helpers.birch()) fails Refusal.receipt_closed
  expect books.close_receipt(id, :unrelated) fails Refusal.receipt_closed
  expect books.apply(id, share("INV-201", 1)) fails Refusal.other_customer

  books.apply(id, share("INV-101", 100))
  expect books.invoices[invoice_id("INV-101")].is_paid() and books.credit_by_customer()[acme] == 40
  books.close_receipt(id, :refunded)
  expect not books.has_credit(acme)

  books.unmatch(id)
  expect books.receipts[id].is_unmatched() and not books.has_credit(acme)
  books.apply(id, share("INV-201", 60))
}

test "an invoice goes to another customer with its receipts, its write-offs and its dispute" {
  var books = small_ledger()
  (id, first) = (books.add_receipt(payment("J Brown", "", 50)), invoice_id("INV-101"))
  books.apply(id, share("INV-101", 30))
  fee = books.write_off(forgiven("INV-101", 10))
  books.set_dispute(first, "Damaged")
  books.set_email(helpers.acme(), "accounts@acme.example")

  books.reassign_invoice(first, "  Ash   Tree ")
  (moved, ash) = (books.invoices[first], customer_id("ash tree"))
  expect moved.customer == ash and moved.balance() == 60 and moved.dispute == "Damaged"
  expect books.customers[ash] == Customer { name: "Ash Tree" }
  expect books.customers[helpers.acme()].email == "accounts@acme.example"
  expect books.receipts[id].customers == [helpers.acme(), ash]
  expect json.try_decode<Ledger>(json.encode(books)) == books

  books.reverse_write_off(fee)
  books.unmatch(id)
  expect books.open_invoices(ash).map(it => it.balance()) == [100]
}

test "an invoice's new customer is named as in a paste, and isn't blank" {
  var books = small_ledger()
  first = invoice_id("INV-101")
  expect books.reassign_invoice(first, each("", " \t", "\u{a0}")) fails Refusal.blank_customer
  expect books.reassign_invoice(invoice_id("INV-999"), "Ash") fails Refusal.gone
  books.reassign_invoice(first, " ACME  tools ltd")
  expect books == small_ledger()

  books.reassign_invoice(first, "BIRCH  CAFÉ")
  expect books.name_of(books.invoices[first].customer) == "Birch Café"
  books.reassign_invoice(first, "Acme Tools")
  expect books.customers.map((_, it) => it.name) == ["Acme Tools Ltd", "Birch Café", "Acme Tools"]
}

test "an invoice can't take a credit note to another customer" {
  var books = small_ledger()
  (id, first) = (invoice_id("CN-1"), invoice_id("INV-101"))
  books.add_credit_note(pasted_note("CN-1", "Acme Tools Ltd", 50))
  books.apply_credit_note(id, share("INV-101", 0.01))
  expect books.reassign_invoice(first, "Ash") fails Refusal.note_cant_go
  books.reassign_invoice(first, "acme tools ltd")
  books.reassign_invoice(invoice_id("INV-102"), "Ash")

  books.take_back_credit_note(id)
  books.reassign_invoice(first, "Ash")
  expect books.has_credit(helpers.acme()) and not books.has_credit(customer_id("Ash"))
}

test "an invoice takes what a receipt paid before it was kept on account, and nothing after" {
  var books = small_ledger()
  id = books.add_receipt(payment("Acme", "", 150))
  books.apply(id, share("INV-101", 100))
  books.keep_on_account(id, helpers.acme())
  books.apply(id, share("INV-102", 20))
  expect books.reassign_invoice(invoice_id("INV-102"), "Ash") fails Refusal.account_cant_go

  books.reassign_invoice(invoice_id("INV-101"), "Ash")
  expect books.credit_by_customer().values() == [30] and books.has_credit(helpers.acme())
  expect json.try_decode<Ledger>(json.encode(books)) == books
}

test "credit keeps a customer's invoice, paid or not, unless another is unpaid" (
  is_note: Bool,
  is_paid: Bool,
) {
  var books = small_ledger()
  (birch, last) = (helpers.birch(), invoice_id("INV-201"))
  if is_paid {
    books.apply(books.add_receipt(payment("", "", 60)), share("INV-201", 60))
  }

  if is_note {
    books.add_credit_note(pasted_note("CN-1", "Birch Café", 0.01))
  } else {
    books.keep_on_account(books.add_receipt(payment("", "", 0.01)), birch)
  }

  books.add_invoice(bill("INV-202", "Birch Café", 30, 5))
  books.set_dispute(invoice_id("INV-202"), "Damaged")
  all = books.write_off(forgiven("INV-202", 5))
  expect books.reassign_invoice(last, "Ash") fails Refusal.strands_credit
  books.reassign_invoice(last, "BIRCH CAFÉ")

  // One that's disputed, and not due yet, is still unpaid.
  books.reverse_write_off(all)
  books.reassign_invoice(last, "Ash")
}
