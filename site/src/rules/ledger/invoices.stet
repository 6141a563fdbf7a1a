// What's unpaid and overdue, and how an invoice is added, corrected, disputed or deleted.
part of ledger

// An invoice as it's pasted.
pub data PastedInvoice {
  number: Text,
  customer: Text,
  due: Date,
  amount: Amount,
  email: Text = "",
  dispute: Text? = none,
}

pub fn Ledger.has_number(self, id: InvoiceId) -> Bool { @invoices.has(id) or @credit_notes.has(id) }

// A customer's unpaid invoices, disputed or not, with the oldest first.
pub fn Ledger.open_invoices(self, customer: CustomerId) -> List<Invoice> {
  var found = List<Invoice>()
  for _, invoice in @invoices {
    if invoice.customer == customer and invoice.is_open() { found.push(invoice) }
  }

  found.sort_by(invoice => invoice.due.day_number())
  found
}

// All that a customer has left to pay, whether or not it's due or disputed.
pub spec fn Ledger.unpaid_cents(self, customer: CustomerId) -> Int {
  @invoices.values().filter(it => it.customer == customer).sum(it => it.cents_left())
}

// All that a customer is really late in paying, for claims to compare a total with.
pub spec fn Ledger.overdue_cents(self, customer: CustomerId, today: Date) -> Int {
  @invoices.values()
    .filter(it => it.customer == customer and it.dispute is none and it.due < today)
    .sum(it => it.cents_left())
}

// What may be demanded of a customer, with the oldest first.
pub fn Ledger.overdue(self, customer: CustomerId, today: Date) -> List<Invoice> {
  claim every it in result {
    it.customer == customer and it.is_overdue(today) and @invoices.get(it.id) == it
  }

  claim every _, it in @invoices {
    if it.customer == customer and it.is_overdue(today) { result.has(it) }
  }

  claim result.is_empty()
    == (every _, it in @invoices { it.customer != customer or not it.is_overdue(today) })

  // Each is there once.
  claim result.all_distinct(it => it.id)
  claim is_permutation(
    result,
    @invoices.values().filter(it => it.customer == customer and it.is_overdue(today)),
  )

  var found = List<Invoice>()
  for _, invoice in @invoices {
    if invoice.customer == customer and invoice.is_overdue(today) { found.push(invoice) }
  }

  found.sort_by(invoice => invoice.due.day_number())
  found
}

pub fn Ledger.add_invoice(edit self, pasted: PastedInvoice) {
  (id, customer) = (invoice_id(pasted.number), customer_id(pasted.customer))
  if @has_number(id) { fail Refusal.duplicate_invoice }

  @invoices[id] = Invoice {
    id,
    number: pasted.number,
    customer,
    due: pasted.due,
    amount: pasted.amount,
    dispute: pasted.dispute,
  }

  enter_customer(edit @customers, customer, pasted.customer, pasted.email)
}

// Corrects an invoice, as after a slip or an extension.
pub fn Ledger.amend_invoice(edit self, id: InvoiceId, due: Date, amount: Amount) {
  claim keeps_other_invoices(old self, self, id)
  claim if succeeds {
    @invoices.get(id) == Invoice { ..(old @invoices)[id], due, amount }
  }

  claim succeeds
    == ((old @invoices).get(id) is some(was)
      and amount.units >= was.amount.units - was.cents_left())

  edit invoice = @invoices.get(id) else fail Refusal.gone
  if amount < invoice.paid { fail Refusal.below_paid }
  if amount < invoice.amount - invoice.balance() { fail Refusal.below_settled }
  invoice.due = due
  invoice.amount = amount
}

// A dispute of none says that it's been settled.
pub fn Ledger.set_dispute(edit self, id: InvoiceId, dispute: Text?) {
  claim keeps_other_invoices(old self, self, id)
  claim succeeds == (old @invoices).has(id)
  claim if succeeds {
    @invoices.get(id) is some(changed) and changed.dispute == dispute
  }

  edit invoice = @invoices.get(id) else fail Refusal.gone
  invoice.dispute = dispute
}

pub fn Ledger.remove_invoice(edit self, id: InvoiceId) {
  claim keeps_other_invoices(old self, self, id)
  claim if succeeds { not @invoices.has(id) }

  // Nothing had been received, credited or written off on it.
  claim if succeeds {
    (old @invoices).get(id) is some(was) and was.cents_left() == was.amount.units
  }

  if @receipts.any((_, receipt) => receipt.shares.any(share => share.invoice == id)) {
    fail Refusal.invoice_in_use
  }

  if @credit_notes.any((_, note) => note.shares.any(share => share.invoice == id)) {
    fail Refusal.has_credit_note
  }

  if @write_offs.any((_, it) => it.invoice == id) { fail Refusal.has_write_off }
  _ = @invoices.swap_remove(id) else fail Refusal.gone
}

pub spec fn keeps_other_invoices(was: Ledger, now: Ledger, id: InvoiceId) -> Bool {
  every other: InvoiceId {
    other == id or now.invoices.get(other) == was.invoices.get(other)
  }
}
