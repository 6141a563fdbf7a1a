// Who the customers are, and how much credit each has left.
part of ledger

pub data Customer { name: Text, email: Text = "" }

pub fn Ledger.name_of(self, customer: CustomerId) -> Text {
  @customers.get(customer)?.name else Text(customer)
}

// A name and an address stay in the books when their last invoice is deleted.
pub spec fn Ledger.is_invoiced(self, customer: CustomerId) -> Bool {
  any _, it in @invoices { it.customer == customer }
}

pub fn Ledger.invoiced_customers(self) -> List<CustomerId> {
  claim every customer: CustomerId { result.has(customer) == @is_invoiced(customer) }

  Set.of(@invoices.map((_, it) => it.customer)).into_list()
}

// Those who have an invoice or a credit note.
pub fn Ledger.account_holders(self) -> List<CustomerId> {
  Set.of(@invoiced_customers() + @credit_notes.map((_, it) => it.customer)).into_list()
}

// What's left of a customer's credit notes and money on account, for claims to compare a sum with.
pub spec fn Ledger.credit_cents(self, customer: CustomerId) -> Int {
  @credit_notes.values().sum(it => it.cents_left_for(customer))
    + @receipts.values().sum(it => it.cents_on_account_for(customer))
}

pub fn Ledger.has_credit(self, customer: CustomerId) -> Bool {
  claim result == (@credit_cents(customer) > 0)

  @credit_notes.any((_, it) => it.customer == customer and it.left > 0)
    or @receipts.any((_, it) => it.on_account?.customer == customer and it.is_credit())
}

// What's left of each customer's credit, for those who've had any.
pub fn Ledger.credit_by_customer(self) -> Map<CustomerId, Money> {
  claim every id: CustomerId { (result.get(id) else 0).units == @credit_cents(id) }

  var left = Map<CustomerId, Money>()
  (notes, receipts) = (@credit_notes.values(), @receipts.values())
  for at, note in notes {
    invariant every id: CustomerId {
      (left.get(id) else 0).units == notes[..at].sum(it => it.cents_left_for(id))
    }

    left.get_or_insert(note.customer, 0) += note.left
  }

  for at, receipt in receipts {
    invariant every id: CustomerId {
      (left.get(id) else 0).units
        == notes.sum(it => it.cents_left_for(id))
          + receipts[..at].sum(it => it.cents_on_account_for(id))
    }

    if receipt.on_account is some(kept) and receipt.closing is none {
      left.get_or_insert(kept.customer, 0) += receipt.unapplied
    }
  }

  left
}

pub fn Ledger.set_email(edit self, customer: CustomerId, email: Str) {
  if edit @customers.get(customer) is some(found) { found.email = email }
}

// A customer keeps the first name and address that they're given.
fn enter_customer(
  edit customers: Map<CustomerId, Customer>,
  id: CustomerId,
  name: Str,
  email: Str,
) {
  edit known = customers.get_or_insert(id, Customer { name })
  if known.email.is_empty() { known.email = email }
}
