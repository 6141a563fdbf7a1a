// How an invoice is corrected to another customer, and its receipts follow it.
part of ledger

// Gives an invoice, as it stands, to the customer with this name, who may be a new one.
internal fn Ledger.reassign_invoice(edit self, id: InvoiceId, name: Str) {
  spec to = customer_id(name)
  claim keeps_other_invoices(old self, self, id)
  claim if succeeds and (old @invoices).get(id) is some(was) and was.customer != to {
    @invoices.get(id) == Invoice { ..was, customer: to, former_customer: was.customer }
  }

  // Whoever it goes to, it has as much left to pay, and the same dispute.
  claim every number, was in old @invoices {
    @invoices.get(number) is some(now)
      and now.cents_left() == was.cents_left()
      and now.dispute == was.dispute
  }

  claim succeeds
    == ((old @invoices).get(id) is some(was)
      and not name.is_blank()
      and (was.customer == to
        or not (old @has_credit_on(id) or old @strands_credit(id, was.customer))))
  claim if (old @invoices).get(id)?.customer == to { identical(self, old self) }

  // Nobody's credit is left under a name that has nothing to pay, where it would hold no letter.
  claim if (old @invoices).get(id) is some(was) and @invoices[id].customer != was.customer {
    @credit_cents(was.customer) == 0
      or any _, it in @invoices { it.customer == was.customer and it.cents_left() > 0 }
  }

  // No address is changed, or handed on to a new customer.
  claim every customer, now in @customers {
    (old @customers).get(customer) == now
      or (customer == to and not (old @customers).has(to) and now.email == "")
  }

  // Each receipt stays matched as it was, and one that hasn't paid this invoice is untouched.
  claim @receipts.keys() == (old @receipts).keys()
  claim every number, was in old @receipts {
    @receipts.get(number) is some(now)
      and now.shares.map(it => (it.invoice, it.amount))
        == was.shares.map(it => (it.invoice, it.amount))
      and (now.unapplied, now.closing) == (was.unapplied, was.closing)
      and (now == was or any share in was.shares { share.invoice == id })
  }

  // What they've paid on it is marked, so that it keeps no promise.
  claim if succeeds and (old @invoices).get(id)?.customer is some(owner) and owner != to {
    every number, was in old @receipts { @receipts[number].has_followed(was, id, owner, to) }
  }

  from = copy (@invoices.get(id)?.customer else fail Refusal.gone)
  if name.is_blank() { fail Refusal.blank_customer }
  customer = customer_id(name)
  if customer == from { return }

  // Credit can't follow the invoice, and taking it off would alter what's left to pay.
  if @credit_notes.any((_, note) => note.shares.any(share => share.invoice == id)) {
    fail Refusal.note_cant_go
  }

  if @receipts.any((_, receipt) => receipt.pays_from_account(id)) { fail Refusal.account_cant_go }

  if @strands_credit(id, from) { fail Refusal.strands_credit }

  _ = @customers.get_or_insert(customer, Customer { name: tidy(name) })
  follow_invoice(edit @receipts, id, from, customer)
  @invoices[id] = Invoice { ..@invoices[id], customer, former_customer: from }
}

// Whether any of its customer's credit notes or money on account has gone to this invoice.
spec fn Ledger.has_credit_on(self, id: InvoiceId) -> Bool {
  (any _, note in @credit_notes {
    any share in note.shares { share.invoice == id }
  })
    or any _, receipt in @receipts {
      any at, share in receipt.shares {
        share.invoice == id and receipt.on_account is some(kept) and at >= kept.earlier_shares
      }
    }
}

// Whether, without this invoice, the customer would have credit and no unpaid invoice.
fn Ledger.strands_credit(self, id: InvoiceId, customer: CustomerId) -> Bool {
  claim result
    == (@credit_cents(customer) > 0 and every other, it in @invoices {
      other == id or it.customer != customer or it.cents_left() == 0
    })

  @has_credit(customer)
    and not @invoices.any((other, it) => other != id and it.customer == customer and it.is_open())
}

fn follow_invoice(
  edit receipts: Map<ReceiptId, Receipt>,
  id: InvoiceId,
  from: CustomerId,
  to: CustomerId,
) {
  claim receipts.keys() == (old receipts).keys()
  claim every number, was in old receipts {
    receipts.get(number) is some(now) and now.has_followed(was, id, from, to)
  }

  claim every customer: CustomerId {
    receipts.values().sum(it => it.cents_on_account_for(customer))
      == (old receipts).values().sum(it => it.cents_on_account_for(customer))
  }

  claim every other: InvoiceId {
    receipts.values().sum(receipt => receipt.shares.sum(share => share.cents_for(other)))
      == (old receipts).values().sum(receipt => receipt.shares.sum(share => share.cents_for(other)))
  }

  for _, edit receipt in receipts { receipt.follow(id, from, to) }
}
