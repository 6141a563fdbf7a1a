// Proves that only a payment keeps a promise. Nothing here runs on the page.
part of chase

// Whatever else differs between two ledgers, a promise is kept in both or in neither so long as
// they have the same receipts, and no invoice has become another customer's.
pub proof fn only_money_keeps_a_promise(
  chase: Chase,
  customer: CustomerId,
  was: Ledger,
  now: Ledger,
) {
  require identical(now.receipts, was.receipts)
  require every id, it in was.invoices {
    if now.invoices.get(id) is some(later) { later.customer == it.customer }
  }

  claim chase.is_kept(now, customer) == chase.is_kept(was, customer)

  prove every _, it in was.receipts {
    now.cents_matched_for(it, customer) == was.cents_matched_for(it, customer)
  }
}

// Only the claim below uses this, which can't itself make a change.
fn reassigned(was: Ledger, id: InvoiceId, name: Str) -> Ledger? {
  var now = was
  now.reassign_invoice(id, name) catch _ { return none }
  now
}

// Correcting an invoice's customer brings nobody nearer to keeping a promise, and can only set back
// its old customer.
pub proof fn reassigning_keeps_no_promise(
  chase: Chase,
  customer: CustomerId,
  was: Ledger,
  now: Ledger,
  id: InvoiceId,
  name: Str,
) {
  require identical(reassigned(was, id, name), some(now))

  spec is_old_customer = was.invoices.get(id)?.customer == customer
  claim chase.new_cents(now, customer) <= chase.new_cents(was, customer)
  claim is_old_customer or chase.new_cents(now, customer) == chase.new_cents(was, customer)

  if was.invoices.get(id)?.customer is some(from) and not identical(now, was) {
    carried_money_counts_for_nobody(chase, customer, was, now, id, from, customer_id(name))
  }
}

proof fn carried_money_counts_for_nobody(
  chase: Chase,
  customer: CustomerId,
  was: Ledger,
  now: Ledger,
  id: InvoiceId,
  from: CustomerId,
  to: CustomerId,
) {
  require was.invoices.get(id)?.customer == from
  require keeps_other_invoices(was, now, id)
  require now.receipts.keys() == was.receipts.keys()
  require every number, it in was.receipts {
    now.receipts.get(number) is some(later) and later.has_followed(it, id, from, to)
  }

  claim chase.new_cents(now, customer) <= chase.new_cents(was, customer)
  claim customer == from or chase.new_cents(now, customer) == chase.new_cents(was, customer)

  prove every number, it in was.receipts {
    after = now.cents_matched_for(now.receipts[number], customer)
    before = was.cents_matched_for(it, customer)
    after <= before and (customer == from or after == before)
  } by {
    carried_shares_count_for_nobody(customer, was, now, it, now.receipts[number], id, from, to)
  }

  numbers = was.receipts.keys().filter(it => not chase.earlier_receipts.has(it))
  prove chase.new_cents(was, customer)
    == numbers.sum(it => was.cents_matched_for(was.receipts[it], customer))
  prove chase.new_cents(now, customer)
    == numbers.sum(it => now.cents_matched_for(now.receipts[it], customer))
}

proof fn carried_shares_count_for_nobody(
  customer: CustomerId,
  was: Ledger,
  now: Ledger,
  earlier: Receipt,
  later: Receipt,
  id: InvoiceId,
  from: CustomerId,
  to: CustomerId,
) {
  require was.invoices.get(id)?.customer == from and keeps_other_invoices(was, now, id)
  require later.has_followed(earlier, id, from, to)

  spec before = was.cents_matched_for(earlier, customer)
  claim now.cents_matched_for(later, customer) <= before
  claim customer == from or now.cents_matched_for(later, customer) == before

  prove now.cents_matched_for(later, customer) == earlier.shares.sum(it => {
    if it.invoice != id
        and it.carried_from is none
        and was.invoices.get(it.invoice)?.customer == customer {
      it.amount.units
    } else {
      0
    }
  })
}
