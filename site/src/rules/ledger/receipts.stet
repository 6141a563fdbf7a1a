// Whom a receipt has paid for, and how it's added, applied, set aside, unmatched or deleted.
part of ledger

pub spec fn Ledger.cents_paid_for(self, receipt: Receipt, customer: CustomerId) -> Int {
  receipt.shares
    .filter(it => @invoices.get(it.invoice)?.customer == customer)
    .sum(it => it.amount.units)
}

// How much of a receipt has gone to this customer's invoices.
pub fn Ledger.applied_for(self, receipt: Receipt, customer: CustomerId) -> Money {
  claim result.units == @cents_paid_for(receipt, customer)

  receipt.shares.filter(it => @invoices[it.invoice].customer == customer).sum(it => it.amount)
}

// The same, without what came over to them on an invoice that was another customer's.
pub spec fn Ledger.cents_matched_for(self, receipt: Receipt, customer: CustomerId) -> Int {
  claim 0 <= result <= @cents_paid_for(receipt, customer)

  receipt.shares
    .filter(it => it.carried_from is none and @invoices.get(it.invoice)?.customer == customer)
    .sum(it => it.amount.units)
}

pub fn Ledger.matched_for(self, receipt: Receipt, customer: CustomerId) -> Money {
  claim result.units == @cents_matched_for(receipt, customer)

  receipt.shares
    .filter(it => it.carried_from is none and @invoices[it.invoice].customer == customer)
    .sum(it => it.amount)
}

pub fn Ledger.receipts_from(self, customer: CustomerId) -> List<ReceiptId> {
  claim every id in result {
    @receipts.get(id) is some(it) and @cents_paid_for(it, customer) > 0
  }

  claim every id, it in @receipts { result.has(id) or @cents_paid_for(it, customer) == 0 }

  @receipts.keys().filter(id => @applied_for(@receipts[id], customer) > 0)
}

pub fn Ledger.add_receipt(edit self, payment: Payment) -> ignorable ReceiptId {
  // It arrives unmatched, for the whole of its amount.
  claim not (old @receipts).has(result) and keeps_other_receipts(old self, self, result)
  claim @receipts.get(result) is some(added)
    and added.payment == payment
    and added.unapplied == payment.amount
    and added.closing is none
    and added.on_account is none

  id = @next_receipt
  @next_receipt += 1
  @receipts[id] = Receipt(payment)
  id
}

// Applies part of a receipt to an invoice.
pub fn Ledger.apply(edit self, id: ReceiptId, share: Share) {
  claim keeps_other_receipts(old self, self, id)
  claim keeps_other_invoices(old self, self, share.invoice)
  claim succeeds
    == ((old @receipts).get(id) is some(from)
      and (old @invoices).get(share.invoice) is some(to)
      and from.closing is none
      and (from.on_account is none or from.on_account?.customer == to.customer)
      and share.amount <= from.unapplied
      and share.amount.units <= to.cents_left())
  claim if succeeds {
    @receipts[id].unapplied + share.amount == (old @receipts)[id].unapplied
      and @invoices[share.invoice].paid == (old @invoices)[share.invoice].paid + share.amount
  }

  receipt = @receipts.get(id) else fail Refusal.gone
  invoice = @invoices.get(share.invoice) else fail Refusal.gone
  if receipt.closing is not none { fail Refusal.receipt_closed }
  if receipt.on_account is some(kept) and kept.customer != invoice.customer {
    fail Refusal.other_customer
  }

  if share.amount > receipt.unapplied { fail Refusal.over_receipt }
  if share.amount > invoice.balance() { fail Refusal.over_invoice }

  @receipts[id].apply(invoice.customer, share)
  @invoices[share.invoice].paid += share.amount
}

pub fn Ledger.close_receipt(edit self, id: ReceiptId, closing: Closing) {
  claim keeps_other_receipts(old self, self, id)
  claim if succeeds {
    @receipts.get(id) is some(it)
      and it.closing == closing
      and it.shares == (old @receipts)[id].shares
  }

  edit receipt = @receipts.get(id) else fail Refusal.gone
  is_open = receipt.is_unmatched() or (receipt.is_credit() and closing == :refunded)
  if not is_open { fail Refusal.receipt_closed }
  if closing == :unrelated and not receipt.shares.is_empty() { fail Refusal.receipt_in_use }
  receipt.close(closing)
}

// Makes a receipt's unapplied part one customer's credit.
pub fn Ledger.keep_on_account(edit self, id: ReceiptId, customer: CustomerId) {
  claim keeps_other_receipts(old self, self, id)
  claim identical(@invoices, old @invoices)
  claim if succeeds {
    (old @receipts).get(id) is some(was)
      and was.is_unmatched()
      and @receipts.get(id) is some(now)
      and now.on_account?.customer == customer
      and now.on_account?.earlier_shares == was.shares.size
      and (now.shares, now.unapplied, now.closing) == (was.shares, was.unapplied, was.closing)
  }

  if not @customers.has(customer) { fail Refusal.gone }
  edit receipt = @receipts.get(id) else fail Refusal.gone
  if not receipt.is_unmatched() { fail Refusal.receipt_closed }
  receipt.keep_for(customer)
}

// Takes a receipt's money back off its invoices and off any account, and reopens it.
pub fn Ledger.unmatch(edit self, id: ReceiptId) {
  claim keeps_other_receipts(old self, self, id)

  // It still knows whom it paid for, and so holds them again.
  claim if succeeds {
    @receipts.get(id) is some(it)
      and it.unapplied == it.payment.amount
      and it.closing is none
      and it.on_account is none
      and it.customers == (old @receipts)[id].customers
  }

  receipt = copy (@receipts.get(id) else fail Refusal.gone)
  for invoice_key, edit invoice in @invoices {
    invoice.paid -= Money.units(receipt.shares.sum(share => share.cents_for(invoice_key)))
  }

  @receipts[id].reopen()
}

pub fn Ledger.remove_receipt(edit self, id: ReceiptId) {
  claim keeps_other_receipts(old self, self, id)
  claim if succeeds { not @receipts.has(id) }

  receipt = @receipts.get(id) else fail Refusal.gone
  if not receipt.shares.is_empty() { fail Refusal.receipt_in_use }
  _ = @receipts.swap_remove(id)
}

spec fn keeps_other_receipts(was: Ledger, now: Ledger, id: ReceiptId) -> Bool {
  every other: ReceiptId {
    other == id or now.receipts.get(other) == was.receipts.get(other)
  }
}
