import json { Json }
import time { Date }
import ./invoice { CustomerId, InvoiceId }
import ./amounts { Amount, Money }

pub type ReceiptId = Int

// A line of the bank statement.
pub data Payment {
  date: Date,
  payer: Text,
  reference: Text,
  amount: Amount,
  // All that the line said, by which it's known however it's read. Earlier versions didn't keep it.
  cells: List<Text>? = none,
}

pub fn Payment.payer_name(self) -> Str {
  if @payer == "" { "Unnamed payer" } else { @payer }
}

// The part of a receipt or a credit note that goes to one invoice.
pub data Share {
  invoice: InvoiceId,
  amount: Amount,
  // The invoice's former customer, if that's been corrected since. Then it keeps nobody's promise.
  carried_from: CustomerId? = none,
}

pub fn Share.cents_for(self, invoice: InvoiceId) -> Int {
  if @invoice == invoice { @amount.units } else { 0 }
}

pub fn Share.carried(self, invoice: InvoiceId, from: CustomerId) -> Share {
  if @invoice == invoice { Share { ..self, carried_from: from } } else { self }
}

// Why a receipt's unapplied part will never go to an invoice.
pub table Closing | label: Str {
  refunded        | "Refunded"
  unrelated       | "Not for an invoice"
}

// Whom a receipt's unapplied part was kept for, and how many shares it had by then.
pub data OnAccount { customer: CustomerId, earlier_shares: Int }

pub type Receipt {
  pub readonly payment: Payment,
  // Everyone whose invoices it has ever paid. A parent company may pay for several customers.
  pub readonly customers: List<CustomerId> = [],
  pub readonly shares: List<Share> = [],
  // The invoices that it has been taken back off, which may have changed customer since.
  pub readonly former_invoices: List<InvoiceId> = [],
  pub readonly unapplied: Money,
  pub readonly closing: Closing? = none,
  // This stays once the money is applied or refunded, to show where it went.
  pub readonly on_account: OnAccount? = none,
}
  // The applied and unapplied parts equal the amount, to the cent.
  claim @shares.sum(share => share.amount.units) + @unapplied.units == @payment.amount.units
  // No more is applied than came in.
  claim 0 <= @unapplied <= @payment.amount
  claim if @on_account is some(kept) { 0 <= kept.earlier_shares <= @shares.size }

pub Receipt is Json

pub fn Receipt.new(payment: Payment) -> Receipt { Receipt { payment, unapplied: payment.amount } }

pub fn Receipt.applied(self) -> Money {
  claim result + @unapplied == @payment.amount

  Money.units(@shares.sum(share => share.amount.units))
}

// A single cent that hasn't been accounted for leaves a receipt unmatched.
pub fn Receipt.is_unmatched(self) -> Bool {
  @unapplied > 0 and @closing is none and @on_account is none
}

// Whether some of it is still waiting on a customer's account.
pub fn Receipt.is_credit(self) -> Bool {
  @unapplied > 0 and @closing is none and @on_account is not none
}

pub spec fn Receipt.cents_on_account_for(self, customer: CustomerId) -> Int {
  if @on_account?.customer == customer and @closing is none { @unapplied.units } else { 0 }
}

// Whether any of it has ever gone to this invoice.
pub spec fn Receipt.has_paid(self, invoice: InvoiceId) -> Bool {
  @former_invoices.has(invoice) or any share in @shares { share.invoice == invoice }
}

// Whether it has paid for someone, and yet knows of no invoice that it has paid.
pub fn Receipt.was_unmatched_by_earlier_version(self) -> Bool {
  not @customers.is_empty() and @shares.is_empty() and @former_invoices.is_empty()
}

pub fn Receipt.apply(edit self, customer: CustomerId, share: Share) {
  require share.amount <= @unapplied

  if not @customers.has(customer) { @customers.push(customer) }
  @unapplied -= share.amount
  @shares.push(share)
}

// Whether it has paid any of this invoice since it was kept on account.
pub fn Receipt.pays_from_account(self, invoice: InvoiceId) -> Bool {
  claim result == any at, share in @shares {
    share.invoice == invoice and @on_account is some(kept) and at >= kept.earlier_shares
  }

  @on_account is some(kept) and @shares[kept.earlier_shares..].any(it => it.invoice == invoice)
}

// Takes note that an invoice has gone from one customer to another.
pub fn Receipt.follow(edit self, invoice: InvoiceId, from: CustomerId, to: CustomerId) {
  claim @has_followed(old self, invoice, from, to)

  if not @shares.any(it => it.invoice == invoice) { return }
  if not @customers.has(to) { @customers.push(to) }
  @shares = @shares.map(it => it.carried(invoice, from))
}

pub spec fn Receipt.has_followed(
  self,
  was: Receipt,
  invoice: InvoiceId,
  from: CustomerId,
  to: CustomerId,
) -> Bool {
  if was.shares.any(it => it.invoice == invoice) {
    (@payment, @former_invoices, @unapplied, @closing, @on_account)
        == (was.payment, was.former_invoices, was.unapplied, was.closing, was.on_account)
      and @shares == was.shares.map(it => it.carried(invoice, from))
      and @customers.has(to)
      and was.customers.all(it => @customers.has(it))
  } else {
    self == was
  }
}

pub fn Receipt.close(edit self, closing: Closing) { @closing = closing }

pub fn Receipt.keep_for(edit self, customer: CustomerId) {
  @on_account = OnAccount { customer, earlier_shares: @shares.size }
}

pub fn Receipt.reopen(edit self) {
  @former_invoices = Set.of(@former_invoices + @shares.map(it => it.invoice)).into_list()
  @shares.clear()
  @unapplied = @payment.amount
  @closing = none
  @on_account = none
}
