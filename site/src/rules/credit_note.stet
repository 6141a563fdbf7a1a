import json { Json }
import ./invoice { CustomerId, InvoiceId }
import ./amounts { Amount, Money }
import ./receipt { Share }

// Invoices and credit notes share one run of numbers.
pub type CreditNoteId = InvoiceId

pub type CreditNote {
  pub readonly number: Text,
  pub readonly customer: CustomerId,
  pub readonly amount: Amount,
  pub readonly shares: List<Share> = [],
  pub readonly refunded: Money = 0,
  pub readonly left: Money,
}
  // The used, refunded and remaining parts equal the amount, to the cent, and none is negative.
  claim @shares.sum(share => share.amount.units) + @refunded.units + @left.units == @amount.units
  claim 0 <= @refunded <= @amount and 0 <= @left <= @amount

pub CreditNote is Json

pub fn CreditNote.new(number: Str, customer: CustomerId, amount: Amount) -> CreditNote {
  CreditNote { number, customer, amount, left: amount }
}

pub spec fn CreditNote.cents_left_for(self, customer: CustomerId) -> Int {
  if @customer == customer { @left.units } else { 0 }
}

pub fn CreditNote.apply(edit self, share: Share) {
  require share.amount <= @left

  @left -= share.amount
  @shares.push(share)
}

pub fn CreditNote.refund(edit self) {
  @refunded += @left
  @left = 0
}

pub fn CreditNote.take_back(edit self) {
  @shares.clear()
  @refunded = 0
  @left = @amount
}
