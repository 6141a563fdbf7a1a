// How far one customer has been chased, and when that chase is over.
import json { Json }
import time { Date }
import ./history { Event }
import ./invoice { CustomerId, Invoice, InvoiceId, customer_id }
import ./ledger { Ledger, keeps_other_invoices }
import ./amounts { Money }
import ./receipt { Receipt, ReceiptId }
import ./stage { Promise, Stage }

part chase/promise_proofs

pub data Chase {
  stage: Stage,
  since: Date,
  promise: Promise?,
  // What was overdue at the last move. The chase is over once none of it is overdue.
  invoices: List<InvoiceId>,
  // These had been matched by the last move, so they don't count toward its promise.
  earlier_receipts: List<ReceiptId>,
} where (stage == :promised) == (promise is not none)

pub Chase is Json

// The cents that receipts have put on this customer's invoices, leaving out those that were paying
// them at the last move, and what came over with an invoice. This and the other spec functions say
// what the rules are, and only claims use them.
pub spec fn Chase.new_cents(self, ledger: Ledger, customer: CustomerId) -> Int {
  ledger.receipts.entry_list()
    .filter(it => not @earlier_receipts.has(it.key))
    .sum(it => ledger.cents_matched_for(it.value, customer))
}

pub spec fn Chase.is_kept(self, ledger: Ledger, customer: CustomerId) -> Bool {
  @promise is some(promise) and @new_cents(ledger, customer) >= promise.amount.units
}

// Something that it was about is still this customer's, and overdue.
pub spec fn Chase.has_cause(self, ledger: Ledger, customer: CustomerId, today: Date) -> Bool {
  any id in @invoices {
    ledger.invoices.get(id) is some(it)
      and it.customer == customer
      and it.dispute is none
      and it.cents_left() > 0
      and it.due < today
  }
}

// Something that it was about has been corrected to another customer.
pub spec fn Chase.has_lost_invoice(self, ledger: Ledger, customer: CustomerId) -> Bool {
  any id in @invoices {
    ledger.invoices.get(id) is some(it)
      and it.former_customer is not none
      and it.customer != customer
  }
}

// All that it was about is paid, settled, disputed or deleted.
pub spec fn Chase.is_settled(self, ledger: Ledger, customer: CustomerId) -> Bool {
  every id in @invoices {
    if ledger.invoices.get(id) is some(it) and it.customer == customer {
      it.cents_left() == 0 or it.dispute is not none
    }
  }
}

// A promise that's kept ends its chase, so one that's still here after its day is broken.
pub fn Chase.is_broken(self, today: Date) -> Bool {
  @promise is some(promise) and promise.pay_by < today
}

// A deleted invoice's number may since have been given to another customer.
fn Chase.has_invoice(
  self,
  ledger: Ledger,
  customer: CustomerId,
  fits: fn(Invoice) -> Bool,
) -> Bool {
  @invoices.any(id => ledger.invoices.get(id) is some(it) and it.customer == customer and fits(it))
}

// What's been matched for the customer since the last move, whenever the bank dated it.
pub fn Chase.paid_since(self, ledger: Ledger, customer: CustomerId) -> Money {
  claim result.units == @new_cents(ledger, customer)

  var paid: Money = 0
  for id, receipt in ledger.receipts {
    // Most receipts are other people's, and are quicker to pass over than to add up.
    prove receipt.customers.has(customer) or ledger.cents_matched_for(receipt, customer) == 0
    if receipt.customers.has(customer) and not @earlier_receipts.has(id) {
      paid += ledger.matched_for(receipt, customer)
    }
  }

  paid
}

// How the chase has ended, or none while it goes on.
pub fn Chase.ending(self, ledger: Ledger, customer: CustomerId, today: Date) -> Event? {
  claim if @promise is some(promise) and @is_kept(ledger, customer) {
    result == :promise_kept(promise)
  } else if @has_cause(ledger, customer, today) {
    result is none
  } else if @has_lost_invoice(ledger, customer) {
    result == :ended_after_reassigning
  } else if @is_settled(ledger, customer) {
    result == :cleared
  } else {
    result == :put_off
  }

  if @promise is some(promise) and @paid_since(ledger, customer) >= promise.amount {
    return :promise_kept(promise)
  }

  if @has_invoice(ledger, customer, it => it.is_overdue(today)) { return none }

  // Someone else may still owe an invoice that has gone over, so it's never called settled.
  has_lost_one = @invoices.any(id => {
    ledger.invoices.get(id) is some(it)
      and it.former_customer is not none
      and it.customer != customer
  })

  if has_lost_one { return :ended_after_reassigning }
  is_owed = @has_invoice(ledger, customer, it => it.is_open() and not it.is_disputed())
  if is_owed { :put_off } else { :cleared }
}
