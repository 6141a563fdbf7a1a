// How far one customer has been chased, and what has happened so far.
import json { Json }
import time { Date }
import ./invoice { CustomerId, Invoice, InvoiceId, customer_id }
import ./ledger { Ledger, keeps_other_invoices }
import ./amounts { Amount, Money }
import ./receipt { Receipt, ReceiptId }
import ./write_off { Reason }

// The board's columns. Each is harsher than the one before it.
pub table Stage | harshness: Int | label: Str {
  attention     | 0              | "Needs attention"
  reminded      | 1              | "Reminded"
  called        | 2              | "Called"
  promised      | 3              | "Promised to pay"
  final_notice  | 4              | "Final notice"
}

pub data Promise { amount: Amount, pay_by: Date }

pub data Chase {
  stage: Stage,
  since: Date,
  promise: Promise?,
  // What was overdue at the last move. The chase is over once none of it is overdue.
  invoices: List<InvoiceId>,
  // These had been matched by the last move, so they don't count toward its promise.
  earlier_receipts: List<ReceiptId>,
} where (stage == :promised) == (promise is not none)

pub Chase is Json

// What can happen to a credit note.
pub type NoteStep = added | applied | refunded | taken_back | deleted

pub type Event =
  | moved(Stage)
  | promised(Promise)
  | promise_kept(Promise)
  | promise_broken(Promise)
  | cleared
  | put_off
  | payment_unmatched
  | letter_sent(title: Text, total: Money, numbers: List<Text>)
  | note(Text)
  | credit_note(number: Text, amount: Money, step: NoteStep)
  | written_off(number: Text, amount: Money, reason: Reason)
  | write_off_reversed(number: Text, amount: Money, reason: Reason)
  | reassigned(number: Text, from: CustomerId, to: CustomerId)
  | ended_after_reassigning

pub data Entry { date: Date, event: Event }

pub Entry is Json

// The cents that receipts have put on this customer's invoices, leaving out those that were paying
// them at the last move, and what came over with an invoice. This and the other spec functions say
// what the rules are, and only claims use them.
pub spec fn Chase.new_cents(self, ledger: Ledger, customer: CustomerId) -> Int {
  ledger.receipts.entry_list()
    .filter(it => not @earlier_receipts.has(it.key))
    .sum(it => ledger.cents_matched_for(it.value, customer))
}

pub spec fn Chase.is_kept(self, ledger: Ledger, customer: CustomerId) -> Bool {
  @promise is some(promise) and @new_cents(ledger, customer) >= promise.amount.units
}

// Whatever else differs between two ledgers, a promise is kept in both or in neither so long as
// they have the same receipts, and no invoice has become another customer's.
pub proof fn only_money_keeps_a_promise(
  chase: Chase,
  customer: CustomerId,
  was: Ledger,
  now: Ledger,
) {
  require identical(now.receipts, was.receipts)
  require every id, it in was.invoices {
    if now.invoices.get(id) is some(later) { later.customer == it.customer }
  }

  claim chase.is_kept(now, customer) == chase.is_kept(was, customer)

  prove every _, it in was.receipts {
    now.cents_matched_for(it, customer) == was.cents_matched_for(it, customer)
  }
}

// Only the claim below uses this, which can't itself make a change.
fn reassigned(was: Ledger, id: InvoiceId, name: Str) -> Ledger? {
  var now = was
  now.reassign_invoice(id, name) catch _ { return none }
  now
}

// Correcting an invoice's customer brings nobody nearer to keeping a promise, and can only set back
// its old customer.
pub proof fn reassigning_keeps_no_promise(
  chase: Chase,
  customer: CustomerId,
  was: Ledger,
  now: Ledger,
  id: InvoiceId,
  name: Str,
) {
  require identical(reassigned(was, id, name), some(now))

  spec is_old_customer = was.invoices.get(id)?.customer == customer
  claim chase.new_cents(now, customer) <= chase.new_cents(was, customer)
  claim is_old_customer or chase.new_cents(now, customer) == chase.new_cents(was, customer)

  if was.invoices.get(id)?.customer is some(from) and not identical(now, was) {
    carried_money_counts_for_nobody(chase, customer, was, now, id, from, customer_id(name))
  }
}

proof fn carried_money_counts_for_nobody(
  chase: Chase,
  customer: CustomerId,
  was: Ledger,
  now: Ledger,
  id: InvoiceId,
  from: CustomerId,
  to: CustomerId,
) {
  require was.invoices.get(id)?.customer == from
  require keeps_other_invoices(was, now, id)
  require now.receipts.keys() == was.receipts.keys()
  require every number, it in was.receipts {
    now.receipts.get(number) is some(later) and later.has_followed(it, id, from, to)
  }

  claim chase.new_cents(now, customer) <= chase.new_cents(was, customer)
  claim customer == from or chase.new_cents(now, customer) == chase.new_cents(was, customer)

  prove every number, it in was.receipts {
    after = now.cents_matched_for(now.receipts[number], customer)
    before = was.cents_matched_for(it, customer)
    after <= before and (customer == from or after == before)
  } by {
    carried_shares_count_for_nobody(customer, was, now, it, now.receipts[number], id, from, to)
  }

  numbers = was.receipts.keys().filter(it => not chase.earlier_receipts.has(it))
  prove chase.new_cents(was, customer)
    == numbers.sum(it => was.cents_matched_for(was.receipts[it], customer))
  prove chase.new_cents(now, customer)
    == numbers.sum(it => now.cents_matched_for(now.receipts[it], customer))
}

proof fn carried_shares_count_for_nobody(
  customer: CustomerId,
  was: Ledger,
  now: Ledger,
  earlier: Receipt,
  later: Receipt,
  id: InvoiceId,
  from: CustomerId,
  to: CustomerId,
) {
  require was.invoices.get(id)?.customer == from and keeps_other_invoices(was, now, id)
  require later.has_followed(earlier, id, from, to)

  spec before = was.cents_matched_for(earlier, customer)
  claim now.cents_matched_for(later, customer) <= before
  claim customer == from or now.cents_matched_for(later, customer) == before

  prove now.cents_matched_for(later, customer) == earlier.shares.sum(it => {
    if it.invoice != id
        and it.carried_from is none
        and was.invoices.get(it.invoice)?.customer == customer {
      it.amount.units
    } else {
      0
    }
  })
}

// Something that it was about is still this customer's, and overdue.
pub spec fn Chase.has_cause(self, ledger: Ledger, customer: CustomerId, today: Date) -> Bool {
  any id in @invoices {
    ledger.invoices.get(id) is some(it)
      and it.customer == customer
      and it.dispute is none
      and it.cents_left() > 0
      and it.due < today
  }
}

// Something that it was about has been corrected to another customer.
pub spec fn Chase.has_lost_invoice(self, ledger: Ledger, customer: CustomerId) -> Bool {
  any id in @invoices {
    ledger.invoices.get(id) is some(it)
      and it.former_customer is not none
      and it.customer != customer
  }
}

// All that it was about is paid, settled, disputed or deleted.
pub spec fn Chase.is_settled(self, ledger: Ledger, customer: CustomerId) -> Bool {
  every id in @invoices {
    if ledger.invoices.get(id) is some(it) and it.customer == customer {
      it.cents_left() == 0 or it.dispute is not none
    }
  }
}

// A promise that's kept ends its chase, so one that's still here after its day is broken.
pub fn Chase.is_broken(self, today: Date) -> Bool {
  @promise is some(promise) and promise.pay_by < today
}

// A deleted invoice's number may since have been given to another customer.
fn Chase.has_invoice(
  self,
  ledger: Ledger,
  customer: CustomerId,
  fits: fn(Invoice) -> Bool,
) -> Bool {
  @invoices.any(id => ledger.invoices.get(id) is some(it) and it.customer == customer and fits(it))
}

// What's been matched for the customer since the last move, whenever the bank dated it.
pub fn Chase.paid_since(self, ledger: Ledger, customer: CustomerId) -> Money {
  claim result.units == @new_cents(ledger, customer)

  var paid: Money = 0
  for id, receipt in ledger.receipts {
    // Most receipts are other people's, and are quicker to pass over than to add up.
    prove receipt.customers.has(customer) or ledger.cents_matched_for(receipt, customer) == 0
    if receipt.customers.has(customer) and not @earlier_receipts.has(id) {
      paid += ledger.matched_for(receipt, customer)
    }
  }

  paid
}

// How the chase has ended, or none while it goes on.
pub fn Chase.ending(self, ledger: Ledger, customer: CustomerId, today: Date) -> Event? {
  claim if @promise is some(promise) and @is_kept(ledger, customer) {
    result == :promise_kept(promise)
  } else if @has_cause(ledger, customer, today) {
    result is none
  } else if @has_lost_invoice(ledger, customer) {
    result == :ended_after_reassigning
  } else if @is_settled(ledger, customer) {
    result == :cleared
  } else {
    result == :put_off
  }

  if @promise is some(promise) and @paid_since(ledger, customer) >= promise.amount {
    return :promise_kept(promise)
  }

  if @has_invoice(ledger, customer, it => it.is_overdue(today)) { return none }

  // Someone else may still owe an invoice that has gone over, so it's never called settled.
  has_lost_one = @invoices.any(id => {
    ledger.invoices.get(id) is some(it)
      and it.former_customer is not none
      and it.customer != customer
  })

  if has_lost_one { return :ended_after_reassigning }
  is_owed = @has_invoice(ledger, customer, it => it.is_open() and not it.is_disputed())
  if is_owed { :put_off } else { :cleared }
}
