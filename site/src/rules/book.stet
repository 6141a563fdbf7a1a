// Everything that the bookkeeper keeps, and the rules for moving a customer's card.
import json { Json }
import time { Date }
import ./adjustments { adjustments }
import ./chase { Chase }
import ./clues { has_name_of, has_number_of, hints_at, payer_owes_it, unmatched_receipts }
import ./history { Entry, Event }
import ./invoice { CustomerId }
import ./ledger { Ledger }
import ./letterhead { Letterhead }
import ./receipt { Receipt }
import ./refusal { Refusal }
import ./stage { Promise, Stage }

pub type Book {
  // This has no default, so that just any JSON file can't be restored as empty books.
  pub readonly ledger: Ledger,
  pub readonly chases: Map<CustomerId, Chase> = Map(),
  pub readonly history: Map<CustomerId, List<Entry>> = Map(),
  pub letterhead: Letterhead = Letterhead {},
  pub is_sample: Bool = false,
}
  // Only a move starts or alters a chase, so nothing can go around its check for a hold.
  claim every method except [move] {
    every customer, chase in @chases { (old @chases).get(customer) == chase }
  }
  // Only a change to the ledger ends one, and the two exceptions say just when.
  claim every method except [set_ledger, change_ledger] {
    every customer, _ in old @chases { @chases.has(customer) }
  }

pub Book is Json

pub fn Book.new() -> Book { Book { ledger: Ledger() } }

// The column that a customer's card is in.
pub fn Book.stage(self, customer: CustomerId, today: Date) -> Stage {
  // A card waits under its promise to the end of that day, and then comes back for attention.
  claim if @chases.get(customer) is some(known) and known.promise is some(promise) {
    result == (if today <= promise.pay_by { Stage.promised } else { Stage.attention })
  }

  // Any other stays where it was put.
  claim if @chases.get(customer)?.promise is none {
    result == (@chases.get(customer)?.stage else :attention)
  }

  chase = @chases.get(customer) else return :attention
  if chase.is_broken(today) { :attention } else { chase.stage }
}

spec fn is_unaccounted_for(receipt: Receipt) -> Bool {
  receipt.unapplied > 0 and receipt.closing is none and receipt.on_account is none
}

// Whether this customer has credit left, or an unmatched receipt is theirs, or may be.
pub fn Book.is_held(self, customer: CustomerId) -> Bool {
  // A single cent of their own credit holds them.
  claim if @ledger.credit_cents(customer) > 0 { result }

  // Whatever the clues say, a receipt that has ever paid any of their present invoices is theirs.
  claim every _, receipt in @ledger.receipts {
    every id, it in @ledger.invoices {
      if is_unaccounted_for(receipt) and receipt.has_paid(id) and it.customer == customer { result }
    }
  }

  // So is one that has their name, or that paid for them until it was unmatched.
  claim every _, receipt in @ledger.receipts {
    if is_unaccounted_for(receipt) {
      if has_name_of(@ledger, receipt, customer) or receipt.customers.has(customer) { result }
    }
  }

  // And so is one that quotes any of their invoices, whoever it's from.
  claim every _, receipt in @ledger.receipts {
    every _, it in @ledger.invoices {
      if is_unaccounted_for(receipt) {
        if it.customer == customer and has_number_of(@ledger, receipt, it) { result }
      }
    }
  }

  // A weaker clue holds them to the last cent, unless the payer itself owes all that's left.
  claim every _, receipt in @ledger.receipts {
    if is_unaccounted_for(receipt) {
      if hints_at(@ledger, receipt, customer) and not payer_owes_it(@ledger, receipt) { result }
    }
  }

  // Nobody else is held once every cent is accounted for, so credit holds only its own customer.
  claim if result and @ledger.credit_cents(customer) == 0 {
    any _, receipt in @ledger.receipts { is_unaccounted_for(receipt) }
  }

  @ledger.has_credit(customer) or unmatched_receipts(@ledger).any(it => it.may_be_from(customer))
}

// `promise` is given for a move to :promised, and for no other.
pub fn Book.move(
  edit self,
  customer: CustomerId,
  to: Stage,
  today: Date,
  promise: Promise? = none,
) {
  require (to == :promised) == (promise is not none)
  spec from = old @stage(customer, today)
  spec was_held = old @is_held(customer)
  spec owed = old @ledger.overdue_cents(customer, today)

  // A customer with an unmatched receipt or credit left never ends up at a harsher stage.
  claim if was_held or old @ledger.credit_cents(customer) > 0 {
    Int(@stage(customer, today)) <= Int(from)
  }

  // Any other move of someone who's overdue is made, unless its promise is too old or too large.
  spec is_bad = promise is some(it) and (it.pay_by < today or it.amount.units > owed)
  claim fails == (owed == 0 or is_bad or (was_held and Int(to) > Int(from)))

  // The chase is about all that's overdue, and no money that was matched before counts toward it.
  claim if succeeds {
    @chases.get(customer) is some(chase)
      and (chase.since, chase.promise) == (today, promise)
      and chase.new_cents(@ledger, customer) == 0
      and chase.invoices == @ledger.overdue(customer, today).map(it => it.id)
      and every id in chase.earlier_receipts {
        @ledger.receipts.get(id) is some(it) and @ledger.cents_paid_for(it, customer) > 0
      }
  }

  claim if fails { identical(self, old self) } else { @stage(customer, today) == to }
  claim identical(@ledger, old @ledger)
  claim every other: CustomerId {
    other == customer or identical(@chases.get(other), (old @chases).get(other))
  }

  overdue = @ledger.overdue(customer, today)
  prove overdue.sum(it => it.balance().units) == owed
  if overdue.is_empty() { fail Refusal.nothing_overdue }
  if @is_barred(customer, to, today) {
    fail if @ledger.has_credit(customer) { Refusal.has_credit } else { Refusal.held }
  }

  if promise is some(made) {
    if made.pay_by < today { fail Refusal.promise_in_past }
    if made.amount > overdue.sum(it => it.balance()) { fail Refusal.promise_too_large }
  }

  if @chases.get(customer)?.promise is some(earlier) and earlier.pay_by < today {
    @record(customer, today, :promise_broken(earlier))
  }

  @record(customer, today, if promise is some(made) { :promised(made) } else { :moved(to) })
  @chases[customer] = Chase {
    stage: to,
    since: today,
    promise,
    invoices: overdue.map(it => it.id),
    earlier_receipts: @ledger.receipts_from(customer),
  }
}

pub fn Book.is_barred(self, customer: CustomerId, to: Stage, today: Date) -> Bool {
  claim result == (@is_held(customer) and Int(to) > Int(@stage(customer, today)))

  to.harshness > @stage(customer, today).harshness and @is_held(customer)
}

// No chase is dropped unless its promise was kept, or nothing that it was about is overdue.
spec fn Book.keeps_chases_of(self, was: Book, today: Date) -> Bool {
  every customer, chase in was.chases {
    @chases.has(customer)
      or chase.is_kept(@ledger, customer)
      or not chase.has_cause(@ledger, customer, today)
  }
}

// Takes in a changed ledger, and ends the chases that are over. So a customer who has paid up, or
// been given more time, starts afresh if they're ever late again.
pub fn Book.set_ledger(edit self, take changed: Ledger, today: Date) {
  claim identical(@ledger, old changed)

  // Nobody stays under a promise that they've kept, and each chase is about something overdue.
  claim every customer, chase in @chases {
    not chase.is_kept(@ledger, customer) and chase.has_cause(@ledger, customer, today)
  }

  claim @keeps_chases_of(old self, today)

  // The history says how each chase ended.
  claim every customer, chase in old @chases {
    @chases.has(customer)
      or @history.get(customer)?.last()?.event == chase.ending(@ledger, customer, today)
  }

  @ledger = changed
  for customer, chase in copy @chases {
    ending = chase.ending(@ledger, customer, today) else continue
    _ = @chases.swap_remove(customer)
    @record(customer, today, ending)
  }
}

// Makes the whole of a change to the ledger, or none of it.
pub fn Book.change_ledger(edit self, today: Date, change: fn(edit Ledger) fails Refusal) {
  claim if fails { identical(self, old self) }
  claim if succeeds {
    every customer, chase in @chases {
      not chase.is_kept(@ledger, customer) and chase.has_cause(@ledger, customer, today)
    }
  }

  claim @keeps_chases_of(old self, today)

  var changed = @ledger
  change(edit changed)
  for customer in paid_less(@ledger, changed) { @record(customer, today, :payment_unmatched) }
  for it in adjustments(@ledger, changed) { @record(it.customer, today, it.event) }

  @set_ledger(changed, today)
}

// The customers who've had money taken back off an invoice.
fn paid_less(before: Ledger, after: Ledger) -> Set<CustomerId> {
  var customers = Set<CustomerId>()
  for id, invoice in after.invoices {
    if invoice.paid < (before.invoices.get(id)?.paid else 0) { customers.add(invoice.customer) }
  }

  customers
}

// The last thing in a customer's history, other than a note or an adjustment. Like a payment, those
// leave a letter sent and a promise kept.
pub fn Book.latest_step(self, customer: CustomerId) -> Entry? {
  (try @history.get(customer)).last_where(it => {
    it.event is not :note(_)
      | :credit_note(_, _, _)
      | :written_off(_, _, _)
      | :write_off_reversed(_, _, _)
      | :reassigned(_, _, _)
  })
}

pub fn Book.record(edit self, customer: CustomerId, date: Date, take event: Event) {
  @history.get_or_insert(customer, []).push(Entry { date, event })
}
