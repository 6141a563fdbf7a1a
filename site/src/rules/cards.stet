// What the board shows: a card for each customer who's overdue, and the totals above them.
import time { Date }
import ./book { Book }
import ./clues { Unmatched, unmatched_receipts }
import ./invoice { CustomerId, Invoice }
import ./ledger { Ledger }
import ./letter { sent_on }
import ./amounts { Money }
import ./stage { Promise, Stage }

pub type Standing = waiting(Promise, unpaid: Money) | broken(Promise, unpaid: Money) | kept(Promise)

pub data Card {
  key customer: CustomerId,
  name: Text,
  stage: Stage,
  overdue: Money,
  invoice_count: Int,
  days_late: Int,
  // The unmatched money that may be theirs, and the credit that they have left.
  unmatched: Money,
  credit: Money,
  promise: Standing?,
  letter_sent_on: Date?,
}

// Broken promises come first, and then the largest debts.
pub fn cards(books: Book, today: Date) -> List<Card> {
  // A card is on hold, and locks a stage, just when the books would refuse the move for that.
  claim every card in result { card.is_held() == books.is_held(card.customer) }
  claim every card in result {
    card.credit.units == books.ledger.credit_cents(card.customer)
  }

  claim every card in result { card.stage == books.stage(card.customer, today) }
  claim every card in result {
    every to: Stage {
      card.is_barred_from(to) == books.is_barred(card.customer, to, today)
    }
  }

  // Whoever is really overdue has a card, so a broken promise can't drop out of sight.
  claim every _, it in books.ledger.invoices {
    if it.dispute is none and it.cents_left() > 0 and it.due < today {
      any card in result { card.customer == it.customer }
    }
  }

  // It's their only one, and shows the sum that their letter would ask for.
  claim result.all_distinct(card => card.customer)
  claim every card in result {
    card.overdue > 0 and card.overdue.units == books.ledger.overdue_cents(card.customer, today)
  }

  receipts = unmatched_receipts(books.ledger)
  credit = books.ledger.credit_by_customer()
  debts = overdue_by_customer(books.ledger, today)
  var all = List<Card>()
  for customer, overdue in debts {
    invariant every card in all { not _rest.has(card.customer) }
    invariant every card in all {
      card.overdue > 0 and card.overdue.units == books.ledger.overdue_cents(card.customer, today)
    }

    invariant every id, _ in debts {
      _rest.has(id) or any card in all { card.customer == id }
    }

    prove overdue.sum(it => it.balance().units) == books.ledger.overdue_cents(customer, today)
    all.push(card_for(books, customer, today, overdue, receipts, credit.get(customer) else 0))
  }

  prove every card in all { (card.credit > 0) == books.ledger.has_credit(card.customer) }
  prove every card in all {
    (card.unmatched > 0) == receipts.any(it => it.may_be_from(card.customer))
  }

  all.sorted_by(card => (card.promise is not some(:broken(_, _)), -card.overdue.units))
}

fn card_for(
  books: Book,
  customer: CustomerId,
  today: Date,
  overdue: [Invoice],
  receipts: [Unmatched],
  credit: Money,
) -> Card {
  proved require every it in receipts { it.receipt.unapplied > 0 }
  claim result.customer == customer and result.stage == books.stage(customer, today)
  claim result.overdue.units == overdue.sum(it => it.balance().units) and result.credit == credit
  claim (result.unmatched > 0) == any it in receipts { it.may_be_from(customer) }

  Card {
    customer,
    name: books.ledger.name_of(customer),
    stage: books.stage(customer, today),
    overdue: overdue.sum(it => it.balance()),
    invoice_count: overdue.size,
    days_late: overdue.map(it => it.days_late(today)).max() else 0,
    // A filter would copy each receipt's clues, for every card that it holds.
    unmatched: receipts.sum(it => if it.may_be_from(customer) { it.receipt.unapplied } else { 0 }),
    credit,
    promise: standing(books, customer, today) else kept_promise(books, customer, overdue),
    letter_sent_on: sent_on(books, customer, today),
  }
}

fn overdue_by_customer(ledger: Ledger, today: Date) -> Map<CustomerId, List<Invoice>> {
  claim every _, it in ledger.invoices {
    if it.is_overdue(today) { result.has(it.customer) }
  }

  claim every _, overdue in result { overdue.sum(it => it.balance().units) > 0 }
  claim every customer: CustomerId {
    (result.get(customer) else []).sum(it => it.balance().units)
      == ledger.overdue_cents(customer, today)
  }

  var debts = Map<CustomerId, List<Invoice>>()
  invoices = ledger.invoices.values()
  for at, invoice in invoices {
    invariant every customer: CustomerId {
      (debts.get(customer) else []).sum(it => it.balance().units)
        == invoices[..at]
          .filter(it => it.customer == customer and it.dispute is none and it.due < today)
          .sum(it => it.cents_left())
    }

    if invoice.is_overdue(today) { debts.get_or_insert(invoice.customer, []).push(invoice) }
  }

  debts
}

fn standing(books: Book, customer: CustomerId, today: Date) -> Standing? {
  chase = try books.chases.get(customer)
  promise = try chase.promise
  unpaid = promise.amount - chase.paid_since(books.ledger, customer)
  if chase.is_broken(today) { :broken(promise, unpaid) } else { :waiting(promise, unpaid) }
}

// A promise that was kept is worth showing while some of the debt from that time is left.
fn kept_promise(books: Book, customer: CustomerId, overdue: [Invoice]) -> Standing? {
  latest = try books.latest_step(customer)
  :promise_kept(promise) = latest.event else return none
  if overdue.any(it => it.due < latest.date) { :kept(promise) } else { none }
}

pub fn Card.is_held(self) -> Bool { @unmatched > 0 or @credit > 0 }

pub fn Card.is_barred_from(self, to: Stage) -> Bool {
  @is_held() and to.harshness > @stage.harshness
}

// What's still expected on a promise that hasn't run out.
pub fn Card.expected(self) -> Money {
  if @promise is some(:waiting(_, unpaid)) { min(unpaid, @overdue) } else { 0 }
}

pub fn disputed_invoices(books: Book) -> List<Invoice> {
  books.ledger.invoices.values().filter(it => it.is_disputed() and it.is_open())
}

pub table Age  | label: Str {
  one_month    | "1–30 days"
  two_months   | "31–60"
  three_months | "61–90"
  older        | "Over 90"
}

pub fn age_of(days_late: Int) -> Age { Age.all[((days_late - 1) / 30).clamp(0, 3)] }

expect [1, 30, 31, 60, 61, 90, 91, 999].map(it => Int(age_of(it))) == [0, 0, 1, 1, 2, 2, 3, 3]

// How much is overdue at each age.
pub fn aging(books: Book, today: Date) -> List<(Age, Money)> {
  overdue = books.ledger.invoices.values().filter(it => it.is_overdue(today))
  Age.all.map(
    age => (age, overdue.filter(it => age_of(it.days_late(today)) == age).sum(it => it.balance()))
  )
}
