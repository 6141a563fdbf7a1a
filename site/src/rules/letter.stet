// What a letter asks for. A draft is never saved: it's worked out from the books each time it's
// shown, so it can't go on listing an invoice that has since been paid or disputed.
import time { Date }
import ./book { Book }
import ./invoice { CustomerId, Invoice, invoice_id }
import ./amounts { Money }
import ./refusal { Refusal }
import ./stage { Stage }

pub type Occasion =
  | statement
  | reminder
  | call(on_day: Date)
  | promise(still_to_pay: Money, pay_by: Date)
  | broken_promise(pay_by: Date)
  | final_notice

spec fn column_of(occasion: Occasion) -> Stage {
  match occasion {
    :statement | :broken_promise(_) => :attention
    :reminder => :reminded
    :call(_) => :called
    :promise(_, _) => :promised
    :final_notice => :final_notice
  }
}

pub type Letter {
  pub readonly to: Text,
  pub readonly date: Date,
  pub readonly occasion: Occasion,
  pub readonly invoices: List<Invoice>,
  pub readonly total: Money,
}
  // No letter has an invoice that's disputed, paid or not yet late.
  claim every it in @invoices {
    it.dispute is none and it.cents_left() > 0 and it.due < @date
  }
  // It lists none twice.
  claim @invoices.all_distinct(it => it.id)
  // Nor does it ask for a cent beyond what's left to pay on those that it lists.
  claim @total.units == @invoices.sum(it => it.cents_left())
  claim if @occasion is :promise(still_to_pay, _) { still_to_pay <= @total }

// There's no letter for a customer who has nothing overdue, has credit, or may already have paid.
pub fn draft(books: Book, customer: CustomerId, today: Date) -> Letter? {
  claim if books.is_held(customer) { result is none }
  claim if books.ledger.credit_cents(customer) > 0 { result is none }
  claim if result is some(made) {
    made.date == today and every it in made.invoices {
      it.customer == customer and books.ledger.invoices.get(it.id) == it
    }
  }

  // It's addressed to the present customer of each invoice that it lists.
  claim if result is some(made) {
    every it in made.invoices {
      made.to == books.ledger.name_of(books.ledger.invoices[it.id].customer)
    }
  }

  // Nothing that's really overdue is left out.
  claim every _, it in books.ledger.invoices {
    if it.customer == customer and it.dispute is none and it.cents_left() > 0 and it.due < today {
      books.is_held(customer) or (result is some(made) and made.invoices.has(it))
    }
  }

  // The total is the ledger's own, which counts each invoice once.
  claim if result is some(made) {
    made.total.units == books.ledger.overdue_cents(customer, today)
  }

  // It's the letter for the column that the card is in, and never a harsher one.
  claim if result is some(made) { column_of(made.occasion) == books.stage(customer, today) }

  invoices = books.ledger.overdue(customer, today)
  if books.is_held(customer) or invoices.is_empty() { return none }

  total = Money.units(invoices.sum(it => it.balance().units))
  occasion = occasion_for(books, customer, today, total)
  Letter { to: books.ledger.name_of(customer), date: today, occasion, invoices, total }
}

fn occasion_for(books: Book, customer: CustomerId, today: Date, total: Money) -> Occasion {
  chase = books.chases.get(customer) else return :statement
  if chase.promise is some(promise) {
    if chase.is_broken(today) { return :broken_promise(promise.pay_by) }

    // Part of what was promised may have been disputed since.
    unpaid = promise.amount - chase.paid_since(books.ledger, customer)
    return :promise(min(unpaid, total), promise.pay_by)
  }

  match chase.stage {
    :attention | :promised => :statement
    :reminded => :reminder
    :called => :call(chase.since)
    :final_notice => :final_notice
  }
}

pub fn Letter.title(self) -> Str {
  match @occasion {
    :statement => "Statement of overdue invoices"
    :reminder => "Payment reminder"
    :call(_) => "Following our call"
    :promise(_, _) => "Your promise to pay"
    :broken_promise(_) => "Missed payment"
    :final_notice => "Final notice"
  }
}

// Notes in the customer's history that today's draft has gone out.
pub fn mark_sent(edit books: Book, customer: CustomerId, today: Date) {
  sent = draft(books, customer, today) else fail Refusal.no_letter
  books.record(
    customer,
    today,
    :letter_sent(sent.title(), sent.total, sent.invoices.map(it => it.number)),
  )
}

// When the letter for the card's present stage last went out, if it has.
pub fn sent_on(books: Book, customer: CustomerId, today: Date) -> Date? {
  // Nobody is shown as written to, unless a letter has listed something that they're still late
  // with.
  claim if result is some(day) {
    books.latest_step(customer) is some(entry)
      and entry.date == day
      and entry.event is :letter_sent(_, _, listed)
      and any _, it in books.ledger.invoices {
        it.customer == customer and it.is_overdue(today) and listed.map(invoice_id).has(it.id)
      }
  }

  latest = try books.latest_step(customer)
  :letter_sent(_, _, numbers) = latest.event else return none
  is_about_this_debt = numbers.map(invoice_id).any(id => {
    books.ledger.invoices.get(id) is some(it) and it.customer == customer and it.is_overdue(today)
  })

  if not is_about_this_debt { return none }

  // A promise that has been broken since calls for a new letter.
  if books.chases.get(customer)?.promise is some(it) and latest.date <= it.pay_by < today {
    return none
  }

  latest.date
}
