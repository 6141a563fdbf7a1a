import time { Date }
import ./book { Book }
import ./invoice { CustomerId, customer_id, invoice_id }
import ./ledger { Ledger, PastedCreditNote, PastedInvoice }
import ./amounts { Amount }
import ./receipt { Payment, Share }
import ./write_off { Reason, WriteOff }

// The day that's this many after 1 March 2027, which the tests take for today.
pub fn day(offset: Int) -> Date {
  Date { year: 2027, month: 3, day: 1 }.plus_days(offset) else panic("the offset is small")
}

pub fn bill(number: Str, customer: Str, due: Int, amount: Amount) -> PastedInvoice {
  PastedInvoice { number, customer, due: day(due), amount }
}

pub fn payment(payer: Str, reference: Str, amount: Amount, on_day: Int = 0) -> Payment {
  Payment { date: day(on_day), payer, reference, amount }
}

pub fn share(number: Str, amount: Amount) -> Share { Share { invoice: invoice_id(number), amount } }

pub fn pasted_note(number: Str, customer: Str, amount: Amount) -> PastedCreditNote {
  PastedCreditNote { number, customer, amount }
}

pub fn forgiven(number: Str, amount: Amount, reason: Reason = :discount) -> WriteOff {
  WriteOff { invoice: invoice_id(number), amount, reason, date: day(0) }
}

// Acme has three overdue invoices and one that isn't due yet, and Birch has one that's overdue.
pub fn small_ledger() -> Ledger {
  var made = Ledger()
  made.add_invoice(bill("INV-102", "Acme Tools Ltd", -20, 250.50))
  made.add_invoice(bill("INV-101", "Acme Tools Ltd", -40, 100))
  made.add_invoice(bill("INV-103", "Acme Tools Ltd", -1, 75.25))
  made.add_invoice(bill("INV-104", "Acme Tools Ltd", 10, 900))
  made.add_invoice(bill("INV-201", "Birch Café", -5, 60))
  made
}

pub fn acme() -> CustomerId { customer_id("Acme Tools Ltd") }
pub fn birch() -> CustomerId { customer_id("Birch Café") }

pub fn small_book() -> Book {
  var made = Book()
  made.set_ledger(small_ledger(), day(0))
  made
}

// Adds a receipt, and applies all of it to one invoice.
pub fn pay(edit books: Book, number: Str, amount: Amount, on_day: Int = 0) {
  books.change_ledger(day(on_day), it => {
    id = it.add_receipt(payment("", "", amount, on_day))
    it.apply(id, share(number, amount))
  })
}

pub fn reassign(edit books: Book, number: Str, name: Str) {
  books.change_ledger(day(0), it => it.reassign_invoice(invoice_id(number), name))
}
