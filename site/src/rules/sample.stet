// A print shop's books, partway through a month of chasing. Its days count from today.
import time { Date }
import ./book { Book }
import ./invoice { customer_id, invoice_id }
import ./ledger { Ledger, PastedCreditNote, PastedInvoice }
import ./letter { mark_sent }
import ./letterhead { Letterhead }
import ./amounts { Amount }
import ./receipt { Payment, Share }
import ./spelling { tokens }
import ./stage { Promise, Stage }
import ./write_off { WriteOff }

const print_shop = Letterhead {
  business: "Alder Street Press",
  sender: "Nora Quinn",
  how_to_pay: "You can pay by transfer to account 0000-1234, quoting the invoice numbers.",
}

const invoices: List<(Int, Text, Int, Amount)> = [
  (2011, "Granite Peak Outfitters", -104, 3300),
  (2019, "Harbor Light Hotel", -71, 2640),
  (2023, "Granite Peak Outfitters", -66, 945.50),
  (2026, "Okafor & Reed Law", -58, 1875),
  (2030, "Bluebird Brewing", -47, 1320),
  (2031, "Harbor Light Hotel", -44, 1515.75),
  (2034, "Tidewater Realty", -41, 2210),
  (2036, "Juniper Dental", -38, 486.20),
  (2038, "Okafor & Reed Law", -33, 760),
  (2040, "Bluebird Brewing", -29, 864.40),
  (2041, "Marlowe Books", -26, 392),
  (2043, "Copperline Coffee", -22, 1148.90),
  (2044, "Bluebird Brewing", -18, 530),
  (2045, "Juniper Dental", -16, 240),
  (2047, "Saltmarsh Theater", -14, 1690),
  (2048, "Marlowe Books", -11, 278.35),
  (2049, "Fieldstone Nursery", -9, 725),
  (2050, "Northgate Cycles", -6, 1034.60),
  (2051, "Marlowe Books", -4, 156),
  (2055, "Copperline Coffee", 9, 612),
  (2057, "Tidewater Realty", 17, 1480),
]

const receipts: List<(Int, Text, Text, Amount)> = [
  (-3, "BLUEBIRD BREWING LLC", "INV2030/2040", 2184.40),
  (-2, "MARLOWE BKS", "Thank you", 548),
  (-1, "D WHITCOMBE", "", 725),
  (-1, "FIRST COUNTY BANK", "Interest", 4.12),
]

const moves: List<(Int, Text, Stage)> = [
  (-60, "Granite Peak Outfitters", :reminded),
  (-35, "Granite Peak Outfitters", :called),
  (-30, "Harbor Light Hotel", :reminded),
  (-25, "Okafor & Reed Law", :reminded),
  (-21, "Tidewater Realty", :reminded),
  (-12, "Bluebird Brewing", :called),
  (-8, "Marlowe Books", :reminded),
  (-6, "Juniper Dental", :reminded),
  (-5, "Granite Peak Outfitters", :final_notice),
  (-4, "Okafor & Reed Law", :called),
]

// Each has the day that it was made, and the day that it's for.
const promises: List<(Int, Text, Amount, Int)> = [
  (-15, "Harbor Light Hotel", 2640, -3),
  (-4, "Tidewater Realty", 2210, 5),
]

// The print shop's details only fill in what `own` leaves blank.
pub fn sample(today: Date, own: Letterhead = Letterhead {}) -> Book {
  var books = play_out(today) catch _ { panic("the sample keeps the rules") }
  books.is_sample = true
  books.letterhead = exchanged(own, Letterhead {}, print_shop)
  books
}

// Empty books, which keep whatever the bookkeeper herself has put on the letterhead.
pub fn emptied(books: Book) -> Book {
  var empty = Book()
  empty.letterhead = exchanged(books.letterhead, print_shop, Letterhead {})
  empty
}

// Readies the books for the bookkeeper's own lines. They can't be cleared as a sample after this.
pub fn make_own(edit books: Book, clears_sample: Bool) {
  spec was = old books
  claim not books.is_sample

  // Each of the print shop's details goes, and whatever she has changed stays.
  claim if was.is_sample {
    books.letterhead == Letterhead {
      business: unless_made_up(was.letterhead.business, print_shop.business),
      sender: unless_made_up(was.letterhead.sender, print_shop.sender),
      how_to_pay: unless_made_up(was.letterhead.how_to_pay, print_shop.how_to_pay),
      currency: was.letterhead.currency,
    }
  } else {
    books.letterhead == was.letterhead
  }

  // No invoice or receipt goes unless it's the sample's, and she asked for that.
  claim (was.is_sample and clears_sample) or identical(books.ledger, was.ledger)

  if not books.is_sample { return }
  if clears_sample { books = emptied(books) }
  books.letterhead = exchanged(books.letterhead, print_shop, Letterhead {})
  books.is_sample = false
}

spec fn unless_made_up(detail: Text, made_up: Text) -> Text {
  if detail == made_up { "" } else { detail }
}

fn exchanged(take details: Letterhead, from: Letterhead, to: Letterhead) -> Letterhead {
  if details.business == from.business { details.business = to.business }
  if details.sender == from.sender { details.sender = to.sender }
  if details.how_to_pay == from.how_to_pay { details.how_to_pay = to.how_to_pay }
  details
}

fn play_out(today: Date) -> Book {
  var books = Book()

  books.change_ledger(today, it => add_invoices(edit it, today))
  books.change_ledger(day(today, -70), it => add_write_off(edit it, day(today, -70)))
  books.change_ledger(day(today, -10), it => add_credit_notes(edit it))
  add_chases(edit books, today)
  books.change_ledger(today, it => add_receipts(edit it, today))
  books
}

fn add_invoices(edit ledger: Ledger, today: Date) {
  for (number, customer, due, amount) in invoices {
    email = "accounts@{tokens(customer)[0]}.example"
    ledger.add_invoice(PastedInvoice {
      number: "INV-{number}",
      customer,
      due: day(today, due),
      amount,
      email,
    })
  }

  ledger.set_dispute(invoice_id("INV-2038"), "Says the letterhead was the wrong blue")
  ledger.set_dispute(invoice_id("INV-2047"), "200 programs short on opening night")
}

fn add_write_off(edit ledger: Ledger, date: Date) {
  ledger.write_off(WriteOff {
    invoice: invoice_id("INV-2011"),
    amount: 120,
    reason: :discount,
    date,
  })
}

// One is used up, and the other is waiting for a dispute to be resolved.
fn add_credit_notes(edit ledger: Ledger) {
  ledger.add_credit_note(PastedCreditNote {
    number: "CN-31",
    customer: "Juniper Dental",
    amount: 25,
  })

  ledger.apply_credit_note(invoice_id("CN-31"), Share {
    invoice: invoice_id("INV-2045"),
    amount: 25,
  })

  ledger.add_credit_note(PastedCreditNote {
    number: "CN-32",
    customer: "Saltmarsh Theater",
    amount: 338,
  })
}

fn add_chases(edit books: Book, today: Date) {
  for (offset, name, stage) in moves {
    books.move(customer_id(name), stage, day(today, offset))
    mark_sent(edit books, customer_id(name), day(today, offset))
  }

  for (offset, name, amount, pay_by) in promises {
    promise = Promise { amount, pay_by: day(today, pay_by) }
    books.move(customer_id(name), :promised, day(today, offset), promise)
    mark_sent(edit books, customer_id(name), day(today, offset))
  }
}

fn add_receipts(edit ledger: Ledger, today: Date) {
  part = Payment {
    date: day(today, -7),
    payer: "HARBOR LIGHT HOTEL",
    reference: "2019",
    amount: 1000,
  }

  id = ledger.add_receipt(part)
  ledger.apply(id, Share { invoice: invoice_id("INV-2019"), amount: part.amount })
  for (offset, payer, reference, amount) in receipts {
    ledger.add_receipt(Payment { date: day(today, offset), payer, reference, amount })
  }
}

fn day(today: Date, offset: Int) -> Date {
  today.plus_days(offset) else panic("today is far from the calendar's ends")
}
