import json
import messages { Intl }
import ./cards { cards }
import ./helpers { acme, birch, day, pay, payment, small_book }
import ./invoice { customer_id, invoice_id }
import ./letterhead { Letterhead }
import ./matching { waiting_receipts }
import ./stage { Promise, Stage }
import ./wording

fn drafted(books: Book, on_day: Int) -> Letter {
  draft(books, acme(), day(on_day)) else panic("Acme should have a letter")
}

test "a draft follows the payments and disputes that come after the move" {
  var books = small_book()
  books.move(acme(), :reminded, day(0))
  expect drafted(books, 0).total == 425.75

  pay(edit books, "INV-101", 40)
  books.change_ledger(day(0), it => it.set_dispute(invoice_id("INV-102"), ""))
  from = Letterhead { business: "Fern & Co", how_to_pay: "Pay to account 123." }
  with Intl = messages.English {} {
    expect wording.plain_text(drafted(books, 0), from) == """
      Dear Acme Tools Ltd,

      This is a friendly reminder that the following is now overdue. It may simply have been overlooked.

      - INV-101, due Jan 20, 2027: $60.00 (after $40.00 received)
      - INV-103, due Feb 28, 2027: $75.25

      Total overdue: $135.25

      Please arrange payment, or tell us when we can expect it.

      Pay to account 123.

      If you've paid in the last few days, thank you, and please disregard this letter.

      Sincerely,
      Fern & Co
      """
  }
}

test "there's no letter for someone who has paid, or may have" {
  var books = small_book()
  books.move(acme(), :final_notice, day(0))
  books.change_ledger(day(0), it => { it.add_receipt(payment("", "INV-101", 5)) })
  pay(edit books, "INV-201", 60)
  expect draft(books, acme(), day(0)) is none and draft(books, birch(), day(0)) is none
  expect mark_sent(edit books, acme(), day(0)) fails Refusal.no_letter
}

test "a promised sum isn't asked for once it's disputed" {
  var books = small_book()
  books.move(acme(), :promised, day(0), promise: Promise { amount: 400, pay_by: day(5) })
  pay(edit books, "INV-101", 100)
  expect drafted(books, 0).occasion == :promise(300, day(5))
  books.change_ledger(day(0), it => it.set_dispute(invoice_id("INV-102"), "Wrong price"))
  expect drafted(books, 0).occasion == :promise(75.25, day(5))
}

test "a letter counts as sent until the card moves, or its promise is broken" {
  var books = small_book()
  books.move(acme(), :promised, day(0), promise: Promise { amount: 400, pay_by: day(5) })
  expect sent_on(books, acme(), day(0)) is none
  mark_sent(edit books, acme(), day(1))
  books.record(acme(), day(2), :note("Spoke to Sam."))
  expect sent_on(books, acme(), day(5)) == day(1) and sent_on(books, acme(), day(6)) is none
  expect drafted(books, 6).occasion == :broken_promise(day(5))

  mark_sent(edit books, acme(), day(6))
  expect sent_on(books, acme(), day(7)) == day(6)
  books.move(acme(), :called, day(7))
  expect sent_on(books, acme(), day(7)) is none
}

type Number = Int where 101 <= it <= 104
type Cents = Int where 1 <= it <= 30_000
type Step = receive(Cents) | accept | unmatch | dispute(Number) | resolve(Number) | move(Stage)

fn take_step(edit books: Book, step: Step, today: Date) {
  var ledger = books.ledger
  match step {
    :receive(cents) => ledger.add_receipt(payment("Acme Tools", "", Money.units(cents)))
    :accept => if waiting_receipts(ledger).first() is some(first) {
      for share in first.proposal?.shares else [] { ledger.apply(first.unmatched.id, share) }
    }
    :unmatch => ledger.unmatch(1)
    :dispute(number) => ledger.set_dispute(invoice_id("INV-{number}"), "")
    :resolve(number) => ledger.set_dispute(invoice_id("INV-{number}"), none)
    :move(:promised) =>
      books.move(acme(), :promised, today, promise: Promise { amount: 50, pay_by: today })
    :move(to) => books.move(acme(), to, today)
  }

  books.set_ledger(ledger, today)
}

test "through any run of days, the card and the letter's text agree with the books" (
  steps: List<Step>,
) {
  var books = small_book()
  for offset, step in steps {
    today = day(offset)
    take_step(edit books, step, today) catch _ { continue }
    card = cards(books, today).first_where(it => it.customer == acme()) else continue
    is_waiting = books.ledger.receipts.any((_, it) => it.unapplied > 0)
    expect (card.unmatched > 0) == is_waiting
    expect (draft(books, acme(), today) is none) == is_waiting
    if is_waiting { continue }

    expect drafted(books, offset).total == card.overdue
    with Intl = messages.English {} {
      text = wording.plain_text(drafted(books, offset), Letterhead {})
      for _, it in books.ledger.invoices {
        is_owed = it.customer == acme() and it.dispute is none and it.paid < it.amount
        expect text.contains(it.number) == (is_owed and it.due < today)
      }
    }
  }
}

test "a statement about an old debt doesn't count as sent for a new one" {
  var books = small_book()
  books.change_ledger(day(0), it => it.add_invoice(helpers.bill("INV-202", "Birch Café", 90, 5)))
  mark_sent(edit books, birch(), day(0))
  pay(edit books, "INV-201", 59.99)
  expect sent_on(books, birch(), day(100)) == day(0)
  pay(edit books, "INV-201", 0.01)
  expect sent_on(books, birch(), day(100)) is none
}

test "a write-off shows as credited, with no reason, and leaves a letter sent" {
  var books = small_book()
  mark_sent(edit books, acme(), day(0))
  pay(edit books, "INV-101", 40)
  books.change_ledger(day(1), it => {
    it.write_off(helpers.forgiven("INV-101", 15, reason: :bank_charge))
    it.write_off(helpers.forgiven("INV-102", 0.50))
  })

  expect sent_on(books, acme(), day(1)) == day(0)
  with Intl = messages.English {} {
    expect wording.plain_text(drafted(books, 1), Letterhead {}).lines()[4..9] == [
      "- INV-101, due Jan 20, 2027: $45.00 (after $40.00 received and $15.00 credited)",
      "- INV-102, due Feb 9, 2027: $250.00 (after $0.50 credited)",
      "- INV-103, due Feb 28, 2027: $75.25",
      "",
      "Total overdue: $370.25",
    ]
  }
}

test "an invoice changes letters with its customer, and leaves those that were sent as sent" {
  var books = small_book()
  for customer in [acme(), birch()] { mark_sent(edit books, customer, day(0)) }
  helpers.reassign(edit books, "INV-101", "Birch Café")
  expect drafted(books, 0).invoices.map(it => it.number) == ["INV-102", "INV-103"]
  expect draft(books, birch(), day(0))?.invoices.map(it => it.number) == ["INV-101", "INV-201"]
  expect [acme(), birch()].all(it => sent_on(books, it, day(0)) == day(0))

  helpers.reassign(edit books, "INV-201", "Ash")
  expect sent_on(books, birch(), day(0)) is none
}

type Firm = elm | oak | ash
type Dollars = Int where 1 <= it <= 60

type Turn =
  | give(Number, Firm)
  | pay(Number, Dollars)
  | credit(Number)
  | dispute(Number)
  | promise(Firm, Dollars)

fn owner_of(books: Book, number: Number) -> CustomerId {
  books.ledger.invoices[invoice_id("INV-{number}")].customer
}

// Gives an invoice away, and checks all that must stay as it was. The credit notes here are used up
// on one invoice, and are never taken back.
fn give(edit books: Book, number: Number, name: Str) {
  (before, id) = (copy books, invoice_id("INV-{number}"))
  (was, to) = (before.ledger.invoices[id], customer_id(name))
  if was.credited > 0 and was.customer != to {
    expect helpers.reassign(edit books, was.number, name) fails Refusal.note_cant_go
    expect books == before
    return
  }

  helpers.reassign(edit books, was.number, name)
  now = books.ledger.invoices[id]
  expect (now.customer, now.balance(), now.dispute) == (to, was.balance(), was.dispute)
  expect books.stage(to, day(0)) == before.stage(to, day(0))
  expect books.chases.get(to)?.paid_since(books.ledger, to)
    == before.chases.get(to)?.paid_since(before.ledger, to)
  for customer, entries in books.history {
    for entry in entries[before.history.get(customer)?.size else 0..] {
      expect entry.event is :reassigned(_, _, _) | :ended_after_reassigning
    }
  }
}

fn take_turn(edit books: Book, turn: Turn) {
  match turn {
    :give(number, firm) => give(edit books, number, firm.name)
    :pay(number, sum) => pay(edit books, "INV-{number}", Money.units(sum * 100))
    :credit(number) => {
      (note, name) = ("CN-{number}", books.ledger.name_of(owner_of(books, number)))
      books.change_ledger(day(0), it => {
        it.add_credit_note(helpers.pasted_note(note, name, 5))
        it.apply_credit_note(invoice_id(note), helpers.share("INV-{number}", 5))
      })
    }
    :dispute(number) =>
      books.change_ledger(day(0), it => it.set_dispute(invoice_id("INV-{number}"), ""))
    :promise(firm, sum) => {
      promise = Promise { amount: Money.units(sum * 100), pay_by: day(5) }
      books.move(customer_id(firm.name), :promised, day(0), promise)
    }
  }
}

test "however invoices change hands, each is in its present customer's letter alone" (
  turns: List<Turn>,
) {
  var books = small_book()
  for turn in turns {
    take_turn(edit books, turn) catch _ { continue }
    expect json.try_decode<Book>(json.encode(books)) == books
    for customer, known in books.ledger.customers {
      letter = draft(books, customer, day(0))
      for _, it in books.ledger.invoices {
        is_listed = letter is some(made) and made.to == known.name and made.invoices.has(it)
        expect is_listed == (it.customer == customer and it.is_overdue(day(0)))
      }
    }
  }
}
