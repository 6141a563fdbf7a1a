import json
import ./helpers { acme, bill, birch, day, forgiven, pay, payment, reassign, small_book }
import ./invoice { customer_id, invoice_id }
import ./amounts { Amount, Money }

fn promised_book(amount: Amount) -> Book {
  var books = small_book()
  books.move(acme(), :promised, day(0), promise: Promise { amount, pay_by: day(5) })
  books
}

test "an unmatched receipt bars every harsher stage, and no other" (from: Stage, to: Stage) {
  terms = Promise { amount: 10, pay_by: day(5) }
  var books = small_book()
  books.move(acme(), from, day(0), promise: if from == :promised { terms } else { none })
  books.change_ledger(day(0), it => { it.add_receipt(payment("ACME TOOLS", "", 0.01)) })

  promise: Promise? = if to == :promised { terms } else { none }
  if Int(to) > Int(from) {
    expect books.move(acme(), to, day(0), promise) fails Refusal.held
  } else {
    books.move(acme(), to, day(0), promise)
  }

  books.move(birch(), to, day(0), promise)
}

test "a customer is held until the last cent is matched" {
  var books = small_book()
  books.change_ledger(day(0), it => {
    id = it.add_receipt(payment("Someone", "", 100.01))
    it.apply(id, helpers.share("INV-101", 100))
  })

  expect books.move(acme(), :reminded, day(0)) fails Refusal.held
  books.change_ledger(day(0), it => it.apply(1, helpers.share("INV-102", 0.01)))
  books.move(acme(), :reminded, day(0))

  books.change_ledger(day(0), it => it.unmatch(1))
  expect books.move(acme(), :called, day(0)) fails Refusal.held
}

test "nobody is chased on the day that their invoice falls due" {
  var books = small_book()
  expect books.move(birch(), :reminded, day(-5)) fails Refusal.nothing_overdue
  books.move(birch(), :reminded, day(-4))
}

test "a promise can't be in the past, or for more than is overdue" {
  var books = small_book()
  late = Promise { amount: 60, pay_by: day(-1) }
  large = Promise { amount: 60.01, pay_by: day(0) }
  expect books.move(birch(), :promised, day(0), promise: late) fails Refusal.promise_in_past
  expect books.move(birch(), :promised, day(0), promise: large) fails Refusal.promise_too_large
}

test "a promise that's a cent short is broken the day after it was due" {
  var books = promised_book(100)
  pay(edit books, "INV-101", 99.99, on_day: 2)
  expect books.stage(acme(), day(5)) == :promised and books.stage(acme(), day(6)) == :attention

  books.move(acme(), :final_notice, day(6))
  expect books.history[acme()][1].event is :promise_broken(_)
}

test "a promise that's kept ends the chase" {
  var books = promised_book(100)
  pay(edit books, "INV-101", 60, on_day: 0)
  pay(edit books, "INV-102", 40, on_day: 3)
  expect not books.chases.has(acme()) and books.history[acme()][1].event is :promise_kept(_)
}

test "only the customer's own new money keeps a promise" {
  var books = small_book()
  pay(edit books, "INV-102", 50, on_day: 0)
  books.move(acme(), :promised, day(0), promise: Promise { amount: 50, pay_by: day(5) })
  pay(edit books, "INV-201", 50, on_day: 1)
  expect books.stage(acme(), day(1)) == :promised
}

type Part = Int where 1 <= it <= 40
type Days = Int where -1000 <= it <= 1000
data Paid { dollars: Part, dated: Days }
type Payments = List<Paid> where it.size <= 3

fn receive(edit books: Book, paid: Paid) {
  books.change_ledger(day(0), it => {
    amount = Money.units(paid.dollars * 100)
    it.apply(it.add_receipt(payment("", "", amount, paid.dated)), helpers.share("INV-102", amount))
  })
}

test "a promise is kept by what's matched after it, whatever the receipts' dates" (
  before: Payments,
  after: Payments,
) {
  var books = small_book()
  for paid in before { receive(edit books, paid) }
  books.move(acme(), :promised, day(0), promise: Promise { amount: 40, pay_by: day(5) })
  for paid in after { receive(edit books, paid) }

  is_kept = books.latest_step(acme())?.event is some(:promise_kept(_))
  expect is_kept == (after.sum(it => Int(it.dollars)) >= 40)
  expect books.chases.has(acme()) != is_kept
}

test "a customer who paid up starts afresh with their next late invoice" {
  var books = small_book()
  books.change_ledger(day(0), it => it.add_invoice(bill("INV-202", "Birch Café", 3, 5)))
  books.move(birch(), :final_notice, day(0))
  pay(edit books, "INV-201", 60)
  expect books.stage(birch(), day(9)) == :attention
}

test "disputing all that was chased ends the chase" {
  var books = small_book()
  books.move(birch(), :called, day(0))
  books.change_ledger(day(0), it => it.set_dispute(invoice_id("INV-201"), "Damaged"))
  expect books.stage(birch(), day(0)) == :attention
  expect books.move(birch(), :reminded, day(0)) fails Refusal.nothing_overdue
}

test "a promise that's paid late is kept, and other customers' chases go on" {
  var books = promised_book(100)
  books.move(birch(), :final_notice, day(0))
  pay(edit books, "INV-101", 100, on_day: 9)
  expect books.latest_step(acme())?.event is some(:promise_kept(_))
  expect books.stage(birch(), day(9)) == :final_notice
}

test "only the customer's part of a shared receipt counts toward their promise" {
  var books = promised_book(100)
  books.change_ledger(day(1), it => {
    id = it.add_receipt(payment("Parent Holdings", "", 100, on_day: 1))
    it.apply(id, helpers.share("INV-101", 40))
    it.apply(id, helpers.share("INV-201", 60))
  })

  expect books.chases[acme()].paid_since(books.ledger, acme()) == 40
}

test "a chase doesn't go on for a deleted invoice whose number is now another customer's" {
  var books = small_book()
  books.move(acme(), :final_notice, day(0))
  books.change_ledger(day(0), it => it.remove_invoice(invoice_id("INV-101")))
  books.change_ledger(day(0), it => it.add_invoice(bill("INV-101", "Birch Café", -40, 100)))
  pay(edit books, "INV-102", 250.50)
  pay(edit books, "INV-103", 75.25)
  expect books.stage(acme(), day(11)) == :attention
  expect books.latest_step(acme())?.event == :cleared
}

test "a promise ends with its chase, once its invoice is put off as far as today" {
  var books = small_book()
  books.move(birch(), :promised, day(0), promise: Promise { amount: 60, pay_by: day(5) })
  books.change_ledger(day(0), it => it.amend_invoice(invoice_id("INV-201"), day(-1), 60))
  expect books.stage(birch(), day(0)) == :promised
  books.change_ledger(day(0), it => it.amend_invoice(invoice_id("INV-201"), day(0), 60))
  expect not books.chases.has(birch()) and books.latest_step(birch())?.event == :put_off
}

test "a write-off doesn't keep a promise, but ends its chase once nothing is left" {
  var books = small_book()
  books.move(birch(), :promised, day(0), promise: Promise { amount: 20, pay_by: day(5) })
  books.change_ledger(day(0), it => { it.write_off(forgiven("INV-201", 50)) })
  expect books.stage(birch(), day(5)) == :promised
  books.change_ledger(day(0), it => { it.write_off(forgiven("INV-201", 10, reason: :bad_debt)) })
  books.change_ledger(day(0), it => it.reverse_write_off(2))
  expect not books.chases.has(birch())
  expect books.history[birch()][1..].map(it => it.event) == [
    :written_off("INV-201", 50, :discount),
    :written_off("INV-201", 10, :bad_debt),
    :cleared,
    :write_off_reversed("INV-201", 10, :bad_debt),
  ]
}

test "a credit note doesn't keep a promise, and the history has all that becomes of it" {
  var books = small_book()
  id = invoice_id("CN-1")
  books.move(birch(), :promised, day(0), promise: Promise { amount: 20, pay_by: day(5) })
  books.change_ledger(
    day(0),
    it => it.add_credit_note(helpers.pasted_note("CN-1", "Birch Café", 75)),
  )
  books.change_ledger(day(0), it => it.apply_credit_note(id, helpers.share("INV-201", 50)))
  expect books.stage(birch(), day(5)) == :promised
  books.change_ledger(day(0), it => it.apply_credit_note(id, helpers.share("INV-201", 10)))
  books.change_ledger(day(0), it => it.refund_credit_note(id))
  books.change_ledger(day(0), it => it.take_back_credit_note(id))
  books.change_ledger(day(0), it => it.remove_credit_note(id))
  expect books.history[birch()][1..].map(it => it.event) == [
    :credit_note("CN-1", 75, :added),
    :credit_note("CN-1", 50, :applied),
    :credit_note("CN-1", 10, :applied),
    :cleared,
    :credit_note("CN-1", 15, :refunded),
    :credit_note("CN-1", 75, :taken_back),
    :credit_note("CN-1", 75, :deleted),
  ]
}

test "a cent of credit bars a harsher stage, for its own customer alone" (is_note: Bool) {
  var books = small_book()
  books.move(acme(), :called, day(0))
  books.change_ledger(day(0), it => if is_note {
    it.add_credit_note(helpers.pasted_note("CN-1", "Acme Tools Ltd", 0.01))
  } else {
    it.keep_on_account(it.add_receipt(payment("Birch Café", "INV-201", 0.01)), acme())
  })

  expect books.move(acme(), :final_notice, day(0)) fails Refusal.has_credit
  books.move(acme(), :reminded, day(0))
  books.move(birch(), :final_notice, day(0))
}

test "money on account keeps a promise once it's applied, and not before" {
  var books = promised_book(100)
  books.change_ledger(
    day(0),
    it => it.keep_on_account(it.add_receipt(payment("", "", 100)), acme()),
  )
  expect books.stage(acme(), day(0)) == :promised
  books.change_ledger(day(0), it => it.apply(1, helpers.share("INV-102", 100)))
  expect books.latest_step(acme())?.event is some(:promise_kept(_))
}

test "a chase ends when its last invoice goes to another customer, whose own chase goes on" {
  var books = small_book()
  books.move(acme(), :called, day(0))
  books.move(birch(), :promised, day(0), promise: Promise { amount: 60, pay_by: day(5) })
  reassign(edit books, "INV-201", "Acme Tools Ltd")
  expect not books.chases.has(birch()) and books.stage(acme(), day(0)) == :called

  went = Event.reassigned("INV-201", birch(), acme())
  expect books.history[birch()][1..].map(it => it.event) == [went, :ended_after_reassigning]
  expect books.history[acme()][1..].map(it => it.event) == [went]

  reassign(edit books, "INV-201", "Birch Café")
  expect books.stage(birch(), day(0)) == :attention
}

test "a chase that has lost an invoice is never called settled or put off" (
  is_lost_first: Bool,
  is_put_off: Bool,
) {
  var books = small_book()
  pay(edit books, "INV-103", 75.25)
  books.move(acme(), :called, day(0))
  if is_lost_first { reassign(edit books, "INV-102", "Ash") }
  expect books.stage(acme(), day(0)) == :called

  if is_put_off {
    books.change_ledger(day(0), it => it.amend_invoice(invoice_id("INV-101"), day(9), 100))
  } else {
    pay(edit books, "INV-101", 100)
  }

  if not is_lost_first { reassign(edit books, "INV-102", "Ash") }
  expect books.history[acme()].map(it => it.event) == [
    :moved(:called),
    :reassigned("INV-102", acme(), customer_id("Ash")),
    :ended_after_reassigning,
  ]
}

test "money that comes over on an invoice doesn't keep a promise, and later money does" (
  is_paid_first: Bool,
) {
  var books = small_book()
  if is_paid_first { pay(edit books, "INV-201", 40) }
  books.move(acme(), :promised, day(0), promise: Promise { amount: 20, pay_by: day(5) })
  if not is_paid_first { pay(edit books, "INV-201", 40) }
  reassign(edit books, "INV-201", "Acme Tools Ltd")
  pay(edit books, "INV-201", 19.99)
  expect books.chases[acme()].paid_since(books.ledger, acme()) == 19.99

  pay(edit books, "INV-201", 0.01)
  expect books.latest_step(acme())?.event is some(:promise_kept(_))
}

test "the rest of a receipt still counts toward a promise when part of it comes over" {
  var books = promised_book(50)
  books.change_ledger(day(0), it => {
    id = it.add_receipt(payment("Parent Holdings", "", 90))
    it.apply(id, helpers.share("INV-101", 30))
    it.apply(id, helpers.share("INV-201", 40))
  })

  reassign(edit books, "INV-201", "Acme Tools Ltd")
  expect books.chases[acme()].paid_since(books.ledger, acme()) == 30
  books.change_ledger(day(0), it => it.apply(1, helpers.share("INV-201", 20)))
  expect books.latest_step(acme())?.event is some(:promise_kept(_))
}

test "money that leaves with an invoice stops counting toward its old customer's promise" {
  var books = promised_book(100)
  pay(edit books, "INV-101", 10)
  pay(edit books, "INV-102", 60)
  reassign(edit books, "INV-102", "Ash")
  expect books.chases[acme()].paid_since(books.ledger, acme()) == 10
}

test "money that came over counts once it's matched again, unless the promise came after it" (
  is_promised_first: Bool,
) {
  var books = small_book()
  terms = Promise { amount: 40, pay_by: day(5) }
  if is_promised_first { books.move(acme(), :promised, day(0), promise: terms) }
  pay(edit books, "INV-201", 40)
  reassign(edit books, "INV-201", "Acme Tools Ltd")
  if not is_promised_first { books.move(acme(), :promised, day(0), promise: terms) }

  books.change_ledger(day(0), it => it.unmatch(1))
  books.change_ledger(day(0), it => it.apply(1, helpers.share("INV-201", 40)))
  expect books.chases.has(acme()) != is_promised_first
}

test "a receipt with a cent over holds both the old customer of its invoice and the new" {
  var books = small_book()
  books.change_ledger(day(0), it => {
    it.apply(it.add_receipt(payment("", "", 30.01)), helpers.share("INV-101", 30))
  })

  expect not books.is_held(birch())
  reassign(edit books, "INV-101", "Birch Café")
  expect books.is_held(acme()) and books.is_held(birch())
}

type Firm = elm | oak | ash
type Pick = Int where 1 <= it <= 2

type Move =
  | apply(receipt: Pick, invoice: Pick)
  | unmatch(receipt: Pick)
  | keep(receipt: Pick, Firm)
  | give(invoice: Pick, Firm)

fn make(edit ledger: Ledger, move: Move) {
  match move {
    :apply(id, number) => ledger.apply(id, helpers.share("{number}", 1))
    :unmatch(id) => ledger.unmatch(id)
    :keep(id, firm) => ledger.keep_on_account(id, customer_id(firm.name))
    :give(number, firm) => ledger.reassign_invoice(invoice_id("{number}"), firm.name)
  }
}

test "in any order of steps, an unmatched receipt holds whoever now has an invoice that it paid" (
  moves: List<Move>,
) {
  // No name, number or sum is a clue to either receipt.
  var books = Book()
  books.change_ledger(day(0), it => {
    for number in 1..=2 {
      it.add_invoice(bill("{number}", "Elm", -9, 1000))
      it.add_receipt(payment("", "", 100.50))
    }
  })

  var paid = Set<(Pick, Pick)>(), involved = Set<(Pick, CustomerId)>()
  for move in moves {
    books.change_ledger(day(0), it => make(edit it, move)) catch _ { continue }
    books = json.decode<Book>(json.encode(books))
    if move is :apply(id, number) { paid.add((id, number)) }
    for (id, number) in paid {
      owner = books.ledger.invoices[invoice_id("{number}")].customer
      involved.add((id, owner))
      if books.ledger.receipts[id].is_unmatched() { expect books.is_held(owner) }
    }

    for firm in Firm.all.map(it => customer_id(it.name)) {
      is_involved = involved.has((1, firm)) or involved.has((2, firm))
      expect is_involved or books.is_held(firm) == books.ledger.has_credit(firm)
    }
  }
}
