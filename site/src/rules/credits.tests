import json
import ./book { Book }
import ./cards { cards }
import ./helpers {
  acme, birch, day, forgiven, pasted_note, payment, share, small_book, small_ledger,
}
import ./invoice { invoice_id }
import ./letter { draft }

test "credit is proposed for undisputed invoices, earliest due first, overdue or not" {
  var books = small_ledger()
  books.set_dispute(invoice_id("INV-102"), "")
  books.write_off(forgiven("INV-101", 10))
  books.add_credit_note(pasted_note("CN-1", "Acme Tools Ltd", 200))
  expect credits_in(books)[0].proposal(books)
    == [share("INV-101", 90), share("INV-103", 75.25), share("INV-104", 34.75)]
}

test "credit waits just while its own customer has something overdue" {
  var books = small_ledger()
  books.add_credit_note(pasted_note("CN-1", "Birch Café", 5))
  expect credits_waiting(books, day(-5)) == [] and credits_waiting(books, day(-4)).size == 1
  refund_credit(edit books, :note(invoice_id("CN-1")))
  expect credits_waiting(books, day(0)) == []
}

test "money on account is only what was kept, and not what the receipt paid before" {
  var books = small_ledger()
  id = books.add_receipt(payment("Parent", "", 150))
  books.apply(id, share("INV-101", 100))
  books.keep_on_account(id, birch())
  apply_credit(edit books, :receipt(id), [share("INV-201", 20)])
  refund_credit(edit books, :receipt(id))
  [kept] = credits_in(books) else panic("there's one credit")
  expect kept.shares == [share("INV-201", 20)]
  expect kept.amount() == 50 and kept.refunded == 30 and kept.left == 0
}

// A plain model from the ticket's words. Each customer has one invoice, and Acme has a credit note
// and a receipt.
type Dollars = Int where 1 <= it <= 70
type Pot = note | receipt

type Step =
  | apply(Pot, is_acmes: Bool, Dollars)
  | keep
  | refund(Pot)
  | take_back(Pot)
  | write_off(Dollars)
  | reverse_first

data Model {
  received: Int = 0,
  received_by_birch: Int = 0,
  credited: Int = 0,
  write_offs: List<Int> = [],
  note_left: Int = 50,
  receipt_left: Int = 80,
  is_kept: Bool = false,
}

fn Model.owed(self) -> Int { 100 - @received - @credited - @write_offs.sum() }

fn Model.credit(self) -> Int {
  @note_left + (if @is_kept { @receipt_left } else { 0 })
}

// A step that should be refused changes nothing.
fn Model.follow(edit self, step: Step) {
  match step {
    :apply(:note, is_acmes, sum) => if is_acmes and sum <= min(@note_left, @owed()) {
      @note_left -= sum
      @credited += sum
    }
    :apply(:receipt, true, sum) => if sum <= min(@receipt_left, @owed()) {
      @receipt_left -= sum
      @received += sum
    }
    :apply(:receipt, false, sum) => if not @is_kept
        and sum <= min(@receipt_left, 60 - @received_by_birch) {
      @receipt_left -= sum
      @received_by_birch += sum
    }
    :keep => if @receipt_left > 0 { @is_kept = true }
    :refund(:note) => @note_left = 0
    :refund(:receipt) => @receipt_left = 0
    :take_back(:note) => self = Model { ..self, credited: 0, note_left: 50 }
    :take_back(:receipt) => self = Model {
      ..self,
      received: 0,
      received_by_birch: 0,
      receipt_left: 80,
      is_kept: false,
    }
    :write_off(sum) => if sum <= @owed() { @write_offs.push(sum) }
    :reverse_first => if not @write_offs.is_empty() { _ = @write_offs.remove(0) }
  }
}

fn dollars(count: Int) -> Money { Money.units(count * 100) }

fn id_of(pot: Pot) -> CreditId {
  if pot == :note { :note(invoice_id("CN-1")) } else { :receipt(1) }
}

fn follow(edit books: Ledger, step: Step) {
  match step {
    :apply(pot, is_acmes, sum) => apply_credit(edit books, id_of(pot), [
      share(if is_acmes { "INV-101" } else { "INV-201" }, dollars(sum)),
    ])
    :keep => books.keep_on_account(1, acme())
    :refund(pot) => refund_credit(edit books, id_of(pot))
    :take_back(:note) => books.take_back_credit_note(invoice_id("CN-1"))
    :take_back(:receipt) => books.unmatch(1)
    :write_off(sum) => books.write_off(forgiven("INV-101", dollars(sum)))
    :reverse_first => books.reverse_write_off(books.write_offs.keys().min() else 0)
  }
}

test "through any steps, the invoice, the card and the hold agree with a plain model" (
  steps: List<Step>,
) {
  var books = small_book(), model = Model {}
  books.change_ledger(day(0), it => {
    it.add_credit_note(pasted_note("CN-1", "Acme Tools Ltd", 50))
    it.add_receipt(payment("Acme Tools", "", 80))
  })

  for step in steps {
    model.follow(step)
    _ = books.change_ledger(day(0), it => follow(edit it, step)) catch _ {}
    invoice = books.ledger.invoices[invoice_id("INV-101")]
    expect [invoice.paid, invoice.credited, invoice.written_off, invoice.balance()]
      == [model.received, model.credited, model.write_offs.sum(), model.owed()].map(dollars)
    expect books.ledger.invoices[invoice_id("INV-201")].paid == dollars(model.received_by_birch)

    card = cards(books, day(0))[0]
    expect card.overdue == dollars(model.owed()) + 325.75 and card.credit == dollars(model.credit())
    expect (draft(books, acme(), day(0)) is none) == (model.note_left + model.receipt_left > 0)
    expect json.try_decode<Book>(json.encode(books)) == books
  }
}
